// The few pieces of Markdown that give the notes their shape, a line at a time.
import unicode

pub data Heading { level: Size, title: Str }

// `lead` is the indent and the bullet, and `text` follows the box.
pub data Checkbox { lead: Str, mark: Mark, text: Str }
pub type Mark = open | ticked | stopped | unknown

// A single `#` may also begin a tag, or a remark such as `# of seeds: 20`.
pub fn heading(line: Str) -> Heading? {
  text = line.trim_start()
  rest = text.trim_start_chars("#")
  level = text.size - rest.size
  is_spaced = rest.starts_with(" ") or rest.starts_with("\t")
  if level == 0 or (level == 1 and not (is_spaced and indent_width(line) <= 1)) { return none }
  Heading { level, title: unicode.trim(rest) }
}

// Whether she may have meant a line as a heading, as with `**Fern**`. A sentence isn't one.
pub fn looks_like_title(line: Str) -> Bool {
  indent(line).is_empty()
    and not bullets.has(line.cut(' ').0)
    and line.chars.any(c => unicode.is_letter(c))
    and not unicode.trim(line).ends_with(".")
}

pub fn checkbox(line: Str) -> Checkbox? {
  boxed = without_bullet(line)
  (inside, some(text)) = (try boxed.strip_prefix("[")).cut(']') else return none
  if text.starts_with("(") { return none }  // It's a link.
  mark: Mark = match unicode.trim(inside).trim_suffix(emoji_selector) {
    "" => :open
    "x" | "X" | "✓" | "✔" | "✅" | "☑" => :ticked
    "-" => :stopped
    other if unicode.grapheme_count(other) == 1 and other.to_int() is none => :unknown
    else => return none  // It's a footnote, or words in brackets.
  }

  Checkbox { lead: line[..line.size - boxed.size], mark, text: unicode.trim(text) }
}

const digits = ascii_set("0123456789")
const bullets: [Str; 6] = ["-", "*", "+", "•", "–", "—"]
const emoji_selector = "\u{fe0f}"

// What's left of a line after its indent, and any bullet or number such as `1.`.
pub fn without_bullet(line: Str) -> Str {
  text = line.trim_start()
  for bullet in bullets {
    if text.strip_prefix(bullet) is some(rest) { return skip_spaces(rest) }
  }

  after_number = text.trim_start_chars(digits)
  is_numbered = after_number.size < text.size and after_number.first_bytes(2) is ". " | ") "
  if is_numbered { skip_spaces(after_number[1..]) } else { text }
}

pub fn is_list_line(line: Str) -> Bool {
  without_bullet(line).size < line.trim_start().size or checkbox(line) is not none
}

fn skip_spaces(text: Str) -> Str { unicode.split_prefix_where(text, c => c.is_space()).1 }

pub fn indent(line: Str) -> Str { line[..line.size - line.trim_start().size] }

pub fn indent_width(line: Str) -> Int {
  indent(line).bytes.sum(byte => if byte == '\t' { 4 } else { 1 })
}

// Says for each line whether it's part of a block between two matching fences. A fence that's never
// closed is ordinary text, so that it can't hide every job below it.
pub fn fenced(lines: [Text]) -> List<Bool> {
  var is_fenced = List.filled(lines.size, false)
  for start in 0..lines.size {
    if is_fenced[start] { continue }
    end = closing_fence(lines, start) else continue
    for inside in start..=end { is_fenced[inside] = true }
  }

  is_fenced
}

fn closing_fence(lines: [Text], start: Size) -> Size? {
  opening = lines[start]
  kind = try fence(opening)
  for at in start + 1..lines.size {
    line = lines[at]
    if fence(line) == kind and indent(line) == indent(opening) { return at }
    if indent(opening).is_empty() or line.is_blank() { continue }

    // An indented block is part of one pot's text, so it can't run past these.
    if indent_width(line) < indent_width(opening) or heading(line) is not none { return none }
  }

  none
}

// Whether a fence that's never closed is among the lines that are indented below this one.
pub fn has_open_fence(lines: [Text], is_fenced: [Bool], owner: Size) -> Bool {
  for at in owner + 1..lines.size {
    line = lines[at]
    if line.is_blank() { continue }
    if indent_width(line) <= indent_width(lines[owner]) or heading(line) is not none { break }
    if not is_fenced[at] and fence(line) is not none { return true }
  }

  false
}

type Fence = backticks | tildes

// More of its marks later in the line make it inline text.
fn fence(line: Str) -> Fence? {
  text = line.trim_start()
  if text.starts_with("```") and not text.trim_start_chars("`").has('`') { return :backticks }
  if text.starts_with("~~~") and not text.trim_start_chars("~").has('~') { return :tildes }
  none
}

expect heading("## Tulsi \r\n") == Heading { level: 2, title: "Tulsi" }
expect heading(each("#monsoon", "  # of seeds: 20")) is none
expect not looks_like_title(each("From Lalbagh.\r\n", "- Fern", "  Fern", "----"))
expect checkbox("  * [X] Sow\n") == Checkbox { lead: "  * ", mark: :ticked, text: "Sow" }
expect checkbox("12. [] Sow") == Checkbox { lead: "12. ", mark: :open, text: "Sow" }
expect checkbox(each("- [x](seeds.html)", "[1] The seed packet", "- [photo] Buds")) is none
expect fenced(["```", "a", "```", "b", "```", "c"]) == [true, true, true, false, false, false]
expect fenced(["~~~", "```", "a", "```"]) == [false, true, true, true]

// Reads how much rain is enough. A `phrase` here is a part of a line, such as `needs 10 mm`.
import ./amount { Amount }
import ./cover
import ./lexer { Token }
import ./season
import ./words { Unreadable, Words }

pub fn parse(phrase: Str) -> Amount {
  found = match lexer.tokens(phrase, :amounts) {
    [_, :number(number), :word(unit)]
      | [_, :number(number), :word(unit), :word("of"), :word("rain")] => amount.parse(number, unit)
    else => none
  }

  found else fail unreadable(phrase)
}

pub fn unreadable(phrase: Str) -> Unreadable {
  Unreadable { reason: "expected a need such as 'needs 10 mm'", quote: phrase.trim() }
}

// After a length, any other word is taken for a thing of that size.
const qualifiers: List<Text> = [
  "a", "and", "approx", "at", "before", "daily", "during", "each", "every", "for", "if", "in",
  "min", "minimum", "not", "now", "only", "or", "over", "per", "plus", "rain", "rainfall", "to",
  "total", "until", "water", "weekly", "when",
]

// Whether a phrase that begins with `needs` is about rain, even if it can't be read.
// `needs 5-10 mm` is, but not `needs 2 bags`, `needs 10 mm gravel` or `needs staking at 30 cm`.
pub fn is_meant(phrase: Str) -> Bool {
  tokens = lexer.tokens(phrase, :amounts)
  if tokens is [.., :word("of"), :word("rain")] and tokens.any(token => token is :number(_)) {
    return true
  }

  at = tokens.find_last_where(is_length_unit) else return false
  if tokens[at] != :word("mm") and tokens[..at].count(token => token is :word(_)) > 2 {
    return false
  }

  match tokens[at + 1..] {
    [:word("of"), :word(next), ..] | [:word(next), ..] => qualifiers.has(next)
    else => true
  }
}

fn is_length_unit(token: Token) -> Bool {
  :word(word) = token else return false
  word is "mm" | "mms" | "cm" | "cms" | "inch" | "inches"
    or word.starts_with("millimet")
    or word.starts_with("centimet")
}

// As in `needs 10`, which only the rest of its line can tell from a count of things.
pub fn lacks_unit(phrase: Str) -> Bool {
  lexer.tokens(phrase, :amounts) is [:word("needs"), :number(_)]
}

pub fn begins_length(text: Str) -> Bool {
  lexer.tokens(text, :amounts) is [:number(_), :word("mm" | "cm"), ..]
}

// Whether a note that begins with `needs` is one need, even an unreadable one, and nothing else.
pub fn is_alone(note: Str) -> Bool {
  phrase = note.trim_chars(around_phrase)
  has_parts = lexer.tokens(phrase, :amounts).any(token => token is :sign("," | ";" | "(" | ")"))
  not has_parts and (is_meant(phrase) or lacks_unit(phrase))
}

const around_phrase = ascii_set(" \t\r\n,;().")

// Like a cover or a pause, a heading's need may be anywhere in it.
pub fn in_heading(title: Str) -> Amount? {
  var found: Amount? = none
  for phrase in phrases_in(title) {
    if not is_meant(phrase) and not lacks_unit(phrase) { continue }
    if found is not none {
      fail Unreadable { reason: "expected only one need", quote: phrase }
    }

    found = parse(phrase)
  }

  found
}

// The phrases in a heading that begin with `needs`.
fn phrases_in(title: Str) -> List<Text> {
  if not title.lower_ascii().contains("needs") { return [] }
  var parts: List<Text> = [title]
  for separator in separators {
    parts = parts.flat_map(it => split_outside_ranges(it, separator))
  }

  parts.flat_map(part => phrases_in_part(part))
}

// These end a heading's need, as a comma does.
const separators: List<Text> = ["[", "]", "|", "—", " - ", " – ", " -- "]

// A separator that a length follows is the dash of a range, as in `5—10 mm`. The range stays in one
// part, as `5 - 10 mm`, so that it's reported whole.
fn split_outside_ranges(text: Str, separator: Str) -> List<Text> {
  var parts = List<Text>()
  for piece in text.split_text(separator) {
    if not parts.is_empty() and begins_length(piece) {
      parts[parts.size - 1].add(" - {piece}")
    } else {
      parts.push(piece)
    }
  }

  parts
}

fn phrases_in_part(part: Str) -> List<Text> {
  var input = Words(part), phrases = List<Text>()
  while not input.is_at_end() {
    start = input.at
    if input.accept("needs") {
      while not ends_phrase(input) { input.skip() }
      phrases.push(input.typed_since(start))
    } else {
      input.skip()
    }
  }

  phrases
}

fn ends_phrase(input: Words) -> Bool {
  input.is_at_break()
    or input.peek() == "needs"
    or season.is_at_pause(input)
    or cover.is_at_word(input)
}

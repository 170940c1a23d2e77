// Reads the lines of the rain log.
import ./amount { Amount }
import ./calendar
import ./lexer { Token }
import ./markup
import ./words { Unreadable, Words, month_named, starts_with_digit }

// Whether the words after a date go on to another, as in `2027-01-04 to 2027-01-06`.
pub fn adds_date(text: Str) -> Bool {
  next = words.key(text).first_where(word => word is not "to" | "and") else return false
  calendar.parse_day(next) is not none
}

// Whether a line that doesn't begin with a date seems to be meant as a day of rain.
pub fn looks_like_entry(line: Str) -> Bool {
  is_listed = markup.indent(line).is_empty() and markup.without_bullet(line) != line
  if is_listed or starts_with_digit(line) { return true }
  match words.key(lexer.without_decoration(line)).filter(it => words.weekday_named(it) is none) {
    [date, ..] if calendar.parse_day(date) is not none => true
    [day, month, ..] if starts_with_digit(day) => month_named(month) is not none
    [month, day, ..] => month_named(month) is not none and starts_with_digit(day)
    else => false
  }
}

// Rain with no amount is unmeasured.
pub type Reading = dry | rain(Amount?)

// Reads the words after a date.
pub fn read(text: Str) -> Reading {
  amounts = amounts_in(text)
  if amounts.size > 1 {
    fail Unreadable("it has two amounts, so it isn't counted. Give each a line")
  }

  if begins_dry(without_commas_in_figures(text)) {
    if amounts.all(it => it == 0) { return :dry }
    fail Unreadable("it says both dry and rain, so it isn't counted. Give each a line")
  }

  [measured] = amounts else return :rain(none)

  // Any other figure, as in `5-10 mm, 0 mm by evening`, may be unmeasured rain.
  if text.bytes.any(byte => byte is '1'..='9') { :rain(measured) } else { :dry }
}

fn amounts_in(text: Str) -> List<Amount> {
  tokens = lexer.tokens(text, :amounts)
  has_inch_mark = text.count("\"") + text.count("“") + text.count("”") == 1
  var amounts = List<Amount>()
  for at in 0..tokens.size {
    found = match tokens[at..] {
      [:number(number), :word(unit), ..] if not begins_range(tokens[..at]) =>
        amount.parse(number, unit)
      [:number(number)] | [:number(number), :sign(","), ..]
        if tokens[..at].all(is_separator) and not has_inch_mark => amount.parse(number, "mm")
      else => none
    }

    if found is some(measured) { amounts.push(measured) }
  }

  amounts
}

fn is_separator(token: Token) -> Bool { token is :sign(":" | "," | "-" | "–" | "=") }

// Whether these leave the next number as only one end of a range, or a part of a larger figure.
fn begins_range(before: [Token]) -> Bool {
  match before {
    [.., :sign("<" | ">")] => true
    [.., :number(first)]
      | [.., :number(first), :sign("-" | "–" | "~" | "/" | "+") | :word("to" | "or" | "and")]
      | [.., :number(first), :sign("-"), :sign("-")] => amount.is_decimal(first)
    else => false
  }
}

// A comma between digits doesn't end a phrase. Without it, a figure is still zero or still not.
fn without_commas_in_figures(text: Str) -> Text {
  var joined = ""
  for at, piece in text.split(',').list() {
    is_in_figure = starts_with_digit(joined.last_bytes(1)) and starts_with_digit(piece)
    if at > 0 and not is_in_figure { joined.add(",") }
    joined.add(piece)
  }

  joined
}

// Someone who reads a gauge each day logs the dry ones too. The first phrase that says decides.
fn begins_dry(text: Str) -> Bool {
  if words.key(text) is ["dry" | "none" | "nil", ..] | ["no", "rain", ..] { return true }
  if words.key(text.cut(',').0) is [number] and number.to_float() == 0.0 { return true }
  for phrase in lexer.phrases(text) {
    key = words.key(phrase)
    if figure_in(key) is some(figure) { return figure == 0.0 }
    if key is ["dry" | "none" | "nil"] | [.., "no", "rain"] { return true }
  }

  false
}

// Finds the number in `12 mm` or `2cm`, even one with too many decimals to be an amount.
fn figure_in(key: [Text]) -> F64? {
  for at, word in key {
    number = word.trim_suffix("mm").trim_suffix("cm")
    has_unit = number != word or key[at + 1..] is ["mm" | "cm", ..]
    if has_unit and number.to_float() is some(figure) { return figure }
  }

  none
}

// Reads the lines of the rain log.
import ./amount { Amount }
import ./calendar
import ./lexer { Token }
import ./markup
import ./words { Unreadable, Words, month_named, starts_with_digit }

// Whether the words after a date go on to another, as in `2027-01-04 to 2027-01-06`.
pub fn adds_date(text: Str) -> Bool {
  next = words.key(text).first_where(word => word is not "to" | "and") else return false
  calendar.parse_day(next) is not none
}

// Whether a line that doesn't begin with a date seems to be meant as a day of rain.
pub fn looks_like_entry(line: Str) -> Bool {
  is_listed = markup.indent(line).is_empty() and markup.without_bullet(line) != line
  if is_listed or starts_with_digit(line) { return true }
  match words.key(lexer.without_decoration(line)).filter(it => words.weekday_named(it) is none) {
    [date, ..] if calendar.parse_day(date) is not none => true
    [day, month, ..] if starts_with_digit(day) => month_named(month) is not none
    [month, day, ..] => month_named(month) is not none and starts_with_digit(day)
    else => false
  }
}

// Rain with no amount is unmeasured.
pub type Reading = dry | rain(Amount?)

// Reads the words after a date.
pub fn read(text: Str) -> Reading {
  amounts = amounts_in(text)
  if amounts.size > 1 {
    fail Unreadable("it has two amounts, so it isn't counted. Give each a line")
  }

  if not is_dry(text, is_measured: not amounts.is_empty()) { return :rain(amounts.first()) }
  if amounts is [measured] and measured > 0 {
    fail Unreadable("it says both dry and rain, so it isn't counted. Give each a line")
  }

  :dry
}

fn amounts_in(text: Str) -> List<Amount> {
  tokens = lexer.tokens(text, :amounts)
  has_inch_mark = text.count("\"") + text.count("“") + text.count("”") == 1
  var amounts = List<Amount>()
  for at in 0..tokens.size {
    found = match tokens[at..] {
      [:number(number), :word(unit), ..] if not begins_range(tokens[..at]) =>
        amount.parse(number, unit)
      [:number(number)] | [:number(number), :sign(","), ..]
        if tokens[..at].all(is_separator) and not has_inch_mark => amount.parse(number, "mm")
      else => none
    }

    if found is some(measured) { amounts.push(measured) }
  }

  amounts
}

fn is_separator(token: Token) -> Bool { token is :sign(":" | "," | "-" | "–" | "=") }

// Whether these leave the next number as only one end of a range, or a part of a larger figure.
fn begins_range(before: [Token]) -> Bool {
  match before {
    [.., :sign("<" | ">")] => true
    [.., :number(first)]
      | [.., :number(first), :sign("-" | "–" | "~" | "/" | "+") | :word("to" | "or" | "and")]
      | [.., :number(first), :sign("-"), :sign("-")] => amount.is_decimal(first)
    else => false
  }
}

// Someone who reads a gauge each day logs the dry ones too, in words or as a zero. The first part
// of the line that says either way decides.
fn is_dry(text: Str, is_measured: Bool) -> Bool {
  if opens_dry(text) { return true }
  for phrase in lexer.phrases(text) {
    key = words_of(phrase)
    if figure_with_unit(key) is some(figure) { return is_zero(figure) }
    if (key is [word] and is_dry_word(word)) or key is [.., "no", "rain"] { return true }
  }

  // An amount that no phrase has, as in `storm—0 mm`, decides only if no other figure may be rain.
  is_measured and lexer.digit_runs(text).all(is_zero)
}

// As in `dry morning` and `0, sunny`.
fn opens_dry(text: Str) -> Bool {
  match words.key(text) {
    ["no", "rain", ..] => true
    [first, ..] if is_dry_word(first) => true
    else => words_of(lexer.before_comma(text)) is [figure] and is_zero(figure)
  }
}

fn is_dry_word(word: Str) -> Bool { word is "dry" | "none" | "nil" }

// A figure such as `0.0000` isn't an amount, but it can still be zero.
fn is_zero(figure: Str) -> Bool { figure.to_float() == 0.0 }

// A phrase's only commas are inside figures. Without them, a figure is still zero or still not.
fn words_of(phrase: Str) -> List<Text> { words.key(phrase.replace(",", "")) }

// Finds the figure in `12 mm` or `2cm`.
fn figure_with_unit(key: [Text]) -> Str? {
  for at, word in key {
    figure = word.trim_suffix("mm").trim_suffix("cm")
    has_unit = figure != word or key[at + 1..] is ["mm" | "cm", ..]
    if has_unit and figure.to_float() is not none { return figure }
  }

  none
}

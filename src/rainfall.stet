// Reads the headings and lines of the rain log.
import unicode
import ./calendar
import ./markup
import ./words { Words, month_named, starts_with_digit }

// `Rain log` and `Rainfall 2027 (mm)` are, but not `Rain lily`. `key` is the heading's words.
pub fn is_log_heading(key: [Text]) -> Bool {
  named = key.filter(word => word.chars.any(unicode.is_letter) and month_named(word) is none)
  named is ["rain" | "rainfall", ..] and named[1..].all(word => word is "log" | "mm" | "in")
}

// Whether the words after a date go on to another, as in `2027-01-04 to 2027-01-06`.
pub fn adds_date(text: Str) -> Bool {
  next = words.key(text).first_where(word => word is not "to" | "and") else return false
  calendar.parse_day(next) is not none
}

// Whether a line that doesn't begin with a date seems to be meant as a day of rain.
pub fn looks_like_entry(line: Str) -> Bool {
  is_listed = markup.indent(line).is_empty() and markup.without_bullet(line) != line
  if is_listed or starts_with_digit(line) { return true }
  match words.key(markup.without_decoration(line)).filter(it => words.weekday_named(it) is none) {
    [date, ..] if calendar.parse_day(date) is not none => true
    [day, month, ..] if starts_with_digit(day) => month_named(month) is not none
    [month, day, ..] => month_named(month) is not none and starts_with_digit(day)
    else => false
  }
}

// Someone who reads a gauge each day logs the dry ones too. The first phrase that says decides.
pub fn says_dry(text: Str) -> Bool {
  if words.key(text) is ["dry" | "none" | "nil", ..] | ["no", "rain", ..] { return true }
  if words.key(text.cut(',').0) is [amount] and amount.to_float() == 0.0 { return true }
  for phrase in words.phrases(text) {
    key = words.key(phrase)
    if amount_in(key) is some(amount) { return amount == 0.0 }
    if key is ["dry" | "none" | "nil"] | [.., "no", "rain"] { return true }
  }

  false
}

// Finds the number in `12 mm` or `2cm`.
fn amount_in(key: [Text]) -> F64? {
  for at, word in key {
    number = word.trim_suffix("mm").trim_suffix("cm")
    has_unit = number != word or key[at + 1..] is ["mm" | "cm", ..]
    if has_unit and number.to_float() is some(amount) { return amount }
  }

  none
}

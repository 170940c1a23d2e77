// Tells from a heading's words what it's meant for. Where it stands is the reader's concern.
import unicode
import ./lexer
import ./words { month_named }

pub type Kind =
  | rain_log
  | history
  | period  // only a month or a year, which divides the rain log or the history that it's in
  | misnamed(proper_title: Text)  // nearly the rain log's or a history's
  | pot

pub fn kind_of(title: Str) -> Kind {
  key = words.key(lexer.without_decoration(title))
  if names_period(key) { return :period }
  if names_rain_log(key) { return :rain_log }
  if key is ["history"] { return :history }

  subject = first_part(title)
  if names_rain_log(subject) { return :misnamed("Rain") }
  if subject is ["history", ..] and names_period(subject[1..]) {
    :misnamed("History")
  } else {
    :pot
  }
}

// `Rain log` and `Rainfall 2027 (mm)` do, but not `Rain lily`. `key` is the heading's words.
fn names_rain_log(key: [Text]) -> Bool {
  named = key.filter(word => word.chars.any(unicode.is_letter) and month_named(word) is none)
  named is ["rain" | "rainfall", ..] and named[1..].all(word => word is "log" | "mm" | "in")
}

// A heading's words, as far as any punctuation or need.
fn first_part(title: Str) -> List<Text> {
  parts =
    lexer.tokens(title, :bare_words).split_where(token => token is :divider(_) | :word("needs"))
  first = parts.first_where(part => not part.is_empty()) else return []
  first.map(token => Text(token.text()))
}

fn names_period(key: [Text]) -> Bool {
  key.all(word => month_named(word) is not none or word.to_int() is some(1900..=9999))
}

// Steps through a phrase's words and punctuation marks, for the parsers.
import time
import ./calendar { Day, Weekday }
import ./lexer { Span }

// What's wrong with a line, in words for the gardener.
pub data Unreadable {
  reason: Text,
  quote: Text? = none,  // her own words, from where the trouble begins
}

pub fn Unreadable.new(reason: Str) -> Unreadable { Unreadable { reason } }

pub fn Unreadable.message(self) -> Text {
  if @quote is some(quote) { "{@reason} at '{quote}'" } else { @reason }
}

pub type Words { text: Text, spans: List<Span>, pub readonly at: Size = 0 }

pub fn Words.new(text: Str) -> Words { Words { text, spans: lexer.spans(text, :whole_words) } }

// The words of a name, in the form by which names are compared.
pub fn key(name: Str) -> List<Text> {
  var found = List<Text>()
  for span in lexer.spans(name, :whole_words) {
    if span.token is :word(word) { found.push(word) }
  }

  found
}

// Whether a name begins with these words. `sowing` and `sow` both begin `Sow methi`.
pub fn begins_name(start: [Text], name: [Text]) -> Bool {
  if start.is_empty() or start.size > name.size { return false }
  (first, other) = (start[0], name[0])
  (first == other or is_ing_form(first, other) or is_ing_form(other, first))
    and start[1..] == name[1..start.size]
}

// As in sowing, pruning and repotting.
pub fn is_ing_form(word: Str, verb: Str) -> Bool {
  stem = word.strip_suffix("ing") else return false
  stem == verb or stem == verb.trim_suffix("e") or stem == verb + verb.last_bytes(1)
}

pub fn Words.is_at_end(self) -> Bool { @at >= @spans.size }

// Past the end, the word is empty.
pub fn Words.peek(self, ahead: Size = 0) -> Str {
  if @at + ahead < @spans.size { @spans[@at + ahead].token.text() } else { "" }
}

pub fn Words.is_at_break(self, ahead: Size = 0) -> Bool {
  @peek(ahead) is "" | "," | ";" | "(" | ")"
}

pub fn Words.is_after_comma(self) -> Bool { @at > 0 and @spans[@at - 1].token is :sign(",") }

// Whether `Jun` or `15 Jun` comes next.
pub fn Words.is_at_month(self, ahead: Size = 0) -> Bool {
  month_named(@peek(if starts_with_digit(@peek(ahead)) { ahead + 1 } else { ahead })) is not none
}

pub fn Words.skip(edit self, count: Size = 1) { @at = min(@at + count, @spans.size) }

pub fn Words.accept(edit self, word: Str) -> Bool {
  is_there = @peek() == word
  if is_there { @skip() }
  is_there
}

// The text as she typed it, from the token at `from` to the last one that was read.
pub fn Words.typed_since(self, from: Size) -> Str {
  if from < @at { @text[@spans[from].start..@spans[@at - 1].end] } else { "" }
}

// The next `count` tokens, as she typed them.
pub fn Words.typed_ahead(self, count: Size) -> Str {
  @text[@spans[@at].start..@spans[@at + count - 1].end]
}

pub fn Words.expected(self, what: Str) -> Unreadable {
  if @is_at_end() { return Unreadable("expected {what} at the end") }
  Unreadable { reason: "expected {what}", quote: @text[@spans[@at].start..] }
}

pub fn Words.read_day(edit self) -> Day {
  day = calendar.parse_day(@peek()) else fail @expected("a real date such as 2027-01-31")
  @skip()
  day
}

pub fn is_date_like(word: Str) -> Bool {
  starts_with_digit(word) or weekday_named(word) is not none or month_named(word) is not none
}

// As in `done on 2027-01-05` and `due: 2027-01-09`.
pub fn leads_to_date(word: Str) -> Bool { word is "on" | "by" | ":" }

pub fn starts_with_digit(word: Str) -> Bool { word.get(0) is some(first) and first.is_digit() }

// Finds a name from its first three letters or more.
fn find_name(names: [Str], word: Str) -> Int? {
  if word.size < 3 { none } else { names.find_where(name => name.starts_with(word)) }
}

const weekday_names: [Str; 7] = [
  "mondays", "tuesdays", "wednesdays", "thursdays", "fridays", "saturdays", "sundays",
]

pub fn weekday_named(word: Str) -> Weekday? { try find_name(weekday_names, word) }

pub fn is_plural_weekday(word: Str) -> Bool {
  word.ends_with("days") and weekday_named(word) is not none
}

const month_names: [Str; 12] = [
  "january", "february", "march", "april", "may", "june",
  "july", "august", "september", "october", "november", "december",
]

pub fn month_named(word: Str) -> time.Month? { (try find_name(month_names, word)) + 1 }

expect key("Feed: NPK 19-19-19  (half)") == ["feed", "npk", "19-19-19", "half"]
expect key("ತುಳಸಿ–ನೀರು") == ["ತುಳಸಿ", "ನೀರು"]
expect ["tue", "tues", "tuesday", "tuesdays"].all(word => weekday_named(word) == 1)
expect weekday_named("month") is none

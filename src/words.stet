// Splits a phrase into lower-case words and punctuation marks, for the parsers to step through.
import time
import unicode
import ./calendar { Day, Weekday }

// What's wrong with a line, in words for the gardener.
pub data Unreadable { reason: Text }

data Token { word: Text, start: Size, end: Size }

pub type Words { text: Text, tokens: List<Token>, pub readonly at: Size = 0 }

fn is_mark(c: Char) -> Bool {
  c is ',' | ';' | ':' | '(' | ')' | '/' | '&' | '+' | '-' | '–'
}

pub fn Words.new(text: Str) -> Words {
  var tokens = List<Token>(), start = 0
  for (at, c) in unicode.char_indices(text) {
    is_inside_date = c == '-' and start < at and text[start].is_digit()
    if is_inside_date or not (c.is_space() or is_mark(c)) { continue }
    if start < at { push_token(edit tokens, text, start, at) }
    start = at + c.utf8_size()
    if is_mark(c) { push_token(edit tokens, text, at, start) }
  }

  if start < text.size { push_token(edit tokens, text, start, text.size) }
  Words { text, tokens }
}

// Emphasis, quotes and the like, which cling to a word without changing it.
pub fn is_decoration(c: Char) -> Bool {
  c is '*' | '_' | '`' | '#' | '@' | '!' | '?' | '[' | ']' | '{' | '}'
    or c is '"' | '\'' | '“' | '”' | '‘' | '’'
}

// Decoration and a full stop aren't part of a word. Decoration by itself is kept as a token, so
// that a rewrite doesn't drop it. No token is empty, since `peek` keeps that for the end.
fn push_token(edit tokens: List<Token>, text: Str, start: Size, end: Size) {
  typed = text[start..end].trim_end_chars(".")
  bare = unicode.trim_where(typed, is_decoration).trim_end_chars(".")
  word = unicode.name_key(if bare.is_empty() { typed } else { bare })
  if not word.is_empty() { tokens.push(Token { word, start, end }) }
}

// The words of a name, in the form by which names are compared.
pub fn key(name: Str) -> List<Text> {
  Words(name).tokens
    .filter(it => not it.word.chars.all(c => is_mark(c) or is_decoration(c)))
    .map(it => it.word)
}

// The parts of a text between its punctuation marks.
pub fn phrases(text: Str) -> List<Str> { unicode.split_where(text, is_mark) }

// Whether a name begins with these words. `sowing` and `sow` both begin `Sow methi`.
pub fn begins_name(start: [Text], name: [Text]) -> Bool {
  if start.is_empty() or start.size > name.size { return false }
  (first, other) = (start[0], name[0])
  (first == other or is_ing_form(first, other) or is_ing_form(other, first))
    and start[1..] == name[1..start.size]
}

// As in sowing, pruning and repotting.
pub fn is_ing_form(word: Str, verb: Str) -> Bool {
  stem = word.strip_suffix("ing") else return false
  stem == verb or stem == verb.trim_suffix("e") or stem == verb + verb.last_bytes(1)
}

pub fn Words.is_at_end(self) -> Bool { @at >= @tokens.size }

// Past the end, the word is empty.
pub fn Words.peek(self, ahead: Size = 0) -> Str {
  if @at + ahead < @tokens.size { @tokens[@at + ahead].word } else { "" }
}

pub fn Words.is_at_break(self, ahead: Size = 0) -> Bool {
  @peek(ahead) is "" | "," | ";" | "(" | ")"
}

pub fn Words.is_after_comma(self) -> Bool { @at > 0 and @tokens[@at - 1].word == "," }

// Whether `Jun` or `15 Jun` comes next.
pub fn Words.is_at_month(self, ahead: Size = 0) -> Bool {
  month_named(@peek(if starts_with_digit(@peek(ahead)) { ahead + 1 } else { ahead })) is not none
}

pub fn Words.skip(edit self, count: Size = 1) { @at = min(@at + count, @tokens.size) }

pub fn Words.accept(edit self, word: Str) -> Bool {
  is_there = @peek() == word
  if is_there { @skip() }
  is_there
}

// The text as she typed it, from the token at `from` to the last one that was read.
pub fn Words.typed_since(self, from: Size) -> Str {
  if from < @at { @text[@tokens[from].start..@tokens[@at - 1].end] } else { "" }
}

// The next `count` tokens, as she typed them.
pub fn Words.typed_ahead(self, count: Size) -> Str {
  @text[@tokens[@at].start..@tokens[@at + count - 1].end]
}

pub fn Words.expected(self, what: Str) -> Unreadable {
  place = if @is_at_end() { "the end" } else { "'{@text[@tokens[@at].start..]}'" }
  Unreadable { reason: "expected {what} at {place}" }
}

pub fn Words.read_day(edit self) -> Day {
  day = calendar.parse_day(@peek()) else fail @expected("a real date such as 2027-01-31")
  @skip()
  day
}

pub fn is_date_like(word: Str) -> Bool {
  starts_with_digit(word) or weekday_named(word) is not none or month_named(word) is not none
}

// As in `done on 2027-01-05` and `due: 2027-01-09`.
pub fn leads_to_date(word: Str) -> Bool { word is "on" | "by" | ":" }

pub fn starts_with_digit(word: Str) -> Bool { word.get(0) is some(first) and first.is_digit() }

// Finds a name from its first three letters or more.
fn find_name(names: [Str], word: Str) -> Int? {
  if word.size < 3 { none } else { names.find_where(name => name.starts_with(word)) }
}

const weekday_names: [Str; 7] = [
  "mondays", "tuesdays", "wednesdays", "thursdays", "fridays", "saturdays", "sundays",
]

pub fn weekday_named(word: Str) -> Weekday? { try find_name(weekday_names, word) }

pub fn is_plural_weekday(word: Str) -> Bool {
  word.ends_with("days") and weekday_named(word) is not none
}

const month_names: [Str; 12] = [
  "january", "february", "march", "april", "may", "june",
  "july", "august", "september", "october", "november", "december",
]

pub fn month_named(word: Str) -> time.Month? { (try find_name(month_names, word)) + 1 }

expect key("Feed: NPK 19-19-19  (half)") == ["feed", "npk", "19-19-19", "half"]
expect key("ತುಳಸಿ–ನೀರು") == ["ತುಳಸಿ", "ನೀರು"]
expect ["tue", "tues", "tuesday", "tuesdays"].all(word => weekday_named(word) == 1)
expect weekday_named("month") is none

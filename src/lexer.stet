// The one place where a line's text is split into tokens.
import unicode

// Words are in lower case.
pub type Token =
  | word(Text)
  | number(Text)  // anything that's written in figures, such as `4.5`, `-5`, `5-10` or `06:30`
  | sign(Text)
  | divider(Divider)

// A whole run of punctuation between two bare words.
pub type Divider =
  | comma  // it has a comma
  | colon  // it has a colon, and no comma
  | other  // such as a bracket, a semicolon, a full stop or a spaced dash

// A divider has no text of its own.
pub fn Token.text(self) -> Str {
  match self {
    :word(text) | :number(text) | :sign(text) => text
    :divider(_) => ""
  }
}

// Where a token ends depends on what's being looked for. lexer.tests shows the grains side by side.
pub type Grain =
  | whole_words  // for names and schedules, in which `Amma's`, `12mm` or a date is one word
  | bare_words   // for keywords such as `covered`, which no sign may hide, and what divides them
  | amounts      // for rain, where `12mm` is a number and a word, and `1/2` or `1,5` is one number

// A token, and the bytes of the text that it came from.
pub data Span { token: Token, start: Size, end: Size }

pub fn spans(text: Str, grain: Grain) -> List<Span> {
  var found = List<Span>(), start: Size = 0
  while text[start..].chars.first() is some(first) {
    (before, rest) = (text[..start], text[start..])
    Step { size, token } = match grain {
      :whole_words => next_whole_word(first, rest)
      :bare_words => next_bare_word(first, rest)
      :amounts => next_in_amount(before, first, rest)
    }

    if take token is some(kept) { found.push(Span { token: kept, start, end: start + size }) }
    start += size
  }

  found
}

pub fn tokens(text: Str, grain: Grain) -> List<Token> { spans(text, grain).map(span => span.token) }

// How many bytes come next, and their token, unless they're only spacing.
data Step { size: Size, token: Token? = none }

fn next_whole_word(first: Char, rest: Str) -> Step {
  if first.is_space() { return Step { size: first.utf8_size() } }
  if is_mark(first) { return single_sign(first) }

  // The hyphens of a date or of `19-19-19` don't end it.
  typed = run_of(rest, c => not (c.is_space() or is_mark(c)) or (c == '-' and first.is_digit()))
  Step { size: typed.size, token: whole_word(typed.trim_end_chars(".")) }
}

// Decoration and a full stop aren't part of a word. Decoration by itself is kept as a sign, so
// that a rewrite doesn't drop it. No token is empty, since `Words.peek` keeps that for the end.
fn whole_word(typed: Str) -> Token? {
  bare = unicode.trim_where(typed, is_decoration).trim_end_chars(".")
  word = unicode.name_key(if bare.is_empty() { typed } else { bare })
  if word.is_empty() { return none }
  if word.chars.all(c => is_mark(c) or is_decoration(c)) { :sign(word) } else { :word(word) }
}

fn next_bare_word(first: Char, rest: Str) -> Step {
  class = class_of(first)
  typed = run_of(rest, c => class_of(c) == class)
  token: Token? = match class {
    :letter => :word(unicode.name_key(typed))
    :punctuation => punctuation(typed)
    :symbol => symbol(unicode.name_key(typed))
  }

  Step { size: typed.size, token }
}

type Class = letter | punctuation | symbol

// A word that's struck out with `~~` isn't that word any more.
fn class_of(c: Char) -> Class {
  if is_letter_or_digit(c) or c == '~' { return :letter }
  if Int(c) < 128 or c is '–' | '—' or keeps_words_together(c) { :punctuation } else { :symbol }
}

fn punctuation(typed: Str) -> Token? {
  if typed.has(',') { return :divider(:comma) }
  if typed.has(':') { return :divider(:colon) }
  if typed == "/" { return :sign("/") }
  if typed is "-" | "–" or typed.chars.all(keeps_words_together) { none } else { :divider(:other) }
}

// Unicode takes the Greek question mark for a semicolon.
fn symbol(take key: Text) -> Token {
  if key == ";" { :divider(:other) } else { :sign(key) }
}

fn next_in_amount(before: Str, first: Char, rest: Str) -> Step {
  if starts_number(before, first, rest) {
    var size: Size = 1
    while is_digit_at(rest, size) or joins_digits(rest, size) { size += 1 }
    return Step { size, token: :number(rest[..size]) }
  }

  if unicode.is_letter(first) {
    typed = run_of(rest, is_letter_or_digit)
    return Step { size: typed.size, token: :word(typed.lower_ascii()) }
  }

  if reads_as_space(first) or first == '.' { return Step { size: first.utf8_size() } }
  single_sign(first)
}

// `-5` and `.5` are numbers, but not in `rain-5` or `approx.5`.
fn starts_number(before: Str, first: Char, rest: Str) -> Bool {
  if first is not '-' | '.' or not is_digit_at(rest, 1) { return first.is_digit() }
  previous = before.last_bytes(max_char_size).chars.last() else return true
  if first == '-' { return reads_as_space(previous) }
  previous != '.' and not unicode.is_letter(previous)
}

const max_char_size = 4

fn joins_digits(text: Str, at: Int) -> Bool {
  text.get(at) is some('.' | ',' | ':' | '/' | '-') and is_digit_at(text, at + 1)
}

fn single_sign(c: Char) -> Step { Step { size: c.utf8_size(), token: :sign("{c}") } }

fn run_of(text: Str, belongs: fn(Char) -> Bool) -> Str {
  unicode.split_prefix_where(text, belongs).0
}

// The parts of a text between its punctuation marks.
pub fn phrases(text: Str) -> List<Str> { split_outside_figures(text, is_mark) }

pub fn before_comma(text: Str) -> Str { split_outside_figures(text, c => c == ',')[0] }

// The comma of `0,5` or `1,000` divides nothing.
fn split_outside_figures(text: Str, divides: fn(Char) -> Bool) -> List<Str> {
  var parts = List<Str>(), start: Size = 0
  for (at, c) in unicode.char_indices(text) {
    is_in_figure = c == ',' and is_digit_at(text, at - 1) and is_digit_at(text, at + 1)
    if is_in_figure or not divides(c) { continue }
    parts.push(text[start..at])
    start = at + c.utf8_size()
  }

  parts.push(text[start..])
  parts
}

pub fn digit_runs(text: Str) -> List<Str> {
  unicode.split_where(text, c => not c.is_digit()).filter(run => not run.is_empty())
}

// Puts spaces in place of the emphasis, brackets and long dashes that can cling to a word.
pub fn without_decoration(text: Str) -> Text {
  var plain = ""
  for c in text.chars {
    plain.push_char(if can_cling(c) { ' ' } else { c })
  }

  plain
}

fn is_digit_at(text: Str, at: Int) -> Bool { text.get(at) is some(byte) and byte.is_digit() }

fn is_letter_or_digit(c: Char) -> Bool { unicode.is_letter(c) or c.is_digit() }

fn is_mark(c: Char) -> Bool {
  c is ',' | ';' | ':' | '(' | ')' | '/' | '&' | '+' | '-' | '–'
}

// Emphasis, quotes and the like, which don't change a word.
fn is_decoration(c: Char) -> Bool {
  c is '*' | '_' | '`' | '#' | '@' | '!' | '?' | '[' | ']' | '{' | '}'
    or c is '"' | '\'' | '“' | '”' | '‘' | '’'
}

fn can_cling(c: Char) -> Bool { is_decoration(c) or c is '|' | '—' }

fn reads_as_space(c: Char) -> Bool { c.is_space() or can_cling(c) }

// Decoration divides two words only if it closes a bracket or a sentence.
fn keeps_words_together(c: Char) -> Bool {
  c.is_space() or (is_decoration(c) and c is not ']' | '}' | '!' | '?')
}

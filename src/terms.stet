// Splits a heading or a note into its words and what parts them, to tell which words go together.
import unicode
import ./lexer

// `word` is in lower case. What's between two words is "," or ":" if it has that mark, "/" if it's
// only that, ";" if other punctuation parts them, and else empty.
pub data Term { typed: Text, word: Text }

type Kind = letter | punctuation | symbol

// A word that's struck out with `~~` isn't that word any more.
fn kind_of(c: Char) -> Kind {
  if unicode.is_letter(c) or c.is_digit() or c == '~' { return :letter }
  if Int(c) < 128 or c is '–' | '—' or is_spacing(c) { :punctuation } else { :symbol }
}

fn is_spacing(c: Char) -> Bool {
  c.is_space() or (lexer.is_decoration(c) and c is not ']' | '}' | '!' | '?')
}

pub fn split(text: Str) -> List<Term> {
  var terms = List<Term>(), rest = text
  while rest.chars.first() is some(first) {
    kind = kind_of(first)
    (typed, after) = unicode.split_prefix_where(rest, c => kind_of(c) == kind)
    word = if kind is :punctuation { Text(divider(typed)) } else { unicode.name_key(typed) }
    terms.push(Term { typed, word })
    rest = after
  }

  terms
}

fn divider(punctuation: Str) -> Str {
  if punctuation.has(',') { return "," }
  if punctuation.has(':') { return ":" }
  if punctuation == "/" { return "/" }
  if punctuation is "-" | "–" or punctuation.chars.all(is_spacing) { "" } else { ";" }
}

pub fn key(text: Str) -> List<Text> {
  split(text).map(term => term.word).filter(word => not word.is_empty())
}

// The `not` of a plant's name, such as touch-me-not, negates nothing.
pub fn ends_in_not(before: [Text]) -> Bool { before is [.., "not"] and before is not [.., "me", _] }

expect key("Fern - **un-covered** (isn't, No☂)")
  == ["fern", ";", "un", "covered", ";", "isn", "t", ",", "no", "☂", ";"]

test "the terms make up the whole text" (text: Text) {
  expect split(text).map(term => term.typed).join("") == text
}

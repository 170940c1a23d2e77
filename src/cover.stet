// Reads whether rain reaches a pot, from its heading or from a note under that.
import ./lexer { Token }
import ./negation
import ./words { Words }

type Keyword = covered | uncovered | indoors

// These and `under cover` are all the words for cover.
table keyword(word: Str) -> Keyword? {
  "covered"             => :covered
  "uncovered"           => :uncovered
  "indoors" or "indoor" => :indoors
  else                  => none
}

fn is_under_cover(first: Str, second: Str) -> Bool { first == "under" and second == "cover" }

// Whether a word for cover comes next.
pub fn is_at_word(input: Words) -> Bool {
  keyword(input.peek()) is not none or is_under_cover(input.peek(), input.peek(1))
}

pub type Said = nothing | covered | uncovered | both

pub fn said_in(text: Str) -> Said {
  tokens = unified(lexer.tokens(text, :bare_words))
  var said: Said = :nothing
  for at, token in tokens {
    word = keyword(token.text())
    if word is not some(:covered | :uncovered) { continue }
    here = meaning(word == :covered, is_negated(tokens, at))
    said = if said is :nothing or said == here { here } else { :both }
  }

  said
}

// `never uncovered` is too doubtful to pass without a report.
table meaning(is_covered: Bool, has_negation: Bool) -> Said {
  true  | false => :covered
  true  | true  => :uncovered
  false | false => :uncovered
  false | true  => :both
}

// Whether the pot is covered, if that's all that the note says.
pub fn said_alone(note: Str) -> Bool? {
  match unified_words(note).map(token => token.text()) {
    ["covered"] | ["covered", "yes"] => true
    ["uncovered"] | ["not", "covered"] | ["covered", "no"] if said_in(note) is :uncovered => false
    else => none
  }
}

// `Clay pot, covered` has one, but not `Covered the seeds` or `Indoors: no`.
pub fn has_phrase(note: Str) -> Bool {
  lexer.phrases(note).any(phrase => unified_words(phrase) is [:word("covered")])
    and unified(lexer.tokens(note, :bare_words)).has(:word("covered"))
}

fn unified_words(text: Str) -> List<Token> {
  var tokens = lexer.tokens(text, :whole_words)
  tokens.retain(token => token is :word(_))
  unified(tokens)
}

// Puts `covered` in place of each other way to say that. A pot that isn't indoors may still be
// covered, so that word stays as it is if it's negated.
fn unified(typed: [Token]) -> List<Token> {
  var tokens = List<Token>()
  for at, token in typed {
    // A comma or a colon parts `under` from `cover`, but no other divider does.
    previous = tokens.size - if tokens is [.., :divider(:other)] { 2 } else { 1 }
    if previous >= 0 and is_under_cover(tokens[previous].text(), token.text()) {
      tokens.truncate(previous)
      tokens.push(:word("covered"))
    } else {
      is_covered = is_indoors(token) and not is_negated(typed, at)
      tokens.push(if is_covered { :word("covered") } else { token })
    }
  }

  tokens
}

fn is_indoors(token: Token) -> Bool { keyword(token.text()) == :indoors }

fn is_negated(tokens: [Token], at: Size) -> Bool {
  negation.size_before_cover(tokens[..at]) > 0 or answers_no(tokens[at + 1..])
}

// As in `covered: no`, but not `covered: no sun` or `(covered) No. 3`. Only a need or `not indoors`
// may follow without punctuation.
fn answers_no(after: [Token]) -> Bool {
  answer = if after is [:divider(:colon | :other), ..] { after[1..] } else { after }
  if answer is not [:word("no" | "false"), ..] { return false }
  rest = answer[1..]
  match rest {
    [:divider(:other), next, ..] =>
      after[0] is :divider(:colon) and not words.starts_with_digit(next.text())
    [] | [:divider(:other)] | [:divider(:comma), ..] | [:word("needs"), _, ..] => true
    else => rest.first_items(3).find_where(is_indoors) is some(at)
      and negation.size_before_cover(rest[..at]) == at
  }
}

// Reads whether rain reaches a pot, from its heading or from a note under that.
import ./lexer
import ./terms
import ./words

pub type Said = nothing | covered | uncovered | both

pub fn said_in(text: Str) -> Said {
  key = unified(terms.key(text))
  var said: Said = :nothing
  for at, word in key {
    if word is not "covered" | "uncovered" { continue }
    here = meaning(word == "covered", is_negated(key, at))
    said = if said is :nothing or said == here { here } else { :both }
  }

  said
}

// `never uncovered` is too doubtful to pass without a report.
table meaning(is_covered: Bool, has_negation: Bool) -> Said {
  true  | false => :covered
  true  | true  => :uncovered
  false | false => :uncovered
  false | true  => :both
}

// Whether the pot is covered, if that's all that the note says.
pub fn said_alone(note: Str) -> Bool? {
  match unified(words.key(note)) {
    ["covered"] | ["covered", "yes"] => true
    ["uncovered"] | ["not", "covered"] | ["covered", "no"] if said_in(note) is :uncovered => false
    else => none
  }
}

// `Clay pot, covered` has one, but not `Covered the seeds` or `Indoors: no`.
pub fn has_phrase(note: Str) -> Bool {
  lexer.phrases(note).any(phrase => unified(words.key(phrase)) is ["covered"])
    and unified(terms.key(note)).has("covered")
}

// Puts `covered` in place of each other way to say that. A pot that isn't indoors may still be
// covered, so that word stays as it is if it's negated.
fn unified(typed: [Text]) -> List<Text> {
  var key = List<Text>()
  for at, word in typed {
    if word == "cover" and key is [.., "under", ";"] { _ = key.pop() }
    if word == "cover" and key is [.., "under"] {
      key[key.size - 1] = "covered"
    } else {
      key.push(if is_indoors(word) and not is_negated(typed, at) { "covered" } else { word })
    }
  }

  key
}

fn is_indoors(word: Str) -> Bool { word is "indoors" | "indoor" }

fn is_negated(key: [Text], at: Size) -> Bool {
  negation_size(key[..at]) > 0 or answers_no(key[at + 1..])
}

// How many of the last words negate the next one.
fn negation_size(before: [Text]) -> Size {
  if terms.ends_in_not(before) { return 1 }
  match before {
    [.., "never" | "un" | "non"] => 1
    [.., "not", "yet"] | [.., "no", "longer"] | [.., "isn", "t"] => 2
    else => 0
  }
}

// As in `covered: no`, but not `covered: no sun` or `(covered) No. 3`. Only a need or `not indoors`
// may follow without punctuation.
fn answers_no(after: [Text]) -> Bool {
  answer = if after is [":" | ";", ..] { after[1..] } else { after }
  if answer is not ["no" | "false", ..] { return false }
  rest = answer[1..]
  match rest {
    [";", next, ..] => after[0] == ":" and not words.starts_with_digit(next)
    [] | [";"] | [",", ..] | ["needs", _, ..] => true
    else => rest.first_items(3).find_where(it => is_indoors(it)) is some(at)
      and negation_size(rest[..at]) == at
  }
}

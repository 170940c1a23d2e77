// Tells whether the words just before a keyword negate it. `before` is the bare words up to there.
import ./lexer { Token }

// How many of the last words negate a word for cover. `no` doesn't, as it does a pause.
pub fn size_before_cover(before: [Token]) -> Size {
  if ends_in_not(before) { return 1 }
  match before {
    [.., :word("never" | "un" | "non")] => 1
    [.., :word("not"), :word("yet")]
      | [.., :word("no"), :word("longer")]
      | [.., :word("isn"), :word("t")] => 2
    else => 0
  }
}

pub fn is_before_pause(before: [Token]) -> Bool {
  before is [.., :word("no" | "never")] or ends_in_not(before)
}

// The `not` of a plant's name, such as touch-me-not, negates nothing.
fn ends_in_not(before: [Token]) -> Bool {
  before is [.., :word("not")] and before is not [.., :word("me"), _]
}

// One whole run, from the text of the notes to their new text. It uses no files and no clock.
import ./calendar { Day }
import ./notes { Problem }
import ./report { Report }
import ./rewrite { Draft }
import ./roll

pub data Rolled {
  text: Text,
  report: List<Text>,
  problems: List<Problem>,      // by their lines in the new text
  old_problems: List<Problem>,  // by their lines in the old text, for when the new isn't saved
}

const byte_order_mark = "\u{feff}"

pub fn roll_forward(text: Str, today: Day) -> Rolled {
  mark = if text.starts_with(byte_order_mark) { byte_order_mark } else { "" }
  newline = if text.cut('\n').0.ends_with("\r") { "\r\n" } else { "\n" }
  missing_newline = if text.ends_with("\n") { "" } else { newline }
  found = notes.read(text.trim_prefix(mark) + missing_newline, today)

  var draft = Draft(found.lines, newline), summary = Report(today)
  for pot in found.pots {
    outcomes = roll.roll(pot, found.rain, today)
    draft.apply(pot, outcomes, today)
    summary.add(pot, outcomes)
  }

  new_text = draft.text()
  Rolled {
    text: mark + new_text.trim_suffix(missing_newline),
    report: summary.lines(),
    problems: if found.problems.is_empty() { [] } else { notes.read(new_text, today).problems },
    old_problems: found.problems,
  }
}

// One whole run, from the text of the notes to their new text. It uses no files and no clock.
import ./calendar { Day }
import ./notes { Problem }
import ./report { Report }
import ./rewrite { Draft }
import ./roll

pub data Rolled { text: Text, report: List<Text>, problems: List<Problem> }

const byte_order_mark = "\u{feff}"

pub fn roll_forward(text: Str, today: Day) -> Rolled {
  mark = if text.starts_with(byte_order_mark) { byte_order_mark } else { "" }
  newline = if text.cut('\n').0.ends_with("\r") { "\r\n" } else { "\n" }
  missing_newline = if text.ends_with("\n") { "" } else { newline }
  found = notes.read(text.trim_prefix(mark) + missing_newline, today)

  var draft = Draft(found.lines, newline), summary = Report(today)
  for pot in found.pots {
    outcomes = roll.roll(pot, found.rain, today)
    draft.apply(pot, outcomes, today)
    summary.add(pot, outcomes)
  }

  Rolled {
    text: mark + draft.text().trim_suffix(missing_newline),
    report: summary.lines(),
    problems: found.problems,
  }
}

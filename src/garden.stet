// One whole run, from the text of the notes to their new text. It uses no files and no clock.
import ./calendar { Day }
import ./notes { Notes, Problem }
import ./plants
import ./report { Report }
import ./rewrite { Draft }
import ./roll
import ./round
import ./words

pub data Rolled {
  text: Text,
  report: List<Text>,
  problems: List<Problem>,      // by their lines in the new text
  old_problems: List<Problem>,  // by their lines in the old text, for when the new isn't saved
}

pub data UnknownJob { name: Text }

const byte_order_mark = "\u{feff}"

// `done` names a job that she has done in every pot.
pub fn roll_forward(text: Str, today: Day, done: Str? = none) -> Rolled {
  mark = if text.starts_with(byte_order_mark) { byte_order_mark } else { "" }
  newline = if text.cut('\n').0.ends_with("\r") { "\r\n" } else { "\n" }
  missing_newline = if text.ends_with("\n") { "" } else { newline }
  found = plants.read_apart(text.trim_prefix(mark) + missing_newline, today)
  old_problems = copy found.problems
  if done is some(name) and not round.has_job(found, words.key(name)) { fail UnknownJob { name } }

  var run = Run { today, newline, found, summary: Report(today) }
  run.roll()
  if done is some(name) { run.tick(words.key(name)) }

  Rolled {
    text: mark + run.text.trim_suffix(missing_newline),
    report: run.summary.lines(),
    problems: run.found.problems,
    old_problems,
  }
}

type Run {
  today: Day,
  newline: Text,
  found: Notes,     // the notes as they were last read
  text: Text = "",  // what the last roll made of them
  summary: Report,
}

fn Run.has_changed(self) -> Bool { @text != @found.lines.join("") }

fn Run.roll(edit self) {
  @roll_pots()
  while not @found.problems.is_empty() and @has_changed() {
    @found = plants.read_apart(@text, @today)
    if not @found.has_copies_apart() { break }

    // With the other lines moved, a checkbox that was left may be safe to roll. That mustn't be
    // left for a second run to find.
    @roll_pots()
  }
}

fn Run.tick(edit self, name: [Text]) {
  @found = plants.read_apart(@text, @today)
  for edit pot in @found.pots { round.tick(edit pot, name, @today) }
  @roll()
}

fn Run.roll_pots(edit self) {
  @summary.clear_to_do()
  var draft = Draft(@found.lines, @newline)
  for pot in @found.pots {
    outcomes = roll.roll(pot, @found.rain, @today)
    draft.apply(pot, outcomes, @today)
    @summary.add(pot, outcomes, @found.rain)
  }

  @text = draft.text()
}

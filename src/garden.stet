// One whole run, from the text of the notes to their new text. It uses no files and no clock.
import ./calendar { Day }
import ./notes { Notes, Problem }
import ./plants
import ./report { Report }
import ./rewrite { Draft }
import ./roll
import ./round
import ./words

pub data Rolled {
  text: Text,
  report: List<Text>,
  problems: List<Problem>,      // by their lines in the new text
  old_problems: List<Problem>,  // by their lines in the old text, for when the new isn't saved
}

pub data UnknownJob { name: Text }

const byte_order_mark = "\u{feff}"

// `done` names a job that she has done in every pot.
pub fn roll_forward(text: Str, today: Day, done: Str? = none) -> Rolled {
  mark = if text.starts_with(byte_order_mark) { byte_order_mark } else { "" }
  newline = if text.cut('\n').0.ends_with("\r") { "\r\n" } else { "\n" }
  missing_newline = if text.ends_with("\n") { "" } else { newline }
  found = plants.read_apart(text.trim_prefix(mark) + missing_newline, today)
  old_problems = copy found.problems
  if done is some(name) and not round.has_job(found, words.key(name)) { fail UnknownJob { name } }

  origins = List.filled_by(found.lines.size, at => Size(at))
  var run = Run { today, newline, found, origins, summary: Report(today) }
  run.roll()
  refusals: List<Problem> = if done is some(name) { run.tick(words.key(name)) } else { [] }
  old_refusals = refusals.map(it => Problem { ..it, line: run.origins[it.line] })

  Rolled {
    text: mark + run.text.trim_suffix(missing_newline),
    report: run.summary.lines(),
    problems: (run.found.problems + refusals).sorted_by(it => it.line),
    old_problems: (old_problems + old_refusals).sorted_by(it => it.line),
  }
}

type Run {
  today: Day,
  newline: Text,
  found: Notes,         // the notes as they were last read
  text: Text = "",      // what the last roll made of them
  origins: List<Size>,  // where each line of that was in the old text
  summary: Report,
}

fn Run.has_changed(self) -> Bool { @text != @found.lines.join("") }

fn Run.roll(edit self) {
  @roll_pots()
  while not @found.problems.is_empty() and @has_changed() {
    @found = plants.read_apart(@text, @today)
    if not @found.has_copies_apart() { break }

    // With the other lines moved, a checkbox that was left may be safe to roll. That mustn't be
    // left for a second run to find.
    @roll_pots()
  }
}

// Reports the checkboxes that it wasn't safe to tick, by their lines in the new text.
fn Run.tick(edit self, name: [Text]) -> List<Problem> {
  loop {
    before = copy @text
    @found = plants.read_apart(before, @today)
    refusals = plants.tick_apart(edit @found, name, @today)
    @roll()

    // As in a roll, one tick may make another safe.
    if not @found.has_copies_apart() or @text == before { return refusals }
  }
}

fn Run.roll_pots(edit self) {
  @summary.clear_to_do()
  var draft = Draft(@found.lines, @newline)
  for pot in @found.pots {
    outcomes = roll.roll(pot, @found.rain, @today)
    draft.apply(pot, outcomes, @today)
    @summary.add(pot, outcomes, @found.rain)
  }

  @text = draft.text()
  @origins = draft.origins().map(at => @origins[at])
}

import ./calendar { Day }
import ./garden { Rolled, UnknownJob }

pub fn day(text: Str) -> Day { calendar.parse_day(text) else panic("not a date: {text}") }

// The day of a run, unless a test gives another.
pub const thursday = "2027-01-07"

// Rolls the notes, and checks that a second run changes nothing and only repeats the to-do list and
// the problems.
pub fn run(text: Str, today: Str = thursday) -> Rolled {
  once = garden.roll_forward(text, day(today))
  twice = garden.roll_forward(once.text, day(today))
  expect (text, twice.text) == (text, once.text)
  expect twice.problems == once.problems
  expect twice.report == once.report.last_items(twice.report.size)
  once
}

pub fn rolled(text: Str, today: Str = thursday) -> Text { run(text, today).text }

// Ticks a name with `--done`, and checks that a second run changes nothing, with it or without.
pub fn run_done(text: Str, name: Str, today: Str = thursday) -> Rolled {
  once = garden.roll_forward(text, day(today), name)
  plain = run(once.text, today)
  expect plain.text == once.text
  expect plain.report == once.report.last_items(plain.report.size)

  // A one-off has gone by then.
  again = garden.roll_forward(once.text, day(today), name) catch UnknownJob(_) { return once }
  expect again.text == once.text and again.report == plain.report
  expect again.problems == once.problems
  once
}

// These count from 1, as the command's messages do.
pub fn reported_lines(result: Rolled) -> List<Int> { result.problems.map(it => it.line + 1) }

// Ticks the first open job that begins with these words.
pub fn tick(text: Str, name: Str) -> Text { text.replace_first("[ ] {name}", "[x] {name}") }

pub fn line_of(text: Str, name: Str) -> Text {
  text.lines().first_where(line => line.contains("[ ] {name}")) else "no open {name}"
}

pub fn dates_in(text: Str) -> List<Text> {
  text.lines().filter_map(line => Text(try line.cut_text(", due ").1))
}

pub const rain_log = "# Rain\n- 2027-01-06 12 mm\n- 2027-01-02\n"

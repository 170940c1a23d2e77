// The rules in NOTES.md, tried on whole files that are put together from untidy lines.
import ./calendar { Day }
import ./garden { UnknownJob }
import ./helpers { day }
import ./job { Job }
import ./markup
import ./notes { Pot, Problem }
import ./plants
import ./roll
import ./untidy { January, JobLine, Line, Name, Schedule, Tick, date, left_lines, without_status }

fn text_of(lines: [Line]) -> Text {
  var text = "# Garden\n"
  for at, line in lines { text += "{line.text(at)}\n" }
  text
}

fn notes_of(lines: [Line], rain: [January]) -> Text {
  log = rain.map(when => "- {date(when)} {["", "4 mm", "1 cm"][when % 3]}\n").join("")
  "# Rain\n{log}{text_of(lines)}"
}

fn rolled(lines: [Line], rain: [January], today: Str) -> Text {
  garden.roll_forward(notes_of(lines, rain), day(today)).text
}

table Today   | text: Str {
  early       | "2027-01-07"
  late        | "2027-01-15"
  years_later | "2031-01-06"
}

test "a second run changes nothing" (lines: List<Line>, rain: List<January>, today: Today) {
  once = rolled(lines, rain, today.text)
  expect garden.roll_forward(once, day(today.text)).text == once
}

fn completions_of(pot: Pot, today: Day) -> List<(Day, List<Text>)> {
  ticks = pot.items.filter_map(item => (try item.done_on(today), item.job.key))
  (pot.history.map(entry => (entry.day, entry.key)) + ticks).sorted()
}

// The proofs end at the outcomes, and `outcome_is_settled` assumes this much of the second run.
test "the new notes read back as the outcomes" (
  lines: List<Line>,
  rain: List<January>,
  run: Today,
) {
  today = day(run.text)
  found = plants.read_apart(notes_of(lines, rain), today)
  reread = plants.read_apart(rolled(lines, rain, run.text), today)
  expect reread.rain == found.rain and reread.pots.size == found.pots.size
  for number, pot in found.pots {
    var open = List<Job>()
    for at, outcome in roll.roll(pot, found.rain, today) {
      if outcome is :open(status) {
        open.push(Job { ..pot.items[at].job, status, done: none, remark: "" })
      }
    }

    next = reread.pots[number]
    expect next.items.map(item => Job { ..item.job, remark: "" }) == open
    expect not next.items.any(item => item.is_ticked)
    expect next.is_covered == pot.is_covered and next.pauses == pot.pauses and next.need == pot.need
    expect completions_of(next, today) == completions_of(pot, today)
  }
}

test "every remark and note is still there, once" (lines: List<Line>, today: Today) {
  (before, after) = (text_of(lines), rolled(lines, [], today.text))
  for at in 0..lines.size { expect after.count("<{at}>") == before.count("<{at}>") }
}

// The lines under each pot's heading, with its history.
fn by_pot(text: Str) -> List<Text> {
  var pots: List<Text> = [""]
  is_fenced = markup.fenced(text.lines().map(line => Text(line)))
  for at, line in text.lines() {
    if line.starts_with("#") and not line.ends_with("History") and not is_fenced[at] {
      pots.push("")
    }

    pots[pots.size - 1] += "{line}\n"
  }

  pots
}

// Blanks the checkboxes that are reported and left. layout.tests says which those may be.
fn without_left(text: Str, problems: [Problem]) -> Text {
  var lines = text.lines()
  for at in left_lines(problems) {
    if lines[at].contains("- [") { lines[at] = "" }
  }

  lines.join("\n")
}

test "in each pot, a recurring job has one open box, and each tick is in the history" (
  drawn: List<Line>,
  rain: List<January>,
) {
  // The counts below can't tell what a fence hides, or which pot a stray history heading is in.
  lines = drawn.filter(line => line is not :fence | :heading(:history))
  text = notes_of(lines, rain)
  once = garden.roll_forward(text, day("2031-01-06"))
  before = by_pot(without_left(text, once.old_problems))
  after = by_pot(without_left(once.text, once.problems))
  expect after.size == before.size
  for at, pot in before {
    for name in Name.all {
      ticked = pot.lines().filter(line => line.contains("[x] {name.text}"))
      earlier = ticked.count(line => line.contains("done yesterday"))
      expect after[at].count("- 2031-01-05 {name.text}") == earlier
      expect after[at].count("- 2031-01-06 {name.text}") == ticked.size - earlier
      expect not after[at].contains("[x] {name.text}")
      for schedule in Schedule.all.filter(it => it is not :once) {
        job = name.text + schedule.text
        open = after[at].count("[ ] {job}") + after[at].count("[ ] {name.text},{schedule.text}")
        expect open == min(pot.count(job), 1)
      }
    }
  }
}

test "rain changes only watering in the open, and the jobs that follow it" (
  lines: List<Line>,
  rain: List<January>,
  today: Today,
) {
  (dry, wet) = (by_pot(rolled(lines, [], today.text)), by_pot(rolled(lines, rain, today.text)))
  for at in 2..dry.size {
    wet_lines = wet[at].lines()
    expect wet_lines.size == dry[at].lines().size
    for number, line in dry[at].lines() {
      is_watered_by_rain = line.contains("[ ] Water") and not dry[at].starts_with("## Fern")
      awaits_rain = line.replace(", needs 14 mm", "").contains("after rain, waiting")
      if is_watered_by_rain or awaits_rain {
        expect without_status(wet_lines[number]) == without_status(line)
      } else {
        expect wet_lines[number] == line
      }
    }
  }
}

// How many ticks and lines of history have this name.
fn finished(text: Str, name: Name) -> Int {
  text.lines().count(line => {
    line.contains("[x] {name.text}")
      or (line.trim_start().starts_with("- 20")
        and line.trim_start()[12..].starts_with(" {name.text}"))
  })
}

test "--done ticks no other name, loses no remark, and settles in one run" (
  lines: List<Line>,
  rain: List<January>,
  name: Name,
  run: Today,
) {
  (text, today) = (notes_of(lines, rain), day(run.text))
  once = garden.roll_forward(text, today, name.text) catch UnknownJob(_) { return }
  for at in 0..lines.size { expect once.text.count("<{at}>") == text.count("<{at}>") }

  for other in Name.all.filter(it => it != name) {
    expect finished(once.text, other) == finished(text, other)
  }

  expect garden.roll_forward(once.text, today).text == once.text
  twice = garden.roll_forward(once.text, today, name.text) catch UnknownJob(_) { return }
  expect twice.text == once.text and twice.problems == once.problems
}

test "--done is like ticking by hand between two runs" (
  drawn: List<Line>,
  rain: List<January>,
  name: Name,
) {
  // So that every checkbox is a job that isn't left, and none has been done today.
  lines = drawn.filter_map(line => match line {
    :job(_, job) => Line.job(:flush, JobLine { ..job, tick: job.tick.map(_ => Tick.yesterday) })
    :fence | :heading(:history) | :note(:flush) => none
    else => line
  })

  // Only the rose's pause covers this day.
  (text, today) = (notes_of(lines, rain), day("2027-01-16"))
  var by_hand = "", is_resting = false
  for line in garden.roll_forward(text, today).text.lines() {
    if line.starts_with("#") { is_resting = line.contains("Rose") }
    is_recurring =
      line.contains("every") or line.contains(" after sowing") or line.contains(" after rain")
    is_passed = line.contains(", waiting") or (is_resting and is_recurring)
    is_ticked = line.starts_with("- [ ] {name.text}") and not is_passed
    by_hand += "{if is_ticked { line.replace("[ ]", "[x]") } else { line }}\n"
  }

  done = garden.roll_forward(text, today, name.text) catch UnknownJob(_) {
    expect not lines.any(line => line is :job(_, job) and job.name == name)
    return
  }

  expect done.text == garden.roll_forward(by_hand, today).text
}

const vocabulary: List<Text> = [
  "Water", "sow.", "every", "3", "days", "Mon", "after", "rain", "pause", "except", "Jan", "and",
  "waiting", "due", "done", "2027-01-05", "daily", ",", "(", ")", "-", "--", "—", ":", "[x]",
  "ನೀರು", "every 3 days", "2 days after", "pause Jan", "due 2027-01-05", "done yesterday", "\n",
  "\r\n", "on", "by", "/", ";", "till", "twice", "weekly", "**", "**daily**", "[Jan]", "tomorrow",
  ", is watering", ", not watering", "is", "watering", ", needs", ", needs 5 mm", "5", "mm", "5mm-",
  "of",
]

test "a jumble of keywords settles after one run" (picks: List<u8>, is_ticked: Bool) {
  phrase = picks.map(pick => vocabulary[Int(pick) % vocabulary.size]).join(" ")
  text = "# Rain\n2027-01-06\n# A\n- [{if is_ticked { "x" } else { " " }}] Water {phrase}"
  once = garden.roll_forward(text, day("2027-01-07"))
  twice = garden.roll_forward(once.text, day("2027-01-07"))
  expect twice.text == once.text

  // The program can read whatever it has written.
  expect twice.problems.size <= once.problems.size or phrase.contains("\n")
}

test "any text settles after one run" (pieces: List<Text>) {
  text = "# A\n- [x] " + pieces.join("\n")
  once = garden.roll_forward(text, day("2027-01-07")).text
  expect garden.roll_forward(once, day("2027-01-07")).text == once
}

test "the problems name the lines of the new notes" (lines: List<Line>, today: Today) {
  once = garden.roll_forward(text_of(lines), day(today.text))
  expect garden.roll_forward(once.text, day(today.text)).problems == once.problems
}

const odd_lines: List<Text> = [
  "# A",
  "##B (covered)",
  "#tag",
  "## History",
  "# Rain 2027",
  "## Jan",
  "#### 2026",
  "**Fern**",
  "Covered",
  "Old pot, covered",
  "```",
  "~~~",
  "",
  "A note.",
  "- 2027-01-06",
  "- 2027-01-02 Sow",
  "- Tomato",
  "- [x] Sow",
  "- [ ] Water daily",
  "- [x] Water daily",
  "1) [✅] **Water** daily",
  "- [v] Water daily",
  "- [ ] Water daily -- done yesterday",
  "- [x] Thin 2 days after sowing",
]

test "a jumble of odd lines settles after one run" (picks: List<(u8, u8)>) {
  var text = "# Terrace\n"
  for (indent, line) in picks {
    text += ["", "", "", " ", "  ", "    ", "\t"][Int(indent) % 7]
    text += "{odd_lines[Int(line) % odd_lines.size]}\n"
  }

  once = garden.roll_forward(text, day("2027-01-07")).text
  expect (text, garden.roll_forward(once, day("2027-01-07")).text) == (text, once)

  done = garden.roll_forward(text, day("2027-01-07"), "Water") catch UnknownJob(_) { return }
  expect (text, garden.roll_forward(done.text, day("2027-01-07"), "Water").text)
    == (text, done.text)
}

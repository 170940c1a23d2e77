// Tries the rain rule on whole files. The tables say which names are watering, so nothing here
// takes the program's word for that.
import ./helpers { dates_in, day, rain_log, reported_lines, rolled, run }
import ./calendar

pub table Name     | text: Str                     | is_watering: Bool {
  plain            | "Water"                       | true
  shouted          | "WATER the seedlings"         | true
  evening          | "Evening watering"            | true
  timed            | "Water after repotting"       | true
  feed             | "Feed"                        | false
  mention          | "Fertilise after watering"    | false
  unlisted_mention | "Loosen soil before watering" | false
  equipment        | "Check drip watering"         | false
  can              | "Clean watering can"          | false
  level            | "Top up water"                | false
  melon            | "Watermelon support"          | false
  compound         | "Water-soluble tonic"         | false
  tank             | "Water tank"                  | false
  both             | "Water and feed"              | false
  lily             | "Water lily: prune"           | false
}

// `postponed` is what rain on Wednesday the 6th makes of a watering that's due on the 7th.
pub table Schedule | text: Str               | postponed: Str {
  once             | ""                      | "2027-01-08 (2027-01-07 + 1 day for rain)"
  interval         | ", every 3 days"        | "2027-01-09 (2027-01-07 + 2 days for rain)"
  weekly           | ", every Mon and Thu"   | "2027-01-11 (2027-01-07 + 4 days for rain)"
  after_sowing     | ", 4 days after sowing" | "2027-01-08 (2027-01-07 + 1 day for rain)"
  after_rain       | ", 4 days after rain"   | "2027-01-10 (2027-01-07 + 3 days for rain)"
}

pub table Marker | text: Str        | is_watering: Bool? {
  unmarked       | ""               | none
  watering       | ", is watering"  | true
  other_work     | ", not watering" | false
}

// Rolls the jobs below the given headings, and expects the exact notes that come out.
pub fn check_rain(
  headings: Str,
  is_covered: Bool,
  names: [Name],
  schedules: [Schedule],
  marker: Marker = :unmarked,
) {
  var before = "# Rain\n- 2027-01-06\n- 2027-01-03\n{headings}\n"
  var after = copy before
  for name in names {
    for schedule in schedules {
      line = "- [ ] {name.text}{schedule.text}{marker.text}, due"
      is_watering = marker.is_watering else name.is_watering
      due = if is_watering and not is_covered { schedule.postponed } else { "2027-01-07" }
      before += "{line} 2027-01-07\n"
      after += "{line} {due}\n"
    }
  }

  expect run(before).text == after
}

test "rain postpones watering in the open, and nothing else" {
  expect rolled(
    rain_log + """
      # Tulsi
      - [ ] Water, every 3 days, due 2027-01-07
      - [ ] Water deeply, every Mon and Thu, due 2027-01-07
      - [ ] Water the cuttings, due 2027-01-07
      - [ ] Water the moss, every 2 days, due 2027-01-20
      - [ ] Feed, every 3 days, due 2027-01-07
      # Fern (covered)
      - [ ] Water, every 3 days, due 2027-01-07
      """
  ) == rain_log + """
    # Tulsi
    - [ ] Water, every 3 days, due 2027-01-09 (2027-01-07 + 2 days for rain)
    - [ ] Water deeply, every Mon and Thu, due 2027-01-11 (2027-01-07 + 4 days for rain)
    - [ ] Water the cuttings, due 2027-01-08 (2027-01-07 + 1 day for rain)
    - [ ] Water the moss, every 2 days, due 2027-01-20
    - [ ] Feed, every 3 days, due 2027-01-07
    # Fern (covered)
    - [ ] Water, every 3 days, due 2027-01-07
    """
}

test "covering the pot or deleting the rain undoes a postponement" {
  above = each(rain_log + "# Tulsi (covered)\n", "# Tulsi\n")
  expect rolled(above + "- [ ] Water, every 3 days, due 2027-01-09 (2027-01-07 + 2 days for rain)")
    == above + "- [ ] Water, every 3 days, due 2027-01-07"
}

test "a postponed date that she has changed is hers" {
  above = rain_log + "# Tulsi\n"
  expect rolled(above + "- [ ] Water, every 3 days, due 2027-01-15 (2027-01-07 + 2 days for rain)")
    == above + "- [ ] Water, every 3 days, due 2027-01-15 (2027-01-07 + 2 days for rain)"
}

test "weekly rain doesn't hold up a job that only mentions watering" {
  var text = "# A\n- [ ] Fertilise after watering, every 2 weeks, due 2027-01-08\n# Rain\n"
  for week in 0..9 {
    today = calendar.show(day("2027-01-07") + 7 * week)
    text += "- {today}\n"
    expect rolled(text, today) == text
  }
}

// A made-up word stands for any work or supply that no list could foresee.
test "rain doesn't postpone other work, whatever it's called" (letters: [Letter; 8]) {
  work = "z" + letters.map(letter => "{Char(letter)}").join("")
  name = each(
    "Water lily: {work}",
    "Water lily - {work}",
    "Water and {work}",
    "Water & {work}",
    "Water + {work}",
    "Water/{work}",
    "Water the bed, then {work}",
    "Water with {work}",
    "{work} & watering",
    "{work} after watering",
  )
  text = "# Rain\n- 2027-01-06\n# A\n- [ ] {name}, every 3 days, due 2027-01-07\n"
  expect run(text).text == text
}

type Letter = u8 where 'a' <= it <= 'z'

test "a marker decides for any name and schedule, except in a covered pot" {
  (heading, is_covered) = each(("# Tulsi", false), ("# Fern (covered)", true))
  check_rain(heading, is_covered, Name.all, Schedule.all, each(Marker.all))
}

test "a marker stays through a tick, and is in no name" (name: Name, schedule: Schedule) {
  marker = each(", is watering", ", not watering", ", **Not Watering**")
  due = ", due 2027-01-07"
  parts =
    each(marker + schedule.text + due, schedule.text + marker + due, schedule.text + due + marker)
  history = "## History\n- 2027-01-03 Sow\n"
  marked = run("# A\n- [x] {name.text}{parts}\n{history}")
  plain = run("# A\n- [x] {name.text}{schedule.text}{due}\n{history}")
  expect marked.report == plain.report and marked.problems.is_empty()
  expect marked.text.replace_first(marker, "") == plain.text
  expect marked.text.lines()[1].contains(marker) == (schedule is not :once)
  expect marked.text.ends_with("- 2027-01-07 {name.text}\n")
}

test "a marker overrules the guess at what's watering" {
  pots = """
    ## Tomato
    - [ ] Water well and tie up, not watering, every 7 days
    - [ ] Deep water, every 7 days, is watering
    ## Fern (covered)
    - [ ] Soak, is watering, every 7 days
    """
  text = rolled(rain_log + pots)
  expect dates_in(text) == ["2027-01-07", "2027-01-13 (2027-01-07 + 6 days for rain)", "2027-01-07"]
  expect run(text, "2027-01-09").report == [
    "To do on Sat 2027-01-09:",
    "  Tomato: Water well and tie up (2 days late)",
    "  Fern (covered): Soak (2 days late)",
  ]
}

test "a line with both markers is reported and left" {
  text = "# A\n- [x] Soak, is watering, daily, not watering\n"
  expect rolled(text) == text and reported_lines(run(text)) == [2]
}

test "lines are only one job if they have the same marker" {
  lines = ["", ", is watering", ", not watering"]
    .map(marker => "- [ ] Water, daily{marker}, due 2027-01-07\n")
    .join("")
  expect rolled("# A\n{lines}{lines}- [ ] Water, NOT watering, daily\n") == "# A\n{lines}"
}

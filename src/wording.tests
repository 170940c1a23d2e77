// Tries schedules that she writes in a remark or a name, where they aren't read, on whole files.
import ./helpers { reported_lines, run }

test "a one-off with a schedule in its remark is reported and left" {
  left = """
    ## Rose
    - [x] Feed — compost tea, every 14 days
    - [x] Mulch -- every two weeks
    - [x] Spray neem -- fortnightly
    - [x] Harvest — 25 days after sowing methi

    """
  rolled = run("{left}- [x] Buy stakes -- bamboo, weekly market\n", "2027-01-08")
  expect rolled.text.starts_with(left) and reported_lines(rolled) == [2, 3, 4, 5]
  expect rolled.report
    == ["Rose: Buy stakes: done Fri 2027-01-08", "", "Nothing to do on Fri 2027-01-08."]
}

const readable_schedules: List<Text> = [
  "daily",
  "Weekly",
  "every 14 days",
  "every other week",
  "each Monday",
  "every Mon/Thu",
  "every Mon-Fri",
  "every Mon, Wed and Fri",
  "on Sundays",
  "1 day after rain",
  "2 weeks after the last batch",
]

const other_schedules: List<Text> = [
  "fortnightly",
  "Monthly",
  "quarterly",
  "annually",
  "nightly",
  "everyday",
  "on weekends",
  "every two weeks",
  "every month",
  "every few days",
  "every second Sunday",
  "every other month",
  "every twenty-five days",
  "every couple of weeks",
  "each morning",
  "on alternate days",
  "once a month",
  "once or twice a week",
  "3 times a week",
  "2x/week",
  "once in 15 days",
  "first Sunday of every month",
  "ten days after sowing",
  "a week after repotting",
  "7-10 days after sowing",
  "10d after sowing",
]

// Each of these has a schedule's words, but says something else.
table Remark | text: Str {
  plain      | "compost tea"
  market     | "weekly market"
  leaves     | "every leaf"
  count      | "twice"
  dose       | "5 ml each"
  length     | "2 days each"
  choice     | "Sat or Sun"
  day        | "on Sunday"
  age        | "3 weeks old"
  story      | "wilted 2 days after the storm"
}

fn is_reported_and_left(line: Str) -> Bool {
  text = "# A\n{line}\n## History\n- 2027-01-05 Sow\n"
  rolled = run(text, "2027-01-08")
  if rolled.problems.is_empty() { return false }
  expect rolled.text == text and reported_lines(rolled) == [2]
  true
}

test "a tick never ends a job whose remark has a schedule as one of its parts" (
  before: List<Remark>,
  after: List<Remark>,
  has_long_dash: Bool,
) {
  dash = if has_long_dash { "—" } else { "--" }
  start = "- [x] Feed {dash} {before.map(it => "{it.text}, ").join("")}"
  end = after.map(it => ", {it.text}").join("")
  expect not is_reported_and_left("{start}as usual{end}")
  for schedule in readable_schedules + other_schedules {
    expect (schedule, is_reported_and_left("{start}{schedule}{end}")) == (schedule, true)
  }
}

test "a schedule in a remark is noticed with a pause, a date or an aside" {
  schedule =
    each(readable_schedules + other_schedules + ["twice weekly", "every 2–3 days", "every Mon—Fri"])
  (before, after) = each(
    ("**", "**."),
    ("(", ")"),
    ("", " pause Jun-Sep"),
    ("", " due 2027-01-09"),
    ("", " (half strength)"),
    ("", "; half strength"),
  )
  remark = "tea, {before}{schedule}{after}"
  expect is_reported_and_left("- [ ] Feed -- {remark}")
  expect not is_reported_and_left("- [x] Feed every 3 days -- {remark}")
}

test "a line whose name ends in more of its schedule is reported and left" {
  left = """
    ## Okra
    - [x] Feed fortnightly on Sundays
    - [ ] Spray neem once a month, on Sundays, due 2027-01-10
    - [ ] Top dress 15, 30 and 45 days after sowing
    - [ ] Harvest 6 weeks 3 days after sowing
    - [ ] Thin 10–14 days after sowing
    - [ ] Stake 20 to 25 days after sowing

    """
  rest = """
    - [ ] Water mornings, every 2 days
    - [ ] Soak for 2 days, every 30 days
    - [ ] Feed 19-19-19 every 14 days
    ### History
    - 2027-01-05 Sow okra
    """
  rolled = run(left + rest, "2027-01-10")
  expect reported_lines(rolled) == [2, 3, 4, 5, 6, 7] and rolled.text.starts_with(left)
  expect rolled.report == [
    "Okra: Water mornings: due Sun 2027-01-10",
    "Okra: Soak for 2 days: due Sun 2027-01-10",
    "Okra: Feed 19-19-19: due Sun 2027-01-10",
    "",
    "To do on Sun 2027-01-10:",
    "  Okra: Water mornings",
    "  Okra: Soak for 2 days",
    "  Okra: Feed 19-19-19",
  ]
}

const schedule_starts: List<Text> = [
  "6 weeks", "six weeks", "1 month", "a week and", "2w", "15, 30 and", "20 to", "ten or",
]

// A comma and a date are what an earlier version added when it rewrote such a line.
test "no job rolls on just the end of its schedule" {
  start = each(other_schedules + schedule_starts)
  (joiner, date) = each((" ", ""), (", ", ", due 2027-01-10"))
  for end in readable_schedules {
    line = "- [x] Feed {start}{joiner}{end}{date}"
    expect (line, is_reported_and_left(line)) == (line, true)
  }
}

test "no job rolls on just the last of its numbers" {
  sign = each("-", "–", "—", "--", " - ", " – ", "- ", " -", "–, ", " –, ", " & ", "/")
  expect is_reported_and_left("- [{each(" ", "x")}] Thin 10{sign}14 days after sowing")
}

test "a recurring job's name may have a number, a length of time or a time of day" {
  name = each(
    "Water mornings",
    "Water morning and evening",
    "Soak for 2 days",
    "Soak for about 2 to 3 days",
    "Shade for a week after repotting",
    "Use within two days",
    "Monthly feed",
    "Move to the sun",
    "Feed (5 ml each)",
    "Feed 19-19-19",
    "Feed 19-19-19 -",
    "Thin tray A -",
    "Water pots 1 and 2",
  )
  schedule = each("every 2 days", "on Sundays", "14 days after sowing")
  expect not is_reported_and_left("- [x] {name}{each(" ", ", ")}{schedule}")
}

expect not is_reported_and_left("- [x] Water pot 2 {each("-", "–", "–,")} every 3 days")
expect not is_reported_and_left("- [x] Water twice daily")

// Whether the words are noticed in a one-off's name, and as a remark.
fn is_noticed(text: Str) -> (Bool, Bool) {
  (sounds_recurring(words.key(text)), is_schedule(words.key(text)))
}

test is_noticed {
  "each week"             => (true, true)
  "2 months after sowing" => (true, true)
  "2 years after sowing"  => (false, true)
  "each June"             => (false, true)
  "every leaf"            => (true, false)
  "twice"                 => (true, false)
  "mornings"              => (true, false)
  "3 weeks"               => (true, false)
  "Sat or Sun"            => (true, false)
  "3 years"               => (false, false)
  "for 3 weeks"           => (false, false)
}

// The many ways in which she may type one thing. Each is understood, or else it's reported and left
// alone. The tables say what she meant, so nothing here takes the program's word for that.
import ./helpers { line_of, rolled, run }

fn expect_refused(text: Str) {
  result = run(text)
  expect result.text == text and result.problems.size == 1
}

table Title  | text: Str      | is_heading: Bool {
  tidy       | "## Fern"      | true
  unspaced   | "##Fern"       | true
  indented   | "  ## Fern"    | true
  nudged     | " # Fern"      | true
  tag        | "#Fern"        | false
  underlined | "Fern\n----"   | false
  bold       | "**Fern**"     | false
  label      | "Pot 2, fern:" | false
  bare       | "ತುಳಸಿ"         | false
}

test "however she titles the next pot, neither pot loses a job" {
  title = each(Title.all)
  (first, second) = (each("[ ]", "[x]"), each("[ ]", "[x]"))
  between = each("", "\n", "  a remark\n", "### History\n- 2027-01-01 Sow\n")
  result = run("## Tulsi\n- {first} Water daily\n{between}{title.text}\n- {second} Water daily\n")
  (above, below) = result.text.cut_text(title.text)
  expect above.count("] Water") == 1 and (below else "").count("] Water") == 1
  expect result.problems.is_empty() == title.is_heading
}

test "a heading that's typed loosely still begins a pot" {
  heading = each("##Fern (covered)", "  ## Fern (covered)", " # Fern (covered)")
  job = "- [ ] Water, daily, due 2027-01-07\n"
  expect rolled("# Tulsi\n{job}\n{heading}\n{job}") == "# Tulsi\n{job}\n{heading}\n{job}"
}

test "every checkbox is rolled or reported" {
  lead = each("", "- ", "* ", "+ ", "• ", "– ", "— ", "1. ", "12) ", "-\u{a0}", "\t- ")
  (mark, is_tick) = each(
    ("x", true),
    (" X", true),
    ("✓", true),
    ("✔\u{fe0f}", true),
    ("✅", true),
    ("☑\u{fe0f}", true),
    ("v", false),
    ("/", false),
    ("*", false),
    ("👍🏽", false),
  )
  text = "# A\n{lead}[{mark}] Water daily\n"
  if is_tick {
    expect run(text).text.starts_with("# A\n{lead}[ ] Water, daily, due 2027-01-08\n")
  } else {
    expect_refused(text)
  }
}

test "a tick from a phone's keyboard counts" {
  expect line_of(rolled("# A\n- [✔\u{fe0f}] Water daily\n"), "Water").ends_with("due 2027-01-08")
}

test "a block is kept whole, and hides nothing outside it" {
  (opening, closing) = each(("```", "```"), ("```text", "```"), ("~~~", "~~~"), ("````", "````"))
  inside = each("- [x] Example", "# Example", "```inline```")
  indent = each("", "  ", "\t")
  stray = each("", "```NPK``` is good.\n", "  ```\n")
  block = "{indent}{opening}\n{indent}{inside}\n{indent}{closing}\n"
  result = run("# A\n{stray}- [x] Feed weekly\n{block}- [x] Weed daily\n")
  (kept, moved) = if indent.is_empty() { (block[..], "") } else { ("", block[..]) }
  expect result.text
    == "# A\n{stray}- [ ] Feed, weekly, due 2027-01-14\n{kept}"
      + "- [ ] Weed, daily, due 2027-01-08\n\n## History\n- 2027-01-07 Feed\n{moved}- 2027-01-07 Weed\n"
}

// Each part between `<` and `>` may be decorated.
const decorated_notes = """
  # <Rain>
  - 2027-01-05 <12 mm>
  - 2027-01-06 <0 mm>
  # Methi
  - [ ] <Water> <every 3 days>
  - [x] <Sow> methi, <done yesterday>
  - [ ] Thin 10 days after <sowing>
  - [x] Weed every <Mon>, <pause Jan>
  # Fern <covered>
  - [ ] Water <weekly>
  """

test "emphasis, quotes and brackets change no date" (is_decorated: [Bool; 12]) {
  (open, close) = each(("**", "**"), ("_", "_"), ("[", "]"), ("“", "”"), ("'", "'"), ("@", "!"))
  var text = ""
  for at, piece in decorated_notes.split('>').list() {
    (before, part) = piece.cut('<')
    text += before
    if part is some(words) {
      text += if is_decorated[at] { "{open}{words}{close}" } else { words }
    }
  }

  result = run(text)
  expect result.problems.is_empty()
  expect result.text.lines().filter_map(line => line.cut_text(", due ").1).join(" ")
    == "2027-01-08 (2027-01-07 + 1 day for rain) 2027-01-16 "
      + "2027-02-01 (2027-01-11 + 21 days for pause) 2027-01-07"
}

test "a schedule in bold is still a schedule" {
  expect line_of(rolled("# A\n- [x] Water **every 3 days**\n"), "Water")
    == "- [ ] Water, **every 3 days**, due 2027-01-10"
}

const unsupported_schedules: List<Text> = [
  "each morning",
  "in the evenings",
  "nightly",
  "on weekends",
  "on weekdays",
  "biweekly",
  "bi-weekly",
  "twice weekly",
  "3 times every week",
  "2x weekly",
  "2x/week",
  "once in 15 days",
  "once a year",
  "quarterly",
  "annually",
  "evry 3 days",
  "45 days from sowing",
  "10d after sowing",
  "every Mon—Fri",
  "daily, pause Dec--Feb",
  "daily, pause 15 Nov—10 Feb",
]

test "a job that she means to repeat comes back on the right day, or is reported" {
  joiner = each(" ", ", ", ": ", " - ", " – ")
  for schedule in unsupported_schedules { expect_refused("# A\n- [x] Feed{joiner}{schedule}\n") }

  (schedule, due) = each(
    ("every 3 days", "2027-01-10"),
    ("weekly, pause Jun", "2027-01-14"),
    ("on Mondays", "2027-01-11"),
    ("9 days after sowing", "2027-01-15"),
  )
  history = "## History\n- 2026-12-29 Sow\n- 2027-01-06 Sow\n"
  result = run("# A\n- [x] Feed{joiner}{schedule}, due 2027-01-07\n{history}")
  expect result.text.contains("{schedule}, due {due}")
  for dash in ["--", "—"] {
    expect_refused("# A\n- [x] Feed {dash} {schedule}\n{history}")
  }
}

test "a one-off job may mention a length of time" {
  name = each(
    "Soak seeds for 2 days",
    "Repot in 2 weeks",
    "Transplant the 3 weeks old seedlings",
    "Buy neem -- weekly market",
    "Sow -- it sprouted 2 weeks after the last batch",
  )
  expect run("# A\n- [x] {name}\n").text == "# A\n\n## History\n- 2027-01-07 {name}\n"
}

test "a tick is logged for the day that she gives, or is reported" {
  job = each("Sow", "Sow weekly")
  date = each("2027-01-06", "yesterday")
  for lead in [" done", ", done on", ", Done:", " (done on"] {
    expect run("# A\n- [x] {job}{lead} {date}\n").text.ends_with("History\n- 2027-01-06 Sow\n")
  }

  for lead in [" -- done", " — done on", " -- old seed, done", " -- old seed (done"] {
    expect_refused("# A\n- [x] {job}{lead} {date}\n")
  }

  for lead in ["", " on", " ✅"] { expect_refused("# A\n- [x] {job}{lead} 2027-01-06\n") }
  expect run("# A\n- [x] {job} -- last done {date}\n").problems.is_empty()
}

test "a one-off job falls due on the day that she gives, or is reported" {
  lead = each(" due", ", due on", ", due by", ", Due:")
  expect run("# A\n- [ ] Repot{lead} 2027-01-07\n").report.has("  A: Repot")
  expect_refused("# A\n- [ ] Repot{lead} {each("today", "tomorrow", "Friday", "8 Jan")}\n")
}

test "a pause is respected to its end, or is reported" {
  keyword = each("pause", "paused from", "pause:", "except")
  (months, is_known) = each(
    ("Dec-Feb", true),
    ("Dec through Feb", true),
    ("Dec till Feb", true),
    ("Dec until Feb", true),
    ("Dec/Jan/Feb", true),
    ("Dec, Jan, and Feb", true),
    ("Dec; Jan; Feb", true),
    ("Dec—Feb", false),
    ("Dec → Feb", false),
    ("Dec Jan Feb", false),
    ("Dec 5 - Feb 10", false),
    ("Dec 5-20", false),
    ("Dec to mid Feb", false),
    ("Dec and all of Jan", false),
  )
  text = each("# A ({keyword} {months})\n", "# A\n- [ ] Feed daily, {keyword} {months}\n")
  if text.starts_with("# A (except") {
    result = run(text + "- [ ] Weed daily\n")
    expect result.report.has("  {text[2..].trim()}: Weed") and result.problems.is_empty()
  } else if is_known {
    expect run(text + "- [ ] Weed daily\n").text.contains("due 2027-03-01")
  } else {
    expect_refused(text)
  }
}

test "logged rain postpones watering, and a logged dry day doesn't" {
  heading = each(
    "Rain",
    "Rain log 2026-27",
    "Rainfall (mm)",
    "🌧 Rain",
    "Rain\n## 2027\n### Jan",
    "Rain\n## December 2026\n## January 2027",
  )
  (words, is_rain) = each(
    ("", true),
    ("12", true),
    ("0.5mm", true),
    ("heavy, 2 cm", true),
    ("00:30 storm", true),
    ("storm, no rain after six", true),
    ("0 cm", false),
    ("0, sunny", false),
    ("sunny, 0 mm", false),
    ("rain: 0mm", false),
    ("cloudy but no rain", false),
    ("hot, dry", false),
  )
  result = run("# {heading}\n- 2027-01-07 {words}\n## Marigold\n- [ ] Water daily\n")
  expect result.problems.is_empty()
  expect result.report.has("  Marigold: Water") == not is_rain
}

test "a rain line that says two things is reported, and counts for no job" {
  words = each("8 mm, 0 mm by evening", "dry all day, 20 mm forecast", "5 mm, then 7 mm")
  jobs = "- [ ] Water, daily, due 2027-01-07\n- [ ] Drain, 1 day after rain, waiting\n"
  expect_refused("# Rain\n- 2027-01-07 {words}\n# Marigold\n{jobs}")
}

test "a day of rain that can't be read is reported" {
  line = each(
    "| 2027-01-06 | 12 mm |",
    "Jan 6: 12 mm",
    "Wed 2027-01-06",
    "  - 6 Jan",
    "**2027-01-06**",
    "- 2027-01-04 to 2027-01-06",
    "- 2027-01-04, 2027-01-06",
  )
  expect_refused(
    "# Rain\nThe gauge is read at 7.\n- 2027-01-01\n  12 mm, the most since 3 Oct\n{line}"
  )
}

// Tries needs on whole files.
import ./helpers { day, reported_lines, run }
import ./reader
import ./garden { Rolled }

fn changes(rolled: Rolled) -> List<Text> {
  rolled.report.first_items(rolled.report.find("") else 0)
}

test "a day counts if, with the day before, it reaches the need exactly" {
  rolled = run("""
    ## Rain
    - 2027-01-04 9
    - 2027-01-05 0.1 mm
    - 2027-01-06 0.3mm, morning
    - 2027-01-06 0.04 cm, night
    ## Tray
    - [ ] Water every 3 days, needs 0.8 mm
    ## Chilli
    - [ ] Water every 3 days, needs 9.1 mm
    ## Lemon
    - [ ] Water every 3 days, needs 9.5 mm
    """)
  expect rolled.problems.is_empty()
  expect rolled.report == [
    "Tray: Water: postponed to Sat 2027-01-09 for rain",
    "Chilli: Water: postponed to Fri 2027-01-08 for rain",
    "Lemon: Water: due Thu 2027-01-07",
    "",
    "To do on Thu 2027-01-07:",
    "  Lemon: Water (had 0.7 of 9.5 mm)",
  ]
}

test "only the days that count date a job, end its wait or are left by its tick" {
  rolled = run("""
    ## Rain
    - 2027-01-02 30 mm
    - 2027-01-06 5 mm
    ## Lemon
    - [ ] Empty saucer, 1 day after rain, needs 25 mm
    - [ ] Check drains, 1 day after rain, needs 50 mm
    - [x] Spray neem, 2 days after rain, needs 25 mm, due 2027-01-04, done 2027-01-04
    - [ ] Soak, is watering, every Mon and Thu, needs 5 mm
    """)
  expect rolled.problems.is_empty()
  expect rolled.report == [
    "Lemon: Empty saucer: due Sun 2027-01-03",
    "Lemon: Check drains: waiting",
    "Lemon: Spray neem: done Mon 2027-01-04",
    "Lemon: Spray neem: waiting",
    "Lemon: Soak: postponed to Mon 2027-01-11 for rain",
    "",
    "To do on Thu 2027-01-07:",
    "  Lemon: Empty saucer (4 days late)",
  ]
}

test "a need that's misplaced, unreadable or doubled is reported and left" {
  text = """
    ## Lemon
    - [ ] Feed every 14 days, needs 10 mm
    - [ ] Water daily, needs 5-10 mm
    - [ ] Water deeply, every 7 days, needs 5 mm, needs 20 mm
    - [ ] Repot, needs 2 bags, due 2027-01-07
    - [x] Water, needs 5 mm, not watering
    - [x] Water, needs 0 mm, needs 0 mm
    - [x] Feed, needs 5-10 mm, weekly
    """
  rolled = run(text)
  expect rolled.text == text and reported_lines(rolled) == [2, 3, 4, 6, 7, 8]
  expect rolled.report == ["To do on Thu 2027-01-07:", "  Lemon: Repot, needs 2 bags"]
}

const needs_of_ten: List<Text> = [
  "needs 10 mm",
  "needs 10mm",
  "Needs 10.000 MM of rain",
  "**needs 10 mm**",
  "needs 1 cm.",
]

const unreadable_needs: List<Text> = [
  "needs 5-10 mm",
  "needs 5 - 10 mm",
  "needs 5—10 mm",
  "needs 5 to 10 mm",
  "needs 5 mm - 10 mm",
  "needs 5mm—10mm",
  "needs -5 mm",
  "needs 1,5 mm",
  "needs 1.2345 mm",
  "needs ten mm",
  "needs at least 10 mm",
  "needs 10+ mm",
  "needs 10 mm or so",
  "needs 10 mm of water",
  "needs 10 ml of rain",
  "needs 1 inch",
  "needs 10",
  "needs 99999999999999999999 mm",
]

const other_needs: List<Text> = [
  "needs 2 bags",
  "needs sun",
  "needs 2 rain barrels",
  "needs 10 mm gravel",
  "needs 5 cm of straw",
  "needs staking at 30 cm",
]

const ten_then_nine = "# Rain\n- 2027-01-05 10 mm\n- 2027-01-07 9 mm\n"

test "a need may be any part of the line, stays through a tick, and is in no name" {
  need = each(needs_of_ten)
  (typed, written) = each(
    (", {need}, every 3 days", "{need}, every 3 days"),
    (", {need} every 3 days", "{need}, every 3 days"),
    (" every 3 days, due 2027-01-01, {need}", "every 3 days, {need}"),
  )
  expect run("{ten_then_nine}# A\n- [x] Water{typed}, done 2027-01-02 -- dry\n").text
    == "{ten_then_nine}# A\n- [ ] Water, {written}, due 2027-01-08 (2027-01-05 + 3 days for rain)\n"
      + "\n## History\n- 2027-01-02 Water -- dry\n"
}

test "an unreadable need never passes for part of a name" {
  need = each(unreadable_needs)
  job = each("Water, {need}", "Water daily, {need}", "Drain, {need}, 1 day after rain")
  text = "# A\n- [x] {job}\n"
  rolled = run(text)
  expect rolled.text == text and reported_lines(rolled) == [2]
}

test "a job may need other things" {
  name =
    each("{each("Repot", "Water")}, {each(other_needs)}", "Buy stakes, needs 4", "Tap needs 10 mm")
  expect changes(run("# A\n- [ ] {name}, daily\n")) == ["A: {name}: due Thu 2027-01-07"]
}

expect run("# A\n- [ ] Feed daily, needs 0 mm").problems.is_empty()

test "lines are only one job if they have the same need" {
  lines = ["", ", needs 0 mm", ", needs 5 mm", ", needs 10 mm"]
    .map(need => "- [ ] Water, daily{need}, due 2027-01-07\n")
    .join("")
  expect run("# A\n{lines}{lines}- [ ] Water, {each(needs_of_ten)}, daily\n").text == "# A\n{lines}"
}

test "a heading's need is for the watering under it, unless a nearer one is given" {
  rolled = run("""
    # Rain
    - 2027-01-05 3 mm
    - 2027-01-06 10-15 mm
    # Terrace (needs 10 mm)
    ## Lemon
    - [ ] Water every 3 days
    - [ ] Empty saucer, 1 day after rain
    ## Tray (needs 2 mm)
    - [ ] Water every 3 days
    ## Mint
    - [ ] Water every 3 days, needs 0 mm
    """)
  expect rolled.problems.is_empty()
  expect rolled.report == [
    "Lemon: Water: due Thu 2027-01-07",
    "Lemon: Empty saucer: due Thu 2027-01-07",
    "Tray (needs 2 mm): Water: postponed to Fri 2027-01-08 for rain",
    "Mint: Water: postponed to Sat 2027-01-09 for rain",
    "",
    "To do on Thu 2027-01-07:",
    "  Lemon: Water",
    "  Lemon: Empty saucer",
  ]
}

// The last pot's need, inside a heading that needs 7 mm, and whether anything was reported.
fn need_under(headings: Str) -> (Amount, Bool) {
  found = reader.read("# Terrace (needs 7 mm)\n{headings}\n", day("2027-01-07"))
  (found.pots[found.pots.size - 1].need, not found.problems.is_empty())
}

test "a heading's need is read whatever is around it, or else is reported" {
  (before, after) = each(
    ("(", ")"),
    ("", ""),
    ("[", "] by the wall"),
    ("- ", " - south side"),
    ("—", ""),
    ("(covered, ", ", pause Jun)"),
    ("", " pause Jun"),
    ("", " uncovered"),
    ("", " indoors"),
    ("", " under cover"),
    ("(needs sun, ", ")"),
  )
  for need in needs_of_ten {
    expect need_under("## Lemon {before}{need}{after}") == (10, false)
  }

  for need in other_needs {
    expect need_under("## Lemon {before}{need}{after}") == (7, false)
  }

  for need in unreadable_needs + ["needs 5 mm, needs 5 mm", "needs 5 mm needs 1 inch"] {
    expect need_under("## Lemon {before}{need}{after}") == (7, true)
  }
}

expect need_under("## Lemon (needs 10 mm)\n### Graft") == (10, false)
expect need_under("## Lemon (needs 10 mm)\n### History\n## Mint") == (7, false)
expect need_under(each("## Trays (needs 0 mm)\n### Methi", "# Porch")) == (0, false)

test "a need on a line of its own is reported, and doesn't count" {
  rolled = run("""
    ## Rain
    - 2027-01-06 2 mm
    ## Lemon
    Needs 10 mm
    Needs a bigger pot.
    - [ ] Water every 3 days
    """)
  expect reported_lines(rolled) == [4]
  expect rolled.report == [
    "Lemon: Water: postponed to Sat 2027-01-09 for rain",
    "",
    "Nothing to do on Thu 2027-01-07.",
  ]
}

test "a line is reported if it says only a need, however it's typed" {
  (before, after) = each(("", ""), ("- ", "."), ("  ", "\r"), ("(", ")"), ("1. _", "_"))
  for need in needs_of_ten + unreadable_needs + ["Needs: 10 mm", "Needs 0 mm"] {
    expect (need, need_under("## Lemon\n{before}{need}{after}")) == (need, (7, true))
  }

  for note in other_needs + ["It needs 10 mm", "Needs 10 mm, says the label", "Needs"] {
    expect (note, need_under("## Lemon\n{before}{note}{after}")) == (note, (7, false))
  }
}

test "a need on a line of its own is reported just where a pause is" {
  (text, lines) = each(
    ("# A\n<>", [2]),
    ("# A (covered)\n- [ ] Sow\n<>", [3]),
    ("# A\n- Tomato\n  - <>", [3]),
    ("<>\n# A", []),
    ("# Rain\n<>", []),
    ("# A\n## History\n<>", []),
    ("# A\n- [ ] Water daily\n  <>", []),
    ("# A\n```\n<>\n```", []),
  )
  expect reported_lines(run(text.replace("<>", each("Pause Jun", "Needs 10 mm")))) == lines
}

expect need_under("## Lemon (needs 10 mm outdoors)") == (7, false)
expect need_under("## Lemon (needs 10 mm, outdoors)") == (10, false)

test "the to-do list says how much of its need a watering has had" {
  rolled = run("""
    ## Rain
    - 2027-01-06 4 mm
    ## Lemon (needs 10 mm)
    - [x] Water every 3 days, done 2027-01-02
    ## Methi
    - [x] Water every 3 days, needs 4 mm, done 2027-01-02
    ## Chilli
    - [x] Water every 3 days, needs 4.50 mm of rain, done 2027-01-04
    ## Tulsi
    - [ ] Water every 3 days
    """)
  expect rolled.problems.is_empty()
  expect rolled.report == [
    "Lemon (needs 10 mm): Water: done Sat 2027-01-02",
    "Lemon (needs 10 mm): Water: due Tue 2027-01-05",
    "Methi: Water: done Sat 2027-01-02",
    "Methi: Water: postponed to Sat 2027-01-09 for rain",
    "Chilli: Water: done Mon 2027-01-04",
    "Chilli: Water: due Thu 2027-01-07",
    "Tulsi: Water: postponed to Sat 2027-01-09 for rain",
    "",
    "To do on Thu 2027-01-07:",
    "  Lemon (needs 10 mm): Water (2 days late, had 4 of 10 mm)",
    "  Chilli: Water (had 4 of 4.5 mm)",
  ]
}

test "the largest amounts meet the largest need" {
  most = "9223372036854775.807 mm"
  rolled =
    run("# Rain\n- 2027-01-06 {most}\n- 2027-01-07 {most}\n# A\n- [ ] Water daily, needs {most}")
  expect changes(rolled) == ["A: Water: postponed to Fri 2027-01-08 for rain"]
}

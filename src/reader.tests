import ./helpers { day }
import ./season { Season }

fn read_today(text: Str) -> Notes { read(text, day("2027-01-07")) }

test "jobs and history belong to the pot whose heading they're under" {
  notes = read_today("""
    # Terrace
    ## Tulsi
    - [x] Water daily
    ### History
    - 2027-01-02 Sow -- old seed
      2027-01-03 is part of that remark
    - [ ] Feed weekly

    ## Methi
    - [-] Water daily
    """)
  expect notes.problems.is_empty()
  expect notes.pots.map(pot => (pot.name, pot.items.size, pot.last_line))
    == [("Terrace", 0, 0), ("Tulsi", 2, 6), ("Methi", 0, 9)]
  expect notes.pots[1].history == [Entry { day: day("2027-01-02"), key: ["sow"] }]
}

test "an indented line is a remark on the nearest checkbox that's indented less" {
  notes = read_today("""
    # Tulsi
    - [x] Repot
      roots were tight
      - [ ] Buy compost
        five kilos

      used the blue pot
    A note on the pot
      and more of it
    """)
  expect notes.pots[0].items.map(item => item.remark_lines) == [[2, 6], [4]]
}

test "a fenced block has no pots or jobs" {
  notes = read_today("# Tulsi\n```\n# Example\n- [x] Water\n```\n")
  expect notes.pots
    == [Pot { name: "Tulsi", level: 1, new_history_level: 2, first_line: 0, last_line: 4 }]
}

test "lines that can't be used are reported" {
  notes = read_today("""
    - [x] Water daily
    # Tulsi
    - [x] Water every 2 dyas
    - [ ] Sow, done 2027-01-01
    ## History
    - 2072-01-01 Water
    """)
  expect notes.problems.map(problem => problem.line) == [0, 2, 3, 5]
  expect notes.pots[0].items.is_empty() and notes.pots[0].history.is_empty()
}

test "a heading's pause is read whatever is around it" {
  notes = read_today(each("# Lily [pause Jan]", "# Lily—pause Jan", "# Lily *pause Jan*"))
  expect notes.pots[0].pauses == [Season { first: 101, last: 131 }]
}

test "rain is read in any order, and dry days, forecasts and rain lilies aren't rain" {
  notes = read_today("""
    # Rain
    From the gauge by the tank.
    - 2027-01-05 0.5 mm
    2027-01-02: 00:30, heavy
    - 2027-01-06: 0 mm
    - 2027-01-04 0.0mm
    - 2027-01-07 no rain
    - 2027-01-08 forecast
    - 3/1/27
    # Rain lily
    - 2027-01-03 flowered
    """)
  expect notes.rain.days == [day("2027-01-02"), day("2027-01-05")]
  expect notes.problems.map(problem => problem.line) == [7, 8]
}

expect read_today("# Rain\n- 2027-01-06 {each("dry", "None", "nil", "0")}").rain.days.is_empty()

test "rain may be logged by month, and a dry day may have a word about the weather" {
  notes = read_today("# Rain 2027\n## January\n- 2027-01-05 4 mm\n- 2027-01-06 sunny, 0 mm\n")
  expect notes.rain.days == [day("2027-01-05")]
}

test "an indented heading ends the remarks of the job above it" {
  expect read_today("# A\n- [x] Sow\n # B\n A note.\n").pots[0].items[0].remark_lines.is_empty()
}

test "a day's lines add up exactly, wherever they are" {
  notes = read_today("""
    # Rain
    - 2027-01-06 0.1 mm
    - 2027-01-05 9
    - 2027-01-06 drizzle
    # Rain 2027
    - 2027-01-06 0.02 cm
    """)
  expect notes.rain.amount_on(day("2027-01-06")) == 0.3 and notes.problems.is_empty()
}

test "a total that's too large to hold is reported" {
  line = "- 2027-01-06 9000000000000000 mm\n"
  expect read_today("# Rain\n{line}{line}").problems.map(it => it.line) == [2]
}

table Log    | heading: Str               | counts: Bool {
  history    | "### History"              | true
  level      | "## History"               | false
  bold       | "## **history:**"          | false
  shallower  | "# History"                | false
  with_year  | "### History 2027"         | false
  with_aside | "### History (old pot)"    | false
  rain       | "## Rain"                  | true
  with_unit  | "## Rainfall (mm)"         | true
  with_need  | "## Rain (needs 10 mm)"    | false
  bare_need  | "# Rain needs 5 mm"        | false
  with_place | "## 🌧 Rain log, Bengaluru" | false
}

test "the dated lines of a history or a rain log count, or else its heading is reported once" {
  (top, log) = (each("My notes.", "# Terrace"), each(Log.all))
  start = "{top}\n## Lemon\n- [ ] Feed weekly\n{log.heading}\n{each("", "A note.\n", "#### Jan\n")}"
  notes = read_today("{start}- 2027-01-05 Feed\n2027-01-06 Feed\n")
  lemon = notes.pots.first_where(pot => pot.name == "Lemon") else panic("it's a pot")
  expect lemon.history.size + notes.rain.days.size == if log.counts { 2 } else { 0 }
  expect notes.problems.map(it => it.line) == if log.counts { [] } else { [3] }

  // None of these has a dated line of the heading's own.
  below = each("", "## Mint\n- 2027-01-05", "# 2027\n- 2027-01-05", "```\n- 2027-01-05\n```")
  expect read_today(start + below).problems.is_empty()
}

test "a pot may have dated notes, even if its name begins as a log's does" {
  name = each("Rain lily (needs 10 mm)", "Rain-lily", "History of the terrace", "Lemon (rain)")
  expect read_today("## {name}\n- 2027-01-05 flowered\n").problems.is_empty()
}

test "a history below the pots inside another is that one's, if it has jobs that come back" {
  notes = read_today("""
    # Terrace
    - [ ] Sweep weekly
    ## Lemon
    - [ ] Feed weekly
    ## History
    - 2027-01-05 Sweep
    """)
  expect notes.pots[0].history.size == 1 and notes.problems.is_empty()
}

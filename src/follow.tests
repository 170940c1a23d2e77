// Tries jobs that follow a sowing or rain, on whole files. sowing.tests draws sowings at random.
import ./helpers { dates_in, day, line_of, rain_log, rolled, run, tick }

test "a job waits for a sowing, falls due after it, and then waits for the next" {
  var text = rolled("# Methi\n- [ ] Thin 10 days after sowing\n- [ ] Sow methi\n")
  expect line_of(text, "Thin") == "- [ ] Thin, 10 days after sowing, waiting"
  text = rolled(tick(text, "Sow"), "2027-01-08")
  expect line_of(text, "Thin") == "- [ ] Thin, 10 days after sowing, due 2027-01-18"
  text = rolled(tick(text, "Thin"), each("2027-01-08", "2027-01-18", "2028-01-01"))
  expect line_of(text, "Thin")
    == "- [ ] Thin, 10 days after sowing, waiting (last counted 2027-01-08)"
  text = rolled(text + "- [x] Sow palak\n", "2028-01-01")
  expect line_of(text, "Thin") == "- [ ] Thin, 10 days after sowing, due 2028-01-11"
}

test "another pot's sowing doesn't count, and she's told that there's none" {
  result = run("# A\n- [x] Sow\n# B\n- [ ] Thin 9 days after sowing\n")
  expect line_of(result.text, "Thin").ends_with("waiting")
  expect result.problems.map(problem => problem.reason)
    == ["no other job in this pot, or in its history, begins with 'sowing'"]
}

test "a job that follows rain isn't put off by more of it, unless it's watering" {
  var text = rolled("# A\n- [ ] Spray 3 days after rain\n- [ ] Water 3 days after rain\n# Rain\n")
  text = rolled(text + "- 2027-01-08\n- 2027-01-09\n", "2027-01-09")
  text = rolled(text + "- 2027-01-10\n", "2027-01-10")
  expect line_of(text, "Spray").ends_with("due 2027-01-11")
  expect line_of(text, "Water").ends_with("due 2027-01-13 (2027-01-11 + 2 days for rain)")
  expect line_of(rolled(tick(text, "Spray"), "2027-01-11"), "Spray")
    .ends_with("waiting (last counted 2027-01-10)")
}

test "each of several sowings gets its harvest, but an absence leaves no backlog" {
  var text = rolled("# A\n- [x] Sow every 2 weeks\n- [ ] Harvest 30 days after sowing\n")
  for sown in ["2027-01-21", "2027-02-04"] { text = rolled(tick(text, "Sow"), sown) }
  expect line_of(text, "Harvest").ends_with("due 2027-02-06")
  expect line_of(rolled(tick(text, "Harvest"), "2027-02-06"), "Harvest").ends_with("due 2027-02-20")
  expect line_of(rolled(tick(text, "Harvest"), "2027-06-01"), "Harvest")
    .ends_with("waiting (last counted 2027-02-04)")
}

// The harvests are due on 31 January and 14 February.
const two_sowings = """
  # A
  - [ ] Harvest, 30 days after sowing, due 2027-01-31
  ## History
  - 2027-01-01 Sow
  - 2027-01-15 Sow
  """

test "putting one harvest off doesn't drop the next" {
  moved = calendar.show(day("2027-01-31") + each(1..14))
  text = rolled(tick(two_sowings.replace("2027-01-31", moved), "Harvest"), moved)
  expect line_of(text, "Harvest").ends_with("due 2027-02-14")
}

test "a second harvest that she brings forward isn't asked for again" {
  first = rolled(tick(two_sowings, "Harvest"), each("2027-01-28", "2027-01-31", "2027-02-03"))
  moved = calendar.show(day("2027-02-14") - each(1..7))
  second = rolled(tick(first.replace("2027-02-14", moved), "Harvest"), moved)
  expect line_of(second, "Harvest").ends_with("waiting (last counted 2027-01-15)")
}

test "another job's ticks under the same name don't use up a sowing's turn" {
  text = rolled(
    """
      # A
      - [x] Feed, 30 days after sowing, due 2027-02-08
      - [ ] Feed, 10 days after sowing, waiting (last counted 2027-01-15)
      ## History
      - 2027-01-01 Sow
      - 2027-01-11 Feed
      - 2027-01-15 Sow
      - 2027-01-25 Feed
      """,
    "2027-02-08",
  )
  expect line_of(text, "Feed, 30").ends_with("due 2027-02-14")
}

type WithinFortnight = Int where 0 <= it <= 13
type WithinMonth = Int where 0 <= it <= 30

test "whenever another job was done, the second sowing keeps its harvest" (
  delay: WithinFortnight,
  others_days: List<WithinMonth>,
) {
  name = each("Harvest", "Feed")
  schedule = each("weekly", "every Mon", "10 days after sowing", "1 day after rain")
  moved = calendar.show(day("2027-01-31") + delay)
  var text = tick(two_sowings.replace("2027-01-31", moved), "Harvest")
  for ahead in others_days {
    text += "\n- {calendar.show(day("2027-01-01") + ahead)} {name}"
  }

  expect line_of(rolled("{text}\n- [ ] {name} {schedule}", moved), "Harvest, 30")
    .ends_with("due 2027-02-14")
}

test "a sowing that's ticked late gets its harvest, and then the later one does" {
  text = rolled("""
    ## Methi
    - [x] Sow methi, done 2026-12-20
    - [ ] Harvest, 25 days after sowing, due 2027-01-30
    - [ ] Thin, 10 days after sowing, due 2027-01-15
    - [ ] Feed, 20 days after sowing, due 2027-01-28
    ### History
    - 2026-12-30 Thin
    - 2027-01-05 Sow methi
    """)
  expect dates_in(text) == ["2027-01-14", "2027-01-15", "2027-01-28"]
  expect dates_in(rolled(tick(text, "Harvest"), "2027-01-14"))[0] == "2027-01-30"
}

test "a harvest that's ticked with a late sowing is that one's, if it's ahead of that one's day" {
  text = tick(two_sowings, "Harvest") + "\n- [x] Sow, done 2026-12-20"
  expect dates_in(rolled(text, "2027-01-18")) == ["2027-01-31"]
  expect dates_in(rolled(text, "2027-01-19")) == ["2027-02-14"]
}

test "a postponed job takes a late sowing's turn, and is postponed afresh" {
  job = "- [ ] Water, 2 days after sowing, due 2027-01-08 (2027-01-07 + 1 day for rain)"
  text = "{rain_log}# A\n{job}\n- [x] Sow, done 2027-01-03\n## History\n- 2027-01-05 Sow"
  expect dates_in(rolled(text)) == ["2027-01-08 (2027-01-05 + 3 days for rain)"]
}

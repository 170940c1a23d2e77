import ./helpers { dates_in, day, line_of, rain_log, reported_lines, rolled, run, tick }

test "ticked jobs move to the history with their remarks, and recurring ones come back" {
  expect rolled("""
    ## Tulsi
    From Lalbagh.
    - [x] Water every 2 days -- drooping
    - [x] Weed, every Mon and Thu, due 2027-01-07
    - [x] Repot, done 2027-01-05
      roots were tight
    - [ ] Buy   neem oil

    ## Methi
    - [ ] Feed weekly -- half strength
    """)
    == """
      ## Tulsi
      From Lalbagh.
      - [ ] Water, every 2 days, due 2027-01-09
      - [ ] Weed, every Mon and Thu, due 2027-01-11
      - [ ] Buy   neem oil

      ### History
      - 2027-01-05 Repot
        roots were tight
      - 2027-01-07 Water -- drooping
      - 2027-01-07 Weed

      ## Methi
      - [ ] Feed, weekly, due 2027-01-07 -- half strength
      """
}

test "a late entry for an earlier day doesn't undo a later completion" {
  expect rolled("# A\n- [x] Feed weekly done 2027-01-02\n## History\n- 2027-01-05 feed\n")
    == "# A\n- [ ] Feed, weekly, due 2027-01-12\n## History\n- 2027-01-05 feed\n- 2027-01-02 Feed\n"
}

test "after years away, each job is still there once" {
  text = "# A\n- [ ] Water daily (due 2027-01-08)\n- [ ] Weed every Mon, due 2027-01-11\n"
  expect rolled(text, "2031-05-01") == text
}

test "copies of a job become one open checkbox, and no tick or remark is lost" {
  expect rolled("""
    # A
    - [x] Water every 2 days, done 2027-01-04 -- dry
    - [ ] water, every other day, due 2027-01-06 -- use the rose
      the small can
    - [x] Water every 2 days, done 2027-01-06
    - [ ] Weed every Mon, due 2027-01-18 -- edges
    - [ ] Weed every Mon, due 2027-01-11 -- middle
    - [ ] Weed every Fri
    """)
    == """
      # A
      - [ ] Water, every 2 days, due 2027-01-08 -- use the rose
        the small can
      - [ ] Weed, every Mon, due 2027-01-11 -- edges; middle
      - [ ] Weed, every Fri, due 2027-01-08

      ## History
      - 2027-01-04 Water -- dry
      - 2027-01-06 Water
      """
}

test "of two ticked copies, the later tick says which day was done early" {
  (older, newer) = ("due 2027-01-04, done 2027-01-04", "due 2027-01-11")
  (first, second) = each((older, newer), (newer, older))
  text = rolled("# A\n- [x] Weed every Mon, {first}\n- [x] Weed every Mon, {second}\n")
  expect line_of(text, "Weed") == "- [ ] Weed, every Mon, due 2027-01-18"
}

test "merged copies keep their remark lines in her order" {
  job = "- [ ] Feed, weekly, due 2027-01-09\n"
  expect rolled("# A\n{job}  first\n{job}  second\n") == "# A\n{job}  first\n  second\n"
}

test "stopped and unreadable jobs stay as they are" {
  text = "# A\n- [-] Water daily\n- [x] Feed every 2 wekes\n  my remark\n"
  expect rolled(text) == text
}

test "Windows line endings and a byte-order mark are kept" {
  expect rolled("\u{feff}# A\r\n- [x] Sow\r\n  thinly")
    == "\u{feff}# A\r\n\r\n## History\r\n- 2027-01-07 Sow\r\n  thinly"
}

expect rolled("") == ""
expect roll_forward("# A\n- [x] Water daily", day("9999-12-31")) fails calendar.PastCalendar {}

test "a job waits for a sowing, falls due after it, and then waits for the next" {
  var text = rolled("# Methi\n- [ ] Thin 10 days after sowing\n- [ ] Sow methi\n")
  expect line_of(text, "Thin") == "- [ ] Thin, 10 days after sowing, waiting"
  text = rolled(tick(text, "Sow"), "2027-01-08")
  expect line_of(text, "Thin") == "- [ ] Thin, 10 days after sowing, due 2027-01-18"
  text = rolled(tick(text, "Thin"), each("2027-01-08", "2027-01-18", "2028-01-01"))
  expect line_of(text, "Thin")
    == "- [ ] Thin, 10 days after sowing, waiting (last counted 2027-01-08)"
  text = rolled(text + "- [x] Sow palak\n", "2028-01-01")
  expect line_of(text, "Thin") == "- [ ] Thin, 10 days after sowing, due 2028-01-11"
}

test "each of several sowings gets its harvest, but an absence leaves no backlog" {
  var text = rolled("# A\n- [x] Sow every 2 weeks\n- [ ] Harvest 30 days after sowing\n")
  for sown in ["2027-01-21", "2027-02-04"] { text = rolled(tick(text, "Sow"), sown) }
  expect line_of(text, "Harvest").ends_with("due 2027-02-06")
  expect line_of(rolled(tick(text, "Harvest"), "2027-02-06"), "Harvest").ends_with("due 2027-02-20")
  expect line_of(rolled(tick(text, "Harvest"), "2027-06-01"), "Harvest")
    .ends_with("waiting (last counted 2027-02-04)")
}

// The harvests are due on 31 January and 14 February.
const two_sowings = """
  # A
  - [ ] Harvest, 30 days after sowing, due 2027-01-31
  ## History
  - 2027-01-01 Sow
  - 2027-01-15 Sow
  """

test "putting one harvest off doesn't drop the next" {
  moved = calendar.show(day("2027-01-31") + each(1..14))
  text = rolled(tick(two_sowings.replace("2027-01-31", moved), "Harvest"), moved)
  expect line_of(text, "Harvest").ends_with("due 2027-02-14")
}

test "a second harvest that she brings forward isn't asked for again" {
  first = rolled(tick(two_sowings, "Harvest"), each("2027-01-28", "2027-01-31", "2027-02-03"))
  moved = calendar.show(day("2027-02-14") - each(1..7))
  second = rolled(tick(first.replace("2027-02-14", moved), "Harvest"), moved)
  expect line_of(second, "Harvest").ends_with("waiting (last counted 2027-01-15)")
}

test "a job that follows rain isn't put off by more of it, unless it's watering" {
  var text = rolled("# A\n- [ ] Spray 3 days after rain\n- [ ] Water 3 days after rain\n# Rain\n")
  text = rolled(text + "- 2027-01-08\n- 2027-01-09\n", "2027-01-09")
  text = rolled(text + "- 2027-01-10\n", "2027-01-10")
  expect line_of(text, "Spray").ends_with("due 2027-01-11")
  expect line_of(text, "Water").ends_with("due 2027-01-13 (2027-01-11 + 2 days for rain)")
  expect line_of(rolled(tick(text, "Spray"), "2027-01-11"), "Spray")
    .ends_with("waiting (last counted 2027-01-10)")
}

test "another pot's sowing doesn't count, and she's told that there's none" {
  result = run("# A\n- [x] Sow\n# B\n- [ ] Thin 9 days after sowing\n")
  expect line_of(result.text, "Thin").ends_with("waiting")
  expect result.problems.map(problem => problem.reason)
    == ["no other job in this pot, or in its history, begins with 'sowing'"]
}

test "a heading that's typed loosely still begins a pot" {
  heading = each("##Fern (covered)", "  ## Fern (covered)", " # Fern (covered)")
  job = "- [ ] Water, daily, due 2027-01-07\n"
  expect rolled("# Tulsi\n{job}\n{heading}\n{job}") == "# Tulsi\n{job}\n{heading}\n{job}"
}

test "a remark doesn't become a heading on its way to the history" {
  expect rolled("# A\n  - [x] Sow\n   # of seeds: 20\n")
    == "# A\n\n## History\n- 2027-01-07 Sow\n   # of seeds: 20\n"
}

test "a tick from a phone's keyboard counts" {
  expect line_of(rolled("# A\n- [✔\u{fe0f}] Water daily\n"), "Water").ends_with("due 2027-01-08")
}

test "an indented block goes to the history whole, and inline code hides no job" {
  block = "  ```\n  - [x] 5 ml neem\n  ```\n"
  expect rolled("# A\n- [x] Spray\n{block}") == "# A\n\n## History\n- 2027-01-07 Spray\n{block}"
  text = rolled("# A\n```NPK``` is good\n- [x] Water daily\n```Neem``` too\n")
  expect line_of(text, "Water").ends_with("due 2027-01-08")
}

test "a schedule in bold is still a schedule" {
  expect line_of(rolled("# A\n- [x] Water **every 3 days**\n"), "Water")
    == "- [ ] Water, **every 3 days**, due 2027-01-10"
}

test "another job's ticks under the same name don't use up a sowing's turn" {
  text = rolled(
    """
      # A
      - [x] Feed, 30 days after sowing, due 2027-02-08
      - [ ] Feed, 10 days after sowing, waiting (last counted 2027-01-15)
      ## History
      - 2027-01-01 Sow
      - 2027-01-11 Feed
      - 2027-01-15 Sow
      - 2027-01-25 Feed
      """,
    "2027-02-08",
  )
  expect line_of(text, "Feed, 30").ends_with("due 2027-02-14")
}

type WithinFortnight = Int where 0 <= it <= 13
type WithinMonth = Int where 0 <= it <= 30

test "whenever another job was done, the second sowing keeps its harvest" (
  delay: WithinFortnight,
  others_days: List<WithinMonth>,
) {
  name = each("Harvest", "Feed")
  schedule = each("weekly", "every Mon", "10 days after sowing", "1 day after rain")
  moved = calendar.show(day("2027-01-31") + delay)
  var text = tick(two_sowings.replace("2027-01-31", moved), "Harvest")
  for ahead in others_days {
    text += "\n- {calendar.show(day("2027-01-01") + ahead)} {name}"
  }

  expect line_of(rolled("{text}\n- [ ] {name} {schedule}", moved), "Harvest, 30")
    .ends_with("due 2027-02-14")
}

// This can't use `run`. Its last History gets a first entry, which only the second run reports.
test "stray fences in two pots do not pair up after a run" {
  above = each("- [x] Sow\n  ```\nA note.", "  ```\n- [x] Sow\n  ## History")
  text = "# A\n{above}\n  ## B\n  - [ ] Water daily\n  ```\n## History\n"
  once = roll_forward(text, day("2027-01-07"))
  twice = roll_forward(once.text, day("2027-01-07"))
  expect twice.text == once.text and twice.report.has("  B: Water")
}

test "a block that mixes tabs and spaces is still a block in the history" {
  block = "\t```\n    - [x] Sow\n\t```\n"
  expect rolled("# A\n - [x] Thin\n{block}") == "# A\n\n## History\n- 2027-01-07 Thin\n{block}"
}

test "ticking one plant's job leaves the next plant's, and reports it" {
  chilli = "- Chilli\n  - [ ] Feed every 14 days\n"
  text = rolled("## Trough\n- Tomato\n  - [x] Feed every 14 days\n{chilli}")
  expect text
    == "## Trough\n- Tomato\n  - [ ] Feed, every 14 days, due 2027-01-21\n{chilli}"
      + "\n### History\n- 2027-01-07 Feed\n"
  expect reported_lines(run(text)) == [5]
}

const feed = "- [ ] Feed, every 14 days, due 2027-01-21\n"

test "a checkbox is left if rolling it would put two plants' jobs together" {
  water = "- [ ] Water, daily, due 2027-01-08\n"
  (lines, reported) = each(
    ("- [ ] Tomato\n  {feed}- [x] Chilli\n  {feed}", [4, 5]),
    ("- [x] Tomato\n  {feed}{feed}", [2, 4]),
    ("- [x] Inspect weekly\n  - Tomato\n    {feed}  - Chilli\n    {feed}", [2, 6]),
    ("{water}  {feed}{water}  {feed}", [4, 5]),
    ("{water}  {feed}  - Chilli\n    {feed}{water}  a remark that would move up\n", [2, 5]),
  )
  expect rolled("# Trough\n{lines}") == "# Trough\n{lines}"
  expect reported_lines(run("# Trough\n{lines}")) == reported
}

test "a checkbox that's only safe to roll after the others doesn't wait for a second run" {
  text = rolled("""
    # Trough
    - [x] Weed daily
        - [x] Feed weekly
    - [ ] Weed daily
      - [x] Feed weekly
      - Tomato
    - [ ] Weed daily
      A note.
    """)
  expect text.count("] Weed") == 1 and text.count("] Feed") == 2
}

test "a sowing that's ticked late gets its harvest, and then the later one does" {
  text = rolled("""
    ## Methi
    - [x] Sow methi, done 2026-12-20
    - [ ] Harvest, 25 days after sowing, due 2027-01-30
    - [ ] Thin, 10 days after sowing, due 2027-01-15
    - [ ] Feed, 20 days after sowing, due 2027-01-28
    ### History
    - 2026-12-30 Thin
    - 2027-01-05 Sow methi
    """)
  expect dates_in(text) == ["2027-01-14", "2027-01-15", "2027-01-28"]
  expect dates_in(rolled(tick(text, "Harvest"), "2027-01-14"))[0] == "2027-01-30"
}

test "a harvest that's ticked with a late sowing is that one's, if it's ahead of that one's day" {
  text = tick(two_sowings, "Harvest") + "\n- [x] Sow, done 2026-12-20"
  expect dates_in(rolled(text, "2027-01-18")) == ["2027-01-31"]
  expect dates_in(rolled(text, "2027-01-19")) == ["2027-02-14"]
}

test "a postponed job takes a late sowing's turn, and is postponed afresh" {
  job = "- [ ] Water, 2 days after sowing, due 2027-01-08 (2027-01-07 + 1 day for rain)"
  text = "{rain_log}# A\n{job}\n- [x] Sow, done 2027-01-03\n## History\n- 2027-01-05 Sow"
  expect dates_in(rolled(text)) == ["2027-01-08 (2027-01-05 + 3 days for rain)"]
}

test "a history may be divided by year or month" {
  history = """
    ### History
    #### 2026
    - 2026-12-20 Sow methi
    #### January 2027
    - 2027-01-02 Feed
    """
  jobs =
    "- [ ] Sow methi every 40 days\n- [ ] Harvest 25 days after sowing\n- [ ] Feed every 10 days"
  text = rolled("## Methi\n{jobs}\n{history}")
  expect dates_in(text) == ["2027-01-29", "2027-01-14", "2027-01-12"]
  expect rolled(tick(text, "Feed")).ends_with("{history}\n- 2027-01-07 Feed")
}

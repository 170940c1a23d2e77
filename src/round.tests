// Tries `--done` on whole files.
import ./garden { UnknownJob }
import ./helpers { day, reported_lines, run, run_done, thursday }

test "the whole name is ticked in every pot, whatever its case and whether it's due or not" {
  rolled = run_done(
    """
      ## Lemon
      - [ ] Spray neem, every 14 days, due 2027-01-05 -- scale on two leaves
      - [ ] Water, every 3 days, due 2027-01-07
      ## Tulsi (covered)
      - [ ] spray Neem, every 7 days, due 2027-01-11
      ## Chilli
      - [ ] Spray neem oil, every 7 days, due 2027-01-07
      - [ ] Spray neem
      """,
    "Spray neem",
  )
  expect rolled.problems.is_empty()
  expect rolled.report == [
    "Lemon: Spray neem: done Thu 2027-01-07",
    "Lemon: Spray neem: due Thu 2027-01-21",
    "Tulsi (covered): spray Neem: done Thu 2027-01-07",
    "Tulsi (covered): spray Neem: due Thu 2027-01-14",
    "Chilli: Spray neem: done Thu 2027-01-07",
    "",
    "To do on Thu 2027-01-07:",
    "  Lemon: Water",
    "  Chilli: Spray neem oil",
  ]

  expect rolled.text.contains("### History\n- 2027-01-07 Spray neem -- scale on two leaves\n")
  expect run(rolled.text, "2027-01-14").report == [
    "To do on Thu 2027-01-14:",
    "  Lemon: Water (7 days late)",
    "  Tulsi (covered): spray Neem",
    "  Chilli: Spray neem oil (7 days late)",
  ]
}

test "both rolls' changes come before one to-do list, and rain doesn't hold a tick up" {
  rolled = run_done(
    """
      ## Rain
      - 2027-01-06 12 mm
      ## Tulsi
      - [ ] Water every 3 days
      ## Fern (covered)
      - [x] Water every 2 days, done 2027-01-04 -- drooping
      - [ ] Feed, every 30 days, due 2027-01-06
      ## Lemon
      - [ ] Water, every Mon and Thu, needs 20 mm, due 2027-01-07
      """,
    "water",
  )
  expect rolled.problems.is_empty()
  expect rolled.report == [
    "Tulsi: Water: postponed to Sat 2027-01-09 for rain",
    "Fern (covered): Water: done Mon 2027-01-04",
    "Fern (covered): Water: due Wed 2027-01-06",
    "Tulsi: Water: done Thu 2027-01-07",
    "Tulsi: Water: due Sun 2027-01-10",
    "Fern (covered): Water: done Thu 2027-01-07",
    "Fern (covered): Water: due Sat 2027-01-09",
    "Lemon: Water: done Thu 2027-01-07",
    "Lemon: Water: due Mon 2027-01-11",
    "",
    "To do on Thu 2027-01-07:",
    "  Fern (covered): Feed (1 day late)",
  ]
}

test "a job that's reported, paused or waiting is passed over" {
  rolled = run_done(
    """
      ## Rose
      - [ ] Feed every few days
      ## Lily (pause Nov-Jan)
      - [ ] Feed every 14 days
      ## Methi
      - [ ] Sow methi
      - [ ] Feed, 10 days after sowing, waiting
      ## Lemon
      - [ ] Feed, every 30 days, pause Jun-Sep, due 2027-01-20
      """,
    "Feed",
  )
  expect reported_lines(rolled) == [2]
  expect rolled.report == [
    "Lily (pause Nov-Jan): Feed: postponed to Mon 2027-02-01 for pause",
    "Lemon: Feed: done Thu 2027-01-07",
    "Lemon: Feed: due Sat 2027-02-06",
    "",
    "Nothing to do on Thu 2027-01-07.",
  ]
}

test "only a pause that covers today, or a wait that outlasts the first roll, holds a tick up" {
  (text, ticks) = each(
    ("# A (pause Jan)\n- [ ] Feed", 1),
    ("# A\n- [ ] Feed, pause Jan", 0),
    ("# A\n- [ ] Feed weekly, pause 7 Jan, due 2027-01-09", 0),
    ("# A\n- [ ] Feed weekly, pause 8 Jan-Feb, due 2027-01-09", 1),
    ("# A\n- [ ] Feed every Mon, pause Dec-6 Jan, due 2027-01-04", 1),
    ("# A\n- [x] Sow\n- [ ] Feed 9 days after sowing, waiting", 1),
    ("# A\n- [ ] Feed 1 day after rain", 0),
  )
  expect run_done(text, "Feed").text.count("- 2027-01-07 Feed") == ticks
}

test "a tick dates the jobs that follow it" {
  text =
    "## Trough\n- [ ] Sow methi, due 2027-01-07\n- [ ] Harvest, 25 days after sowing, waiting\n"
  expect run_done(text, "Sow methi").report == [
    "Trough: Sow methi: done Thu 2027-01-07",
    "Trough: Harvest: due Mon 2027-02-01",
    "",
    "Nothing to do on Thu 2027-01-07.",
  ]
}

test "a tick is for today, whatever date its remarks have" {
  expect run_done(
    "# A\r\n- [ ] **Feed** -- half, done yesterday\r\n  the rest today",
    " FEED ",
  ).text
    == "# A\r\n\r\n## History\r\n- 2027-01-07 **Feed** -- half, done yesterday\r\n  the rest today"
}

test "the name has to be a job's, though she may have ticked that by hand" {
  text = """
    # Trough
    - [x] Sow methi
    - [-] Stake
    - [ ] Feed every 2 wekes
    ## History
    - 2027-01-02 Repot
    """
  name = each("Sow", "methi", "Sow methi seeds", "Stake", "Feed", "Repot", "Trough", "", "*")
  expect garden.roll_forward(text, day(thursday), name) fails UnknownJob { .. }
  expect run_done(text, "Sow methi") == run(text)
}

test "a job that's done today goes to the history once, however it was ticked" {
  schedule = each("every 3 days", "every Mon and Fri", "9 days after sowing", "2 days after rain")
  text = """
    # Rain
    - 2027-01-04
    - 2027-01-07
    # A
    - [ ] Feed {schedule}, due 2027-01-06
    ## History
    - 2026-12-28 Sow
    - 2027-01-05 Sow
    """
  by_hand = text.replace("[ ]", "[x]")
  expect run_done(each(text, by_hand), "Feed") == run(by_hand)
}

test "today's history doesn't hold up a one-off, or a job that can't have just come back" {
  job = each(
    "Feed, due 2027-01-09",
    "Feed every 3 days, due 2027-01-09",
    "Feed every Thu, due 2027-01-07",
    "Feed 1 day after rain, due 2027-01-05",
  )
  expect run_done("# A\n- [x] Feed weekly\n- [ ] {job}", "Feed").text.count("- 2027-01-07 Feed")
    == 2
}

test "a job is ticked again on the next day, and another pot's tick doesn't count" {
  text = "# A\n- [x] Feed every Mon\n# B\n- [ ] Feed every Mon\n"
  once = run_done(text, "Feed").text
  expect once.count("- 2027-01-07 Feed") == 2
  expect run_done(once, "Feed", "2027-01-08").text.count("- 2027-01-08 Feed") == 2
}

test "a tick that would let two plants' jobs merge is reported, and its checkbox stays open" {
  text = """
    # Tulsi
    - [x] Sow
    # Trough
    - [ ] Stake, due 2027-01-07
      - [ ] Feed, weekly, due 2027-01-09
    - [ ] Stake, due 2027-01-06
      - [ ] Feed, weekly, due 2027-01-10

    """
  rolled = run_done(text, "Stake")
  expect rolled.text.cut_text("# Trough\n").1 == """
      - [ ] Feed, weekly, due 2027-01-09
    - [ ] Stake, due 2027-01-06
      - [ ] Feed, weekly, due 2027-01-10

    ## History
    - 2027-01-07 Stake

    """
  expect rolled.report.last() == "  Trough: Stake (1 day late)"
  expect reported_lines(rolled) == [7, 8]
  expect rolled.old_problems.map(it => it.line + 1) == [6, 7]
  expect rolled.problems[0].reason.starts_with("this wasn't ticked")
}

test "a plant's copy that's reported and left isn't ticked" {
  rolled =
    run_done("# Trough\n- Tomato\n  - [ ] Feed weekly\n- Chilli\n  - [ ] Feed weekly\n", "Feed")
  expect rolled.text
    == "# Trough\n- Tomato\n  - [ ] Feed, weekly, due 2027-01-14\n- Chilli\n  - [ ] Feed weekly\n"
      + "\n## History\n- 2027-01-07 Feed\n"
}

test "a tick can free a copy that was left, which is then merged in the same run" {
  plants = "  - Tomato\n    - [x] Chilli\n      - [ ] Feed weekly\n    - [x] Feed weekly\n"
  text = run_done("# Trough\n- [ ] Weed daily\n{plants}- [ ] Weed daily\n  A note.\n", "Weed").text
  expect (text.count("] Weed"), text.count("- 2027-01-07 Weed"), text.count("] Feed")) == (1, 1, 2)
}

test "watering on its own weekday skips none, though rain had postponed it" {
  text = """
    ## Rain
    - 2027-01-09 2 mm
    ## Tulsi
    - [ ] Water, every Sun, due 2027-01-10
    ## Lemon
    - [ ] Water, every Wed and Sun, due 2027-01-10
    """
  rolled = run_done(text, "Water", "2027-01-10")
  expect rolled.problems.is_empty()
  expect rolled.report == [
    "Tulsi: Water: postponed to Sun 2027-01-17 for rain",
    "Lemon: Water: postponed to Wed 2027-01-13 for rain",
    "Tulsi: Water: done Sun 2027-01-10",
    "Tulsi: Water: due Sun 2027-01-17",
    "Lemon: Water: done Sun 2027-01-10",
    "Lemon: Water: due Wed 2027-01-13",
    "",
    "Nothing to do on Sun 2027-01-10.",
  ]
}

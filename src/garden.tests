// Tries what a run does to the lines of the notes: ticks, then copies, then remarks and blocks.
import ./helpers { day, line_of, rolled }

test "ticked jobs move to the history with their remarks, and recurring ones come back" {
  expect rolled("""
    ## Tulsi
    From Lalbagh.
    - [x] Water every 2 days -- drooping
    - [x] Weed, every Mon and Thu, due 2027-01-07
    - [x] Repot, done 2027-01-05
      roots were tight
    - [ ] Buy   neem oil

    ## Methi
    - [ ] Feed weekly -- half strength
    """)
    == """
      ## Tulsi
      From Lalbagh.
      - [ ] Water, every 2 days, due 2027-01-09
      - [ ] Weed, every Mon and Thu, due 2027-01-11
      - [ ] Buy   neem oil

      ### History
      - 2027-01-05 Repot
        roots were tight
      - 2027-01-07 Water -- drooping
      - 2027-01-07 Weed

      ## Methi
      - [ ] Feed, weekly, due 2027-01-07 -- half strength
      """
}

test "a late entry for an earlier day doesn't undo a later completion" {
  expect rolled("# A\n- [x] Feed weekly done 2027-01-02\n## History\n- 2027-01-05 feed\n")
    == "# A\n- [ ] Feed, weekly, due 2027-01-12\n## History\n- 2027-01-05 feed\n- 2027-01-02 Feed\n"
}

test "after years away, each job is still there once" {
  text = "# A\n- [ ] Water daily (due 2027-01-08)\n- [ ] Weed every Mon, due 2027-01-11\n"
  expect rolled(text, "2031-05-01") == text
}

test "stopped and unreadable jobs stay as they are" {
  text = "# A\n- [-] Water daily\n- [x] Feed every 2 wekes\n  my remark\n"
  expect rolled(text) == text
}

test "Windows line endings and a byte-order mark are kept" {
  expect rolled("\u{feff}# A\r\n- [x] Sow\r\n  thinly")
    == "\u{feff}# A\r\n\r\n## History\r\n- 2027-01-07 Sow\r\n  thinly"
}

expect rolled("") == ""
expect roll_forward("# A\n- [x] Water daily", day("9999-12-31")) fails calendar.PastCalendar {}

test "copies of a job become one open checkbox, and no tick or remark is lost" {
  expect rolled("""
    # A
    - [x] Water every 2 days, done 2027-01-04 -- dry
    - [ ] water, every other day, due 2027-01-06 -- use the rose
      the small can
    - [x] Water every 2 days, done 2027-01-06
    - [ ] Weed every Mon, due 2027-01-18 -- edges
    - [ ] Weed every Mon, due 2027-01-11 -- middle
    - [ ] Weed every Fri
    """)
    == """
      # A
      - [ ] Water, every 2 days, due 2027-01-08 -- use the rose
        the small can
      - [ ] Weed, every Mon, due 2027-01-11 -- edges; middle
      - [ ] Weed, every Fri, due 2027-01-08

      ## History
      - 2027-01-04 Water -- dry
      - 2027-01-06 Water
      """
}

test "of two ticked copies, the later tick says which day was done early" {
  (older, newer) = ("due 2027-01-04, done 2027-01-04", "due 2027-01-11")
  (first, second) = each((older, newer), (newer, older))
  text = rolled("# A\n- [x] Weed every Mon, {first}\n- [x] Weed every Mon, {second}\n")
  expect line_of(text, "Weed") == "- [ ] Weed, every Mon, due 2027-01-18"
}

test "merged copies keep their remark lines in her order" {
  job = "- [ ] Feed, weekly, due 2027-01-09\n"
  expect rolled("# A\n{job}  first\n{job}  second\n") == "# A\n{job}  first\n  second\n"
}

test "a remark doesn't become a heading on its way to the history" {
  expect rolled("# A\n  - [x] Sow\n   # of seeds: 20\n")
    == "# A\n\n## History\n- 2027-01-07 Sow\n   # of seeds: 20\n"
}

test "an indented block goes to the history whole, and inline code hides no job" {
  block = "  ```\n  - [x] 5 ml neem\n  ```\n"
  expect rolled("# A\n- [x] Spray\n{block}") == "# A\n\n## History\n- 2027-01-07 Spray\n{block}"
  text = rolled("# A\n```NPK``` is good\n- [x] Water daily\n```Neem``` too\n")
  expect line_of(text, "Water").ends_with("due 2027-01-08")
}

// This can't use `run`. Its last History gets a first entry, which only the second run reports.
test "stray fences in two pots do not pair up after a run" {
  above = each("- [x] Sow\n  ```\nA note.", "  ```\n- [x] Sow\n  ## History")
  text = "# A\n{above}\n  ## B\n  - [ ] Water daily\n  ```\n## History\n"
  once = roll_forward(text, day("2027-01-07"))
  twice = roll_forward(once.text, day("2027-01-07"))
  expect twice.text == once.text and twice.report.has("  B: Water")
}

test "a block that mixes tabs and spaces is still a block in the history" {
  block = "\t```\n    - [x] Sow\n\t```\n"
  expect rolled("# A\n - [x] Thin\n{block}") == "# A\n\n## History\n- 2027-01-07 Thin\n{block}"
}

// Tries which pots are covered, on whole files. The tables say what she meant, so nothing here
// takes the program's word for that.
import ./helpers { dates_in, day, rain_log, reported_lines, rolled, run, thursday }
import ./notes { Notes }
import ./rain { Name, Schedule, check_rain }
import ./reader

fn read_today(text: Str) -> Notes { reader.read(text, day(thursday)) }

// Whether rain postpones the last pot's watering, and whether anything is reported.
fn after_rain(headings: Str) -> (Bool, Bool) {
  text = "# Rain\n- 2027-01-07 12 mm\n{headings}\n- [ ] Water daily\n"
  result = run(text)
  (result.text.contains("for rain"), not result.problems.is_empty())
}

// A pot that doesn't say is like the one around it.
table Cover  | text: Str                                 | is_covered: Bool? {
  unsaid     | "Tulsi"                                   | none
  in_a_word  | "Recovered rose"                          | none
  unlisted   | "Mint (inside, undercover, sheltered)"    | none
  opposite   | "Mint (outdoors)"                         | none
  in_pieces  | "Cover crop, under the neem"              | none
  in_a_note  | "Methi\nCovered the seeds with cocopeat." | none
  heading    | "Fern (covered)"                          | true
  bracketed  | "Fern [COVERED]"                          | true
  after_not  | "Touch-me-not (covered)"                  | true
  with_pause | "Lily (pause Jun, covered)"               | true
  line       | "Fern\n- Covered: yes"                    | true
  moved_in   | "Fern (uncovered)\nCovered"               | true
  uncovered  | "Chilli, uncovered"                       | false
  negated    | "Mint (not covered)"                      | false
  not_ever   | "Mint (never covered)"                    | false
  contracted | "Mint (isn't covered)"                    | false
  as_false   | "Mint (covered: false)"                   | false
  moved_out  | "Mint (covered)\nCovered: no"             | false
}

table CoverWord | text: Str {
  covered       | "covered"
  indoors       | "indoors"
  indoor        | "indoor"
  under_cover   | "under cover"
}

// Its text, with another word in place of `covered`.
fn Cover.worded(self, word: CoverWord) -> Text {
  var text = @text.lower_ascii()
  for before in [" ", "\n", "(", "["] {
    text = text.replace("{before}covered", "{before}{word.text}")
  }

  if word is :covered { @text } else { text }
}

// What it says in that wording. A pot that isn't indoors may or may not be covered.
fn Cover.says(self, word: CoverWord) -> Bool? {
  if word is :covered | :under_cover { return @is_covered }
  match self {
    :negated | :not_ever | :contracted | :as_false => none
    :moved_out => true
    else => @is_covered
  }
}

test "for every name, schedule and cover, rain postpones just the watering in the open" {
  (cover, word) = (each(Cover.all), each(CoverWord.all))
  check_rain("# {cover.worded(word)}", cover.says(word) else false, Name.all, Schedule.all)
}

test "cover comes from the nearest heading that says, and never from a neighbour" (
  outer: Cover,
  middle: Cover,
  neighbour: Cover,
  own: Cover,
  words: [CoverWord; 4],
) {
  headings = "# {outer.worded(words[0])}\n## {middle.worded(words[1])}\n"
    + "### {neighbour.worded(words[2])}\n#### History\n### {own.worded(words[3])}"
  is_covered = own.says(words[3]) else middle.says(words[1]) else outer.says(words[0]) else false
  check_rain(headings, is_covered, [:plain, :feed], [:interval])
}

test "a pot is covered if its heading says so, or else the heading around it" {
  notes = read_today("""
    # Balcony (Covered)
    ## Fern
    ## Chilli, uncovered
    ## Mint (not covered)
    # Recovered rose
    """)
  expect notes.pots.map(pot => pot.is_covered) == [true, true, false, false, false]
}

test "a pot under a covered heading can say that it's in the open" {
  open = each(
    "## Touch-me-not (not covered)",
    "## Mint (no longer covered)",
    "## Mint (not yet covered)",
    "## Mint (covered: no)",
    "## Mint [un-covered]",
    "## Mint\nCovered: no",
    "## Mint\n- Uncovered",
  )
  expect not read_today("# Balcony (covered)\n{open}").pots[1].is_covered
}

test "rain doesn't postpone a pot that's indoors or under cover" {
  pots = """
    ## Fern (indoors)
    - [ ] Water every 3 days
    ## Orchid
    Under cover
    - [ ] Water every 3 days
    ## Indoor plants
    ### Pothos
    - [ ] Water every 3 days
    ## Aloe (not under cover)
    - [ ] Water every 3 days
    """
  expect dates_in(rolled(rain_log + pots))
    == ["2027-01-07", "2027-01-07", "2027-01-07", "2027-01-09 (2027-01-07 + 2 days for rain)"]
}

test "cover is read whatever is around the word" {
  covered = each(
    "# Touch-me-not (covered)",
    "# Fern [covered]",
    "# Fern **covered**",
    "# Fern—covered!",
    "# Fern (covered, no sun)",
    "# Fern\n  Covered",
    "# Fern\n**Covered:** yes",
  )
  expect read_today(covered).pots[0].is_covered
}

test "no sign hides a word for cover" {
  (before, after) = each(("<", ">"), ("==", "=="), ("«", "»"), ("...", ""), ("🏠", "☂️"))
  expect after_rain("# Fern{before}{each(CoverWord.all).text}{after}") == (false, false)
}

expect after_rain("# Fern (~~covered~~)") == (true, false)

test "a pot is covered, whatever else its heading says" {
  result = run(
    """
      ## Rain
      - 2027-01-08 12 mm
      ## Orchid (covered, never leave uncovered)
      - [ ] Water, every 3 days, due 2027-01-08
      ## Methi (sprouted: not yet, covered)
      - [ ] Water, every 3 days, due 2027-01-08
      ## Fern (covered☂️)
      - [ ] Water, every 3 days, due 2027-01-08
      """,
    "2027-01-08",
  )
  expect not result.text.contains("for rain")
  expect reported_lines(result) == [3]
}

table Phrase    | text: Str                       | is_covered: Bool? {
  covered       | "Covered"                       | true
  answered      | "covered: yes"                  | true
  indoors       | "kept indoors"                  | true
  under_cover   | "**under cover**"               | true
  warning       | "never leave uncovered"         | false
  moved         | "moved from the uncovered side" | false
  answered_no   | "covered: no"                   | false
  outside       | "indoors: no"                   | none
  negated       | "not covered"                   | false
  hyphenated    | "un-covered"                    | false
  no_longer     | "no longer under cover"         | false
  not_indoors   | "not indoors"                   | none
  ends_in_yet   | "sprouted: not yet"             | none
  ends_in_never | "flowers: never"                | none
  ends_in_not   | "like it or not"                | none
  begins_in_no  | "no sun"                        | none
  numbered      | "No. 3"                         | none
  pause         | "pause Jun"                     | none
  need          | "needs 5 mm"                    | none
}

table Divider | text: Str {
  comma       | ", "
  tight_comma | ","
  semicolon   | "; "
  brackets    | ") ("
  square      | "] ["
  dash        | " - "
  long_dash   | "—"
  bar         | " | "
}

test "a pot is covered if any part of its heading says so, and a contradiction is reported" (
  parts: [(Divider, Phrase); 4],
  is_porch_covered: Bool,
) {
  var title = "Fern (blue pot", phrases = List<Phrase>()
  for (divider, phrase) in parts {
    if phrases.has(phrase) { continue }

    // A pause has to end with a comma or a bracket.
    title += (if phrases.last() == :pause { ", " } else { divider.text }) + phrase.text
    phrases.push(phrase)
    said = phrases.filter_map(it => it.is_covered)
    is_covered = said.has(true) or (said.is_empty() and is_porch_covered)
    headings = "# Porch {if is_porch_covered { "(covered)" } else { "" }}\n## {title})"
    expect (title, after_rain(headings))
      == (title, (not is_covered, said.has(true) and said.has(false)))
  }
}

expect after_rain("# Fern (covered{each(", no", "; no (direct) sun", ": No. 3")})")
  == (false, false)

expect after_rain(each("# Fern (sprouted: not yet/covered)", "# Fern (covered: no/low sun)"))
  == (false, false)

expect after_rain("# Fern (never uncovered)") == (false, true)

expect after_rain("# Mint (covered: no, pause Jun)") == (true, false)
expect after_rain("# Fern (covered, no sun)") == (false, false)

test "a negation doesn't reach across a comma on a line either" {
  expect after_rain("# Fern\n{each("Sprouted: not yet, indoors", "Not, covered")}") == (true, true)
  expect after_rain("# Fern (covered)\n{each("Not, covered", "Covered, no")}") == (false, false)
}

test "a negation of indoors says nothing about cover, and isn't reported" {
  word = each("indoors", "Indoor")
  negation = each(
    "not {word}",
    "never {word}",
    "non-{word}",
    "not yet {word}",
    "no longer {word}",
    "isn't {word}",
    "{word}: no",
    "{word}: false",
  )
  is_porch_covered = each(true, false)
  (pot, is_covered) = each(
    ("Fern ({negation})", is_porch_covered),
    ("Fern\n{negation}", is_porch_covered),
    ("Fern\nClay pot, {negation}", is_porch_covered),
    ("Fern (covered, {negation})", true),
    ("Fern ({negation}, under cover)", true),
    ("Fern (uncovered, {negation})", false),
    ("Fern (covered: no, {negation})", false),
  )
  notes = read_today("# Porch {if is_porch_covered { "(covered)" } else { "" }}\n## {pot}\n")
  expect notes.pots[1].is_covered == is_covered and notes.problems.is_empty()
}

test "a line can say that its pot is covered, and a pause on a line of its own is reported" {
  notes = read_today("""
    # Fern
    - Covered: yes
    Pause: Jun-Sep
    # Methi
    Covered the seeds with cocopeat.
    Paused feeding for a while.
    """)
  expect notes.pots.map(pot => pot.is_covered) == [true, false]
  expect notes.problems.map(problem => problem.line) == [2]
}

test "a cover that doesn't count is reported" {
  expect read_today("# Fern\nCovered: yes (shade net)\n").problems.map(it => it.line) == [1]
}

test "rain never postpones a pot that she calls covered, unless she's told" {
  before = each("", "- ", "Clay pot, ", "Position: ", "Balcony (", "Balcony - ")
  after = each("", ".", ": true", ": yes (shade net)", ", north side", " - by the door")
  place = each(" ", "\n")
  word = each("Covered", "Indoors", "Indoor", "Under cover")
  result = run("# Rain\n- 2027-01-07\n# Fern{place}{before}{word}{after}\n- [ ] Water daily\n")
  counts = place == " " or (before is "" | "- " and after is "" | ".")
  expect result.text.contains("for rain") == not counts
  expect result.problems.is_empty() == counts
}

test "a need doesn't change a cover" {
  result = run("# Rain\n- 2027-01-07 5 mm\n# A (covered: no, needs 5 mm)\n- [ ] Water daily")
  expect result.text.ends_with("1 day for rain)")
}

test "a covered pot has had no rain, whatever its need" {
  result = run("""
    # Rain
    - 2027-01-06 12 mm
    # Fern (covered, not indoors)
    - [ ] Water every 3 days, needs 5 mm
    # Porch (covered, needs 20 mm)
    ## Palm (not indoors)
    - [ ] Water every 3 days
    ## Aloe (uncovered)
    - [ ] Water every 3 days
    """)
  expect result.problems.is_empty()
  expect result.report == [
    "Fern (covered, not indoors): Water: due Thu 2027-01-07",
    "Palm (not indoors): Water: due Thu 2027-01-07",
    "Aloe (uncovered): Water: due Thu 2027-01-07",
    "",
    "To do on Thu 2027-01-07:",
    "  Fern (covered, not indoors): Water",
    "  Palm (not indoors): Water",
    "  Aloe (uncovered): Water (had 12 of 20 mm)",
  ]
}

test "rain with a decimal comma postpones the one pot that's in the open" {
  text = """
    ## Rain
    - 2027-01-07 12 mm
    - 2027-01-08 0,5 mm
    ## Orchid (covered, never leave uncovered)
    - [ ] Water, every 3 days, due 2027-01-08
    ## Methi (sprouted: not yet, covered)
    - [ ] Water, every 3 days, due 2027-01-08
    ## Mint (covered: no, pause Jun)
    - [ ] Water, every 3 days, due 2027-01-08
    ## Fern (covered, no sun)
    - [ ] Water, every 3 days, due 2027-01-08
    """
  result = run(text, "2027-01-08")
  expect reported_lines(result) == [4]
  expect result.report == [
    "Mint (covered: no, pause Jun): Water: postponed to Mon 2027-01-11 for rain",
    "",
    "To do on Fri 2027-01-08:",
    "  Orchid (covered, never leave uncovered): Water",
    "  Methi (sprouted: not yet, covered): Water",
    "  Fern (covered, no sun): Water",
  ]
}

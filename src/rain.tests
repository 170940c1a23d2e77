// Tries the rain rule on whole files. The tables say which names are watering and which pots are
// covered, so nothing here takes the program's word for either.
import ./helpers { reported_lines, run }

table Name         | text: Str                     | is_watering: Bool {
  plain            | "Water"                       | true
  shouted          | "WATER the seedlings"         | true
  evening          | "Evening watering"            | true
  timed            | "Water after repotting"       | true
  feed             | "Feed"                        | false
  mention          | "Fertilise after watering"    | false
  unlisted_mention | "Loosen soil before watering" | false
  equipment        | "Check drip watering"         | false
  can              | "Clean watering can"          | false
  level            | "Top up water"                | false
  melon            | "Watermelon support"          | false
  compound         | "Water-soluble tonic"         | false
  tank             | "Water tank"                  | false
  both             | "Water and feed"              | false
  lily             | "Water lily: prune"           | false
}

// `postponed` is what rain on Wednesday the 6th makes of a watering that's due on the 7th.
table Schedule | text: Str               | postponed: Str {
  once         | ""                      | "2027-01-08 (2027-01-07 + 1 day for rain)"
  interval     | ", every 3 days"        | "2027-01-09 (2027-01-07 + 2 days for rain)"
  weekly       | ", every Mon and Thu"   | "2027-01-11 (2027-01-07 + 4 days for rain)"
  after_sowing | ", 4 days after sowing" | "2027-01-08 (2027-01-07 + 1 day for rain)"
  after_rain   | ", 4 days after rain"   | "2027-01-10 (2027-01-07 + 3 days for rain)"
}

// A pot that doesn't say is like the one around it.
table Cover  | text: Str                                 | is_covered: Bool? {
  unsaid     | "Tulsi"                                   | none
  in_a_word  | "Recovered rose"                          | none
  unlisted   | "Mint (inside, undercover, sheltered)"    | none
  opposite   | "Mint (outdoors)"                         | none
  in_pieces  | "Cover crop, under the neem"              | none
  in_a_note  | "Methi\nCovered the seeds with cocopeat." | none
  heading    | "Fern (covered)"                          | true
  bracketed  | "Fern [COVERED]"                          | true
  after_not  | "Touch-me-not (covered)"                  | true
  with_pause | "Lily (pause Jun, covered)"               | true
  line       | "Fern\n- Covered: yes"                    | true
  moved_in   | "Fern (uncovered)\nCovered"               | true
  uncovered  | "Chilli, uncovered"                       | false
  negated    | "Mint (not covered)"                      | false
  not_ever   | "Mint (never covered)"                    | false
  contracted | "Mint (isn't covered)"                    | false
  as_false   | "Mint (covered: false)"                   | false
  moved_out  | "Mint (covered)\nCovered: no"             | false
}

table CoverWord | text: Str {
  covered       | "covered"
  indoors       | "indoors"
  indoor        | "indoor"
  under_cover   | "under cover"
}

// Its text, with another word in place of `covered`.
fn Cover.worded(self, word: CoverWord) -> Text {
  var text = @text.lower_ascii()
  for before in [" ", "\n", "(", "["] {
    text = text.replace("{before}covered", "{before}{word.text}")
  }

  if word is :covered { @text } else { text }
}

// What it says in that wording. A pot that isn't indoors may or may not be covered.
fn Cover.says(self, word: CoverWord) -> Bool? {
  if word is :covered | :under_cover { return @is_covered }
  match self {
    :negated | :not_ever | :contracted | :as_false => none
    :moved_out => true
    else => @is_covered
  }
}

table Marker | text: Str        | is_watering: Bool? {
  unmarked   | ""               | none
  watering   | ", is watering"  | true
  other_work | ", not watering" | false
}

// Rolls the jobs below the given headings, and expects the exact notes that come out.
fn check_rain(
  headings: Str,
  is_covered: Bool,
  names: [Name],
  schedules: [Schedule],
  marker: Marker = :unmarked,
) {
  var before = "# Rain\n- 2027-01-06\n- 2027-01-03\n{headings}\n"
  var after = copy before
  for name in names {
    for schedule in schedules {
      line = "- [ ] {name.text}{schedule.text}{marker.text}, due"
      is_watering = marker.is_watering else name.is_watering
      due = if is_watering and not is_covered { schedule.postponed } else { "2027-01-07" }
      before += "{line} 2027-01-07\n"
      after += "{line} {due}\n"
    }
  }

  expect run(before).text == after
}

test "for every name, schedule and cover, rain postpones just the watering in the open" {
  (cover, word) = (each(Cover.all), each(CoverWord.all))
  check_rain("# {cover.worded(word)}", cover.says(word) else false, Name.all, Schedule.all)
}

test "a marker decides for any name and schedule, except in a covered pot" {
  cover = each(Cover.unsaid, :heading)
  check_rain("# {cover.text}", cover is :heading, Name.all, Schedule.all, each(Marker.all))
}

test "a marker stays through a tick, and is in no name" (name: Name, schedule: Schedule) {
  marker = each(", is watering", ", not watering", ", **Not Watering**")
  due = ", due 2027-01-07"
  parts =
    each(marker + schedule.text + due, schedule.text + marker + due, schedule.text + due + marker)
  history = "## History\n- 2027-01-03 Sow\n"
  marked = run("# A\n- [x] {name.text}{parts}\n{history}")
  plain = run("# A\n- [x] {name.text}{schedule.text}{due}\n{history}")
  expect marked.report == plain.report and marked.problems.is_empty()
  expect marked.text.replace_first(marker, "") == plain.text
  expect marked.text.lines()[1].contains(marker) == (schedule is not :once)
  expect marked.text.ends_with("- 2027-01-07 {name.text}\n")
}

test "cover comes from the nearest heading that says, and never from a neighbour" (
  outer: Cover,
  middle: Cover,
  neighbour: Cover,
  own: Cover,
  words: [CoverWord; 4],
) {
  headings = "# {outer.worded(words[0])}\n## {middle.worded(words[1])}\n"
    + "### {neighbour.worded(words[2])}\n#### History\n### {own.worded(words[3])}"
  is_covered = own.says(words[3]) else middle.says(words[1]) else outer.says(words[0]) else false
  check_rain(headings, is_covered, [:plain, :feed], [:interval])
}

// A made-up word stands for any work or supply that no list could foresee.
test "rain doesn't postpone other work, whatever it's called" (letters: [Letter; 8]) {
  work = "z" + letters.map(letter => "{Char(letter)}").join("")
  name = each(
    "Water lily: {work}",
    "Water lily - {work}",
    "Water and {work}",
    "Water & {work}",
    "Water + {work}",
    "Water/{work}",
    "Water the bed, then {work}",
    "Water with {work}",
    "{work} & watering",
    "{work} after watering",
  )
  text = "# Rain\n- 2027-01-06\n# A\n- [ ] {name}, every 3 days, due 2027-01-07\n"
  expect run(text).text == text
}

type Letter = u8 where 'a' <= it <= 'z'

test "a pot is covered, whatever else its heading says" {
  rolled = run(
    """
      ## Rain
      - 2027-01-08 12 mm
      ## Orchid (covered, never leave uncovered)
      - [ ] Water, every 3 days, due 2027-01-08
      ## Methi (sprouted: not yet, covered)
      - [ ] Water, every 3 days, due 2027-01-08
      ## Fern (covered☂️)
      - [ ] Water, every 3 days, due 2027-01-08
      """,
    "2027-01-08",
  )
  expect not rolled.text.contains("for rain")
  expect reported_lines(rolled) == [3]
}

table Phrase    | text: Str                       | is_covered: Bool? {
  covered       | "Covered"                       | true
  answered      | "covered: yes"                  | true
  indoors       | "kept indoors"                  | true
  under_cover   | "**under cover**"               | true
  warning       | "never leave uncovered"         | false
  moved         | "moved from the uncovered side" | false
  answered_no   | "covered: no"                   | false
  outside       | "indoors: no"                   | none
  negated       | "not covered"                   | false
  hyphenated    | "un-covered"                    | false
  no_longer     | "no longer under cover"         | false
  not_indoors   | "not indoors"                   | none
  ends_in_yet   | "sprouted: not yet"             | none
  ends_in_never | "flowers: never"                | none
  ends_in_not   | "like it or not"                | none
  begins_in_no  | "no sun"                        | none
  numbered      | "No. 3"                         | none
  pause         | "pause Jun"                     | none
  need          | "needs 5 mm"                    | none
}

// Whether rain postpones the last pot's watering, and whether anything is reported.
fn after_rain(headings: Str) -> (Bool, Bool) {
  text = "# Rain\n- 2027-01-07 12 mm\n{headings}\n- [ ] Water daily\n"
  rolled = run(text)
  (rolled.text.contains("for rain"), not rolled.problems.is_empty())
}

table Divider | text: Str {
  comma       | ", "
  tight_comma | ","
  semicolon   | "; "
  brackets    | ") ("
  square      | "] ["
  dash        | " - "
  long_dash   | "—"
  bar         | " | "
}

test "a pot is covered if any part of its heading says so, and a contradiction is reported" (
  parts: [(Divider, Phrase); 4],
  is_porch_covered: Bool,
) {
  var title = "Fern (blue pot", phrases = List<Phrase>()
  for (divider, phrase) in parts {
    if phrases.has(phrase) { continue }

    // A pause has to end with a comma or a bracket.
    title += (if phrases.last() == :pause { ", " } else { divider.text }) + phrase.text
    phrases.push(phrase)
    said = phrases.filter_map(it => it.is_covered)
    is_covered = said.has(true) or (said.is_empty() and is_porch_covered)
    headings = "# Porch {if is_porch_covered { "(covered)" } else { "" }}\n## {title})"
    expect (title, after_rain(headings))
      == (title, (not is_covered, said.has(true) and said.has(false)))
  }
}

test "no sign hides a word for cover" {
  (before, after) = each(("<", ">"), ("==", "=="), ("«", "»"), ("...", ""), ("🏠", "☂️"))
  expect after_rain("# Fern{before}{each(CoverWord.all).text}{after}") == (false, false)
}

expect after_rain("# Fern (~~covered~~)") == (true, false)

expect after_rain("# Fern (covered{each(", no", "; no (direct) sun", ": No. 3")})")
  == (false, false)

expect after_rain(each("# Fern (sprouted: not yet/covered)", "# Fern (covered: no/low sun)"))
  == (false, false)

expect after_rain("# Fern (never uncovered)") == (false, true)

test "a negation doesn't reach across a comma on a line either" {
  expect after_rain("# Fern\n{each("Sprouted: not yet, indoors", "Not, covered")}") == (true, true)
  expect after_rain("# Fern (covered)\n{each("Not, covered", "Covered, no")}") == (false, false)
}

expect after_rain("# Mint (covered: no, pause Jun)") == (true, false)
expect after_rain("# Fern (covered, no sun)") == (false, false)

test "rain with a decimal comma postpones the one pot that's in the open" {
  text = """
    ## Rain
    - 2027-01-07 12 mm
    - 2027-01-08 0,5 mm
    ## Orchid (covered, never leave uncovered)
    - [ ] Water, every 3 days, due 2027-01-08
    ## Methi (sprouted: not yet, covered)
    - [ ] Water, every 3 days, due 2027-01-08
    ## Mint (covered: no, pause Jun)
    - [ ] Water, every 3 days, due 2027-01-08
    ## Fern (covered, no sun)
    - [ ] Water, every 3 days, due 2027-01-08
    """
  rolled = run(text, "2027-01-08")
  expect reported_lines(rolled) == [4]
  expect rolled.report == [
    "Mint (covered: no, pause Jun): Water: postponed to Mon 2027-01-11 for rain",
    "",
    "To do on Fri 2027-01-08:",
    "  Orchid (covered, never leave uncovered): Water",
    "  Methi (sprouted: not yet, covered): Water",
    "  Fern (covered, no sun): Water",
  ]
}

import ./helpers { day, rain_log, rolled, run }
import ./reader

expect day("2001-01-01") == start_of_2001
expect pauses_in("Rose (pause Jun-Sep)") == [Season { first: 601, last: 930 }]
expect pauses_in("Rose, paused from 15 November to Feb") == [Season { first: 1115, last: 229 }]

expect pauses_in("pause Apr, 2 Oct–9 Oct")
  == [Season { first: 401, last: 430 }, Season { first: 1002, last: 1009 }]

expect pauses_in("pause 31 Jun") fails Unreadable {
  reason: "that month has no day 31",
  quote: none,
}

expect pauses_in("pause Jnu-Sep") fails Unreadable { .. }
expect pauses_all_year(pauses_in("pause Mar-Aug and Sep-28 Feb"))
expect not pauses_all_year(pauses_in("pause 2 Jan-Dec"))

test "a pause includes both of its ends, and may run over New Year" {
  winter = pauses_in("pause 15 Nov-Feb")
  expect is_paused(winter, day(each("2027-11-15", "2027-12-31", "2028-01-01", "2028-02-29")))
  expect not is_paused(winter, day(each("2027-11-14", "2028-03-01")))

  monsoon = pauses_in("pause Jun-Sep")
  expect is_paused(monsoon, day(each("2027-06-01", "2027-09-30")))
  expect not is_paused(monsoon, day(each("2027-05-31", "2027-10-01")))
}

test "a heading's pause runs to the end of its range" {
  expect pauses_in("Lily (pause Dec through Feb)") == [Season { first: 1201, last: 229 }]
}

// `month` is the one that she means to pause.
table Phrase   | text: Str                          | month: Int? {
  pause        | "pause Jun"                        | 6
  paused       | "**Paused** in November"           | 11
  but_never    | "pause Feb but never pause in Mar" | 2
  sun          | "full sun except Apr-May"          | none
  cover        | "covered except in April"          | none
  weekday      | "shade except Sundays"             | none
  place        | "windy except from the north"      | none
  never        | "never pause in April"             | none
  bold_not     | "**NOT** paused Jul-Aug"           | none
  no           | "no pause"                         | none
  hyphenated   | "no-pause"                         | none
  ends_in_no   | "fruit: no"                        | none
  ends_in_not  | "like it or not"                   | none
  touch_me_not | "touch-me-not paused Oct"          | 10
}

test "a heading pauses just the months that she asks for, and isn't reported" (
  phrases: List<Phrase>,
) {
  title = "Chilli ({phrases.map(it => it.text).join(each(", ", "; ", ") ("))})"
  found = reader.read("# {title}\n", day("2027-01-07"))
  expect found.problems.is_empty()
  for month in 1..=12 {
    expect is_paused(found.pots[0].pauses, day("2027-{month.zero_pad(2)}-15"))
      == phrases.any(it => it.month == month)
  }
}

test "a negation in another part of a heading doesn't cancel its pause" {
  divider = each(",", " - ", "—", " | ", "] [", ". ", ": ")
  found = reader.read("# Mint, fruit: no{divider}pause Jun\n", day("2027-01-07"))
  expect found.pots[0].pauses == [Season { first: 601, last: 630 }]
}

test "an unreadable pause is quoted to the end of its heading" {
  expect pauses_in("pause Jnu but no pause in May") fails Unreadable {
    quote: some("Jnu but no , in May"),
    ..,
  }
}

test "in a heading only pause or paused makes a pause, and on a job's line so does except" {
  result = run(
    """
      ## Chilli (full sun except Apr-May)
      - [ ] Water, daily, due 2027-04-01
      - [ ] Feed every 14 days except Apr-May
      ## Tulsi (never pause in April)
      - [ ] Water, daily, due 2027-04-01
      ## Lily (paused Apr-May)
      - [ ] Water, daily, due 2027-04-01
      """,
    "2027-04-01",
  )
  expect result.problems.is_empty()
  expect result.report == [
    "Chilli (full sun except Apr-May): Feed: postponed to Tue 2027-06-01 for pause",
    "Lily (paused Apr-May): Water: postponed to Tue 2027-06-01 for pause",
    "",
    "To do on Thu 2027-04-01:",
    "  Chilli (full sun except Apr-May): Water",
    "  Tulsi (never pause in April): Water",
  ]
}

test "a pause that never ends, or can't be read, is reported" {
  text = each("# A (pause Jan-Jun)\n- [x] Feed daily, pause Jul-Dec", "# A (pause Jnu)")
  expect rolled(text) == text
  expect run(text).problems.size == 1
}

test "a date in a pause moves to the first free day after it" {
  expect rolled("""
    # Rose (pause Jan)
    - [x] Feed weekly, pause Feb
    - [ ] Weed, every Wed, due 2027-01-13
    - [ ] Repot, due 2027-01-20
    ## History
    """)
    == """
      # Rose (pause Jan)
      - [ ] Feed, weekly, pause Feb, due 2027-03-01 (2027-01-14 + 46 days for pause)
      - [ ] Weed, every Wed, due 2027-02-03 (2027-01-13 + 21 days for pause)
      - [ ] Repot, due 2027-01-20
      ## History
      - 2027-01-07 Feed
      """
}

test "an overdue job rests during a pause, and isn't late for the time before it" {
  today = each("2027-06-01", "2027-09-30", "2027-12-25")
  expect rolled("# Rose\n- [ ] Feed, weekly, pause Jun-Sep, due 2027-05-30", today)
    == "# Rose\n- [ ] Feed, weekly, pause Jun-Sep, due 2027-10-01 (2027-05-30 + 124 days for pause)"
}

test "rain can't push a watering into a pause" {
  above = rain_log + "# Bulbs (pause 8 Jan-Jan)\n## Lily\n"
  expect rolled(above + "- [ ] Water, every 3 days, due 2027-01-07")
    == above + "- [ ] Water, every 3 days, due 2027-02-01 (2027-01-07 + 25 days for pause)"
}

test "a job can have a schedule for each season" {
  expect rolled("# A\n- [ ] Water daily except Jun-Feb\n- [ ] Water weekly except Mar-May") == """
    # A
    - [ ] Water, daily, except Jun-Feb, due 2027-03-01 (2027-01-07 + 53 days for pause)
    - [ ] Water, weekly, except Mar-May, due 2027-01-07
    """
}

import ./helpers { dates_in, day, line_of, rain_log, rolled }

const monday_and_thursday: Weekdays = [0, 3]

test "an interval counts from the last completion, or starts today" {
  today = day("2027-01-07")
  expect first_by_interval(3, day("2026-12-30"), today) == day("2027-01-02")
  expect first_by_interval(3, none, today) == today
}

test "a new weekday job may start today, unless it was done today" {
  thursday = day("2027-01-07")
  expect first_by_weekday(monday_and_thursday, none, thursday) == thursday
  expect first_by_weekday(monday_and_thursday, thursday, thursday) == day("2027-01-11")
}

test "a weekday job keeps its days, whether it's done early, on time or late" {
  thursday = day("2027-01-07")
  done = day(each("2027-01-06", "2027-01-07", "2027-01-09"))
  expect next_by_weekday(monday_and_thursday, done, thursday, none) == day("2027-01-11")
}

test "a date far in the future doesn't hold up a weekday job once it's ticked" {
  next = next_by_weekday(monday_and_thursday, day("2027-01-07"), day("2099-01-01"), none)
  expect next == day("2027-01-11")
}

test "a date far in the future isn't taken for an early tick's" {
  next =
    next_by_weekday(monday_and_thursday, day("2027-01-09"), day("2099-01-01"), day("2027-01-08"))
  expect next == day("2027-01-11")
}

test "a weekday job that's ticked ahead of its postponed day isn't asked for on that day" {
  line = "- [x] Water, every Mon and Thu, due 2027-01-11 (2027-01-07 + 4 days for rain)"
  expect line_of(rolled("{rain_log}# Tulsi\n{line}", "2027-01-10"), "Water")
    == "- [ ] Water, every Mon and Thu, due 2027-01-14"
}

test "recording a forgotten tick doesn't skip the coming weekday" {
  line = "- [x] Feed, every Sun, due 2027-01-10, done 2026-12-27"
  expect dates_in(rolled("# Rose\n{line}\n## History\n- 2027-01-03 Feed")) == ["2027-01-10"]
}

test "a second early tick doesn't bring back the weekday that the first cleared" {
  text = """
    ## Rain
    - 2027-01-03 12 mm
    ## Rose
    - [x] Spray neem, every Sun, due 2027-01-17
    ### History
    - 2027-01-08 Spray neem
    ## Lemon
    - [x] Feed, every Sun, due 2027-01-10
    ## Tulsi
    - [x] Water, every Sun, due 2027-01-10 (2027-01-03 + 7 days for rain)
    """
  expect dates_in(rolled(text, "2027-01-09")) == ["2027-01-17", "2027-01-17", "2027-01-17"]
}

test "a weekday isn't cleared just because she has moved the date past it" {
  entry = each("", "- 2027-01-02 Feed", "- 2027-01-03 Feed", "- 2027-01-08 Weed")
  text = "# Rose\n- [x] Feed, every Sun, due 2027-01-17\n## History\n{entry}"
  expect dates_in(rolled(text, "2027-01-09")) == ["2027-01-10"]
}

type WeekdayName = mon | tue | wed | thu | fri | sat | sun
type FewDays = Int where 0 <= it <= 3

// Each tick comes some days after the last run, and may be for an earlier day since she wrote it.
test "doing a weekday job again never makes it due sooner" (
  weekdays: [WeekdayName; 2],
  ticks: List<(FewDays, FewDays)>,
) {
  written = day("2027-01-07")
  var today = written
  var text = rolled("# A\n- [ ] Feed every {weekdays[0].name} and {weekdays[1].name}\n")
  for (wait, ago) in ticks {
    today += wait
    done = calendar.show(max(today - ago, written))
    next = rolled(text.replace("[ ] Feed", "[x] Feed, done {done}"), calendar.show(today))
    expect dates_in(next)[0] >= dates_in(text)[0]
    text = next
  }
}

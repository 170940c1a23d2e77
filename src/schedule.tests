import ./helpers { day }

const monday_and_thursday: Weekdays = [0, 3]

test "an interval counts from the last completion, or starts today" {
  today = day("2027-01-07")
  expect first_by_interval(3, day("2026-12-30"), today) == day("2027-01-02")
  expect first_by_interval(3, none, today) == today
}

test "a new weekday job may start today, unless it was done today" {
  thursday = day("2027-01-07")
  expect first_by_weekday(monday_and_thursday, none, thursday) == thursday
  expect first_by_weekday(monday_and_thursday, thursday, thursday) == day("2027-01-11")
}

test "a weekday job keeps its days, whether it's done early, on time or late" {
  thursday = day("2027-01-07")
  done = day(each("2027-01-06", "2027-01-07", "2027-01-09"))
  expect next_by_weekday(monday_and_thursday, done, thursday, none) == day("2027-01-11")
}

test "a date far in the future doesn't hold up a weekday job once it's ticked" {
  next = next_by_weekday(monday_and_thursday, day("2027-01-07"), day("2099-01-01"), none)
  expect next == day("2027-01-11")
}

test "a date far in the future isn't taken for an early tick's" {
  next =
    next_by_weekday(monday_and_thursday, day("2027-01-09"), day("2099-01-01"), day("2027-01-08"))
  expect next == day("2027-01-11")
}

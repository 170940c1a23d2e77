import time
import ./helpers { day }

expect show(day("2028-02-29")) == "2028-02-29"
expect parse_day("2027-02-29") is none
expect show(last_day) == "9999-12-31"
expect plus(last_day, 1) fails PastCalendar {}
expect first_on([0, 3], day("2027-01-07")) == day("2027-01-07")
expect first_on([0, 3], day("2027-01-08")) == day("2027-01-11")

test "weekdays agree with the library's calendar" (any_day: Day) {
  expect weekday(any_day) + 1 == time.Date.from_day_number(any_day).weekday()
}

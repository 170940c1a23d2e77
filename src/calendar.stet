// Days and weekdays. A day is a plain number, so that rules about dates are rules about arithmetic.
import time

pub type Day = time.DayNumber

pub const last_day = 2_932_896  // 9999-12-31

// No gap can be longer than the whole calendar.
pub type Gap = Int where 0 <= it <= 3_652_424

// Monday is 0.
pub type Weekday = Int where 0 <= it <= 6
pub type Weekdays = List<Weekday> where it.size > 0

// A date would fall after the year 9999.
pub data PastCalendar {}

pub fn parse_day(text: Str) -> Day? { (try time.Date.parse(text)).day_number() }

pub fn show(day: Day) -> Text { "{time.Date.from_day_number(day)}" }

pub fn plus(day: Day, gap: Gap) -> Day {
  claim if day + gap <= last_day { succeeds and result == day + gap } else { fails }

  Day.of(day + gap) else fail PastCalendar {}
}

// Day 0 was a Thursday.
pub fn weekday(day: Day) -> Weekday { (day + 3).floor_mod(7) }

pub fn falls_on(day: Day, weekdays: Weekdays) -> Bool { weekdays.has(weekday(day)) }

// Returns the first day on or after `from` that's one of the weekdays.
pub fn first_on(weekdays: Weekdays, from: Day) -> Day {
  claim if from + 6 <= last_day { succeeds }
  claim if succeeds { from <= result <= from + 6 and falls_on(result, weekdays) }
  claim if succeeds {
    every day in from..result { not falls_on(day, weekdays) }
  }

  var day = from
  while not falls_on(day, weekdays) {
    invariant from <= day <= from + (weekdays[0] - weekday(from)).floor_mod(7)

    day = plus(day, 1)
  }

  day
}

// When a job comes round again.
import ./calendar { Day, Gap, Weekdays, falls_on, first_on, last_day, plus }

pub type Interval = Gap where it >= 1

pub type Rule =
  | once
  | interval(Interval)  // this many days after it was last done
  | weekly(Weekdays)

// The first date of a job that comes back some days after it's done.
pub fn first_by_interval(interval: Interval, last_done: Day?, today: Day) -> Day {
  claim if succeeds {
    result == if last_done is some(done) { done + interval } else { today }
  }

  if last_done is some(done) { plus(done, interval) } else { today }
}

// The first date of a job on fixed weekdays. It may be today, unless it was done today.
pub fn first_by_weekday(weekdays: Weekdays, last_done: Day?, today: Day) -> Day {
  claim if succeeds { falls_on(result, weekdays) and today <= result <= today + 7 }
  claim if succeeds { last_done != today or result > today }

  first_on(weekdays, if last_done == today { plus(today, 1) } else { today })
}

// The date that follows a tick of a job on fixed weekdays. A job that's done ahead of its day
// isn't asked for again on that day.
pub fn next_by_weekday(weekdays: Weekdays, done: Day, planned: Day?) -> Day {
  claim if done + 14 <= last_day { succeeds }
  claim if succeeds { falls_on(result, weekdays) and done < result <= done + 14 }
  claim if succeeds { planned != result }
  claim if succeeds {
    every day in done + 1..result { not falls_on(day, weekdays) or planned == day }
  }

  next = first_on(weekdays, plus(done, 1))
  if planned == next { first_on(weekdays, plus(next, 1)) } else { next }
}

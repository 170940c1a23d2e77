// When a job comes round again.
import ./calendar { Day, Gap, Weekdays, falls_on, first_on, last_day, plus }
import ./season { Season, is_paused }

pub type Interval = Gap where it >= 1

pub type Rule =
  | once
  | interval(Interval)  // this many days after it was last done
  | weekly(Weekdays)
  | after_job(Gap, List<Text>)  // The words begin the name of another job in the same pot.
  | after_rain(Gap)

// The first date of a job that comes back some days after it's done.
pub fn first_by_interval(interval: Interval, last_done: Day?, today: Day) -> Day {
  claim if succeeds {
    result == if last_done is some(done) { done + interval } else { today }
  }

  if last_done is some(done) { plus(done, interval) } else { today }
}

// The first date of a job on fixed weekdays. It may be today, unless it was done today.
pub fn first_by_weekday(weekdays: Weekdays, last_done: Day?, today: Day) -> Day {
  claim if succeeds { falls_on(result, weekdays) and today <= result <= today + 7 }
  claim if succeeds { last_done != today or result > today }

  first_on(weekdays, if last_done == today { plus(today, 1) } else { today })
}

// The date that follows a tick of a job on fixed weekdays. A tick on one of them is that day's own.
// On another day it may be early, and then the job isn't asked for again on the day ahead.
// `previous` is when it was last done, apart from this tick.
pub fn next_by_weekday(weekdays: Weekdays, done: Day, planned: Day?, previous: Day?) -> Day {
  require previous is not some(earlier) or earlier <= done
  claim if done + 14 <= last_day { succeeds }
  claim if succeeds { falls_on(result, weekdays) and done < result <= done + 14 }
  claim if succeeds and first_on(weekdays, done) returns ahead and planned == ahead {
    result > ahead
  }

  // It only skips a weekday that this tick is early for, or that the previous one may have cleared.
  claim if succeeds {
    every day in done + 1..result {
      was_cleared = planned == result
        and previous is some(earlier)
        and every between in earlier..day { not falls_on(between, weekdays) }
      if falls_on(day, weekdays) {
        (planned == day or was_cleared) and not falls_on(done, weekdays)
      }
    }
  }

  next = first_on(weekdays, plus(done, 1))
  is_early = planned is some(day) and day >= next and not falls_on(done, weekdays)
  if not is_early { return next }

  following = first_on(weekdays, plus(next, 1))
  is_repeated = previous is some(earlier) and first_on(weekdays, earlier) == next
  if planned == next or (planned == following and is_repeated) { following } else { next }
}

// Doing a job again doesn't bring back a weekday that has been cleared.
pub proof fn cleared_weekday_stays_cleared(
  weekdays: Weekdays,
  done: Day,
  planned: Day?,
  previous: Day?,
  done_again: Day,
) {
  require done <= done_again and (previous is not some(earlier) or earlier <= done)

  claim if next_by_weekday(weekdays, done, planned, previous) returns first
      and next_by_weekday(weekdays, done_again, first, done) returns second {
    second >= first
  }
}

// Watering that has no interval of its own isn't needed on a day of rain, or on the next.
const wet_days = 2

// The date of a watering once it has rained. The rain counts as a watering.
pub fn after_rainfall(rule: Rule, planned: Day, rain: Day) -> Day {
  claim if succeeds { result >= planned and result > rain }
  claim if succeeds and rule is :interval(interval) { result == max(planned, rain + interval) }
  claim if succeeds and rule is :once | :after_job(_, _) { result == max(planned, rain + 2) }
  claim if succeeds and rule is :after_rain(gap) { result == max(planned, rain + max(gap, 1)) }
  claim if succeeds and rule is :weekly(weekdays) {
    if planned >= rain + 2 {
      result == planned
    } else {
      result >= rain + 2
        and falls_on(result, weekdays)
        and every day in rain + 2..result { not falls_on(day, weekdays) }
    }
  }

  dry_again = plus(rain, match rule {
    :interval(interval) => interval
    :after_rain(gap) => max(gap, 1)
    :once | :weekly(_) | :after_job(_, _) => wet_days
  })

  if planned >= dry_again { return planned }
  if rule is :weekly(weekdays) { first_on(weekdays, dry_again) } else { dry_again }
}

// Moves a date out of the pauses. A job that was still waiting when a pause began starts afresh
// after that pause, so its date doesn't depend on whether the program ran meanwhile.
pub fn after_pauses(rule: Rule, pauses: [Season], due: Day, today: Day) -> Day {
  claim if succeeds { result >= due and not is_paused(pauses, result) }
  claim if succeeds and is_paused(pauses, today) { result > today }
  claim if succeeds {
    every day in max(due, today)..result { not is_free(rule, pauses, day) }
  }

  claim if every day in due..=max(due, today) { not is_paused(pauses, day) } {
    succeeds and result == due
  }

  if pauses.is_empty() { return due }
  var day = max(due, today)
  while not is_paused(pauses, day) {
    if day == due { return due }
    day -= 1
  }

  first_free_day(rule, pauses, day)
}

fn is_free(rule: Rule, pauses: [Season], day: Day) -> Bool {
  not is_paused(pauses, day) and (rule is not :weekly(weekdays) or falls_on(day, weekdays))
}

fn first_free_day(rule: Rule, pauses: [Season], from: Day) -> Day {
  claim if succeeds { result >= from and is_free(rule, pauses, result) }
  claim if succeeds {
    every day in from..result { not is_free(rule, pauses, day) }
  }

  var day = from
  while not is_free(rule, pauses, day) { day = plus(day, 1) }
  day
}

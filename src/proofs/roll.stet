// What follows from the claims of `roll`: when a job comes back, and how two runs compare.
part of roll

// A ticked job counts from the last day that it was done, by any tick or line of history.
pub proof fn ticked_job_comes_back(pot: Pot, at: Size, done: Day, rain: [Day], today: Day) {
  require at < pot.items.size
  require has_tick(pot, pot.items[at].job)
  require was_done(pot, pot.items[at].job.key, done, today)
  require every day: Day {
    if was_done(pot, pot.items[at].job.key, day, today) { day <= done }
  }

  claim if roll(pot, rain, today) returns outcomes and outcomes[at] is :open(status) {
    match pot.items[at].job.rule {
      :interval(interval) => status.planned_day() is some(next) and next == done + interval
      :weekly(weekdays) => status.planned_day() is some(next)
        and calendar.falls_on(next, weekdays)
        and done < next <= done + 14
      :after_job(gap, _) => status is :waiting(_)
        or (status.planned_day() is some(next) and any key: List<Text>, day: Day {
          pot.items[at].job.follows(key) and was_done(pot, key, day, today) and next == day + gap
        })
      :after_rain(gap) => status is :waiting(_)
        or (status.planned_day() is some(next) and any day in rain { next == day + gap })
      :once => true
    }
  }
}

spec fn has_tick(pot: Pot, job: Job) -> Bool {
  any item in pot.items { item.is_ticked and is_same_job(item.job, job) }
}

// With no pause, and no rain that counts for it, a job is due on the day that it's planned for.
pub proof fn nothing_else_postpones(pot: Pot, at: Size, rain: [Day], today: Day) {
  require at < pot.items.size
  require pot.pauses.is_empty() and pot.items[at].job.pauses.is_empty()
  require rain.is_empty() or pot.is_covered or not pot.items[at].job.is_watering()

  claim if roll(pot, rain, today) returns outcomes and outcomes[at] is :open(status) {
    status is not :postponed(_, _, _)
  }
}

// Rain makes no difference to a covered pot, or to any job except watering. A job that she has
// asked to follow rain gets its date from rain, and after that it makes no difference either.
pub proof fn rain_is_ignored(
  job: Job,
  pot: Pot,
  standing: Standing,
  completions: Completions,
  rain: [Day],
  other_rain: [Day],
  today: Day,
) {
  require pot.is_covered or not job.is_watering()
  require job.rule is not :after_rain(_)
    or (standing.ticked is none and standing.status.planned_day() is not none)

  claim if open_status(job, pot, standing, completions, other_rain, today) returns theirs {
    open_status(job, pot, standing, completions, rain, today) == theirs
  }
}

// The same holds of the outcomes that get written, whichever two logs of rain are compared.
pub proof fn outcome_ignores_rain(pot: Pot, at: Size, rain: [Day], other_rain: [Day], today: Day) {
  require at < pot.items.size
  require pot.is_covered or not pot.items[at].job.is_watering()
  require pot.items[at].job.rule is not :after_rain(_) or has_its_date(pot, pot.items[at].job)

  claim if roll(pot, rain, today) returns ours and roll(pot, other_rain, today) returns theirs {
    ours[at] == theirs[at]
  }

  if roll(pot, rain, today) returns outcomes and outcomes[at] is :open(_) {
    standing = standings_of(pot.items, first_occurrences(pot.items), today)[at]
    completions = completions_in(pot, today)
    rain_is_ignored(pot.items[at].job, pot, standing, completions, rain, other_rain, today)
  }
}

spec fn has_its_date(pot: Pot, job: Job) -> Bool {
  job.status.planned_day() is not none and not has_tick(pot, job)
}

// Given the status that it has just worked out, a second run works out the same one.
pub proof fn status_is_settled(
  job: Job,
  pot: Pot,
  standing: Standing,
  completions: Completions,
  rain: [Day],
  today: Day,
) {
  claim if open_status(job, pot, standing, completions, rain, today) returns first {
    open_status(job, pot, Standing { status: first, ticked: none }, completions, rain, today)
      == first
  }
}

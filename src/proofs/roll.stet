// What follows from the claims of `roll`: when a job comes back, and how two runs compare.
part of roll

// A ticked job counts from the last day that it was done, by any tick or line of history.
pub proof fn ticked_job_comes_back(pot: Pot, at: Size, done: Day, rain: Rain, today: Day) {
  require at < pot.items.size
  require has_tick(pot, pot.items[at].job)
  require was_done(pot, pot.items[at].job.key, done, today)
  require every day: Day {
    if was_done(pot, pot.items[at].job.key, day, today) { day <= done }
  }

  claim if roll(pot, rain, today) returns outcomes and outcomes[at] is :open(status) {
    match pot.items[at].job.rule {
      :interval(interval) => status.planned_day() is some(next) and next == done + interval
      :weekly(weekdays) => status.planned_day() is some(next)
        and calendar.falls_on(next, weekdays)
        and done < next <= done + 14
      :after_job(gap, _) => status is :waiting(_)
        or (status.planned_day() is some(next) and any key: List<Text>, day: Day {
          pot.items[at].job.follows(key) and was_done(pot, key, day, today) and next == day + gap
        })
      :after_rain(gap) => status is :waiting(_)
        or (status.planned_day() is some(next) and any day: Day {
          counts_for(pot, pot.items[at].job, rain, day) and next == day + gap
        })
      :once => true
    }
  }

  job = pot.items[at].job
  if roll(pot, rain, today) returns outcomes and outcomes[at] is :open(_) and job.is_recurring() {
    standing = standings_of(pot.items, first_occurrences(pot.items), today)[at]
    wet_days = rain.days_for(pot.need_for(job))
    counts_from_last_done(job, pot, standing, completions_in(pot, today), done, wet_days, today)
  }
}

proof fn counts_from_last_done(
  job: Job,
  pot: Pot,
  standing: Standing,
  completions: Completions,
  done: Day,
  rain: [Day],
  today: Day,
) {
  require standing.ticked is not none and lists(completions, job.key, done)
  require every day: Day {
    if lists(completions, job.key, day) { day <= done }
  }

  claim if open_status(job, pot, standing, completions, rain, today) returns status
      and job.rule is :interval(interval) {
    status.planned_day() is some(next) and next == done + interval
  }

  claim if open_status(job, pot, standing, completions, rain, today) returns status
      and job.rule is :weekly(weekdays) {
    status.planned_day() is some(next)
      and calendar.falls_on(next, weekdays)
      and done < next <= done + 14
  }
}

// A job that was last done on one of its own weekdays skips none, whatever its line said.
pub proof fn own_weekday_skips_none(
  pot: Pot,
  at: Size,
  weekdays: calendar.Weekdays,
  done: Day,
  rain: Rain,
  today: Day,
) {
  require at < pot.items.size and has_tick(pot, pot.items[at].job)
  require pot.items[at].job.rule == :weekly(weekdays) and calendar.falls_on(done, weekdays)
  require was_done(pot, pot.items[at].job.key, done, today)
  require every day: Day {
    if was_done(pot, pot.items[at].job.key, day, today) { day <= done }
  }

  claim if roll(pot, rain, today) returns outcomes and outcomes[at] is :open(status) {
    status.planned_day() is some(next)
      and next > done
      and calendar.falls_on(next, weekdays)
      and every day in done + 1..next { not calendar.falls_on(day, weekdays) }
  }
}

// Once a job has been ticked for today, `--done` passes over it.
pub proof fn tick_is_not_repeated(pot: Pot, at: Size, rain: Rain, today: Day) {
  require at < pot.items.size and pot.items[at].job.is_recurring()
  require has_tick(pot, pot.items[at].job) and was_done(pot, pot.items[at].job.key, today, today)

  // The reader leaves out the days that haven't come yet.
  require every day in rain.days { day <= today }
  require every key: List<Text>, day: Day {
    if was_done(pot, key, day, today) { day <= today }
  }

  claim if roll(pot, rain, today) returns outcomes and outcomes[at] is :open(status) {
    status is :waiting(_) or round.is_back(pot.items[at].job.rule, status, today)
  }

  ticked_job_comes_back(pot, at, today, rain, today)
}

spec fn has_tick(pot: Pot, job: Job) -> Bool {
  any item in pot.items { item.is_ticked and is_same_job(item.job, job) }
}

// A job that's planned from one sowing doesn't pass over the turn of another that she has just
// ticked, unless it has been done since that turn came.
pub proof fn late_sowing_gets_its_turn(
  pot: Pot,
  at: Size,
  gap: Gap,
  sown: Day,
  late: Day,
  rain: Rain,
  today: Day,
) {
  require at < pot.items.size and is_lone_and_open(pot, at)
  require pot.items[at].job.rule is :after_job(days, _) and days == gap
  require pot.items[at].job.status.planned_day() is some(planned) and planned == sown + gap
  require any key: List<Text> {
    pot.items[at].job.follows(key) and was_done(pot, key, sown, today)
  }

  require is_event_ticked(pot.items, pot.items[at].job, late, today)
  require every day: Day {
    if was_done(pot, pot.items[at].job.key, day, today) { day < late + gap }
  }

  claim if roll(pot, rain, today) returns outcomes {
    outcomes[at] is :open(status) and status.planned_day() is some(next) and next <= late + gap
  }

  if roll(pot, rain, today) returns _ and late < sown {
    item = pot.items[at]
    completions = completions_in(pot, today)
    prove standings_of(pot.items, first_occurrences(pot.items), today)[at]
      == standing_of(item, today)
    prove is_earlier_turn(item.job, pot, completions, sown + gap, late + gap, today)
  }
}

spec fn is_lone_and_open(pot: Pot, at: Size) -> Bool {
  at < pot.items.size and not pot.items[at].is_ticked and every other, item in pot.items {
    if is_same_job(item.job, pot.items[at].job) { other == at }
  }
}

// With no pause, and no rain that counts for it, a job is due on the day that it's planned for.
pub proof fn nothing_else_postpones(pot: Pot, at: Size, rain: Rain, today: Day) {
  require at < pot.items.size
  require pot.pauses.is_empty() and pot.items[at].job.pauses.is_empty()
  require pot.is_covered
    or not pot.items[at].job.is_watering()
    or every day: Day { not counts_for(pot, pot.items[at].job, rain, day) }

  claim if roll(pot, rain, today) returns outcomes and outcomes[at] is :open(status) {
    status is not :postponed(_, _, _)
  }
}

// A job's own need comes first, and a pot's is only for watering.
spec fn counts_for(pot: Pot, job: Job, rain: Rain, day: Day) -> Bool {
  if job.need is some(own) { return weather.counts(rain, day, own) }
  if job.is_watering() { weather.counts(rain, day, pot.need) } else { rain.days.has(day) }
}

// Rain postpones a job only from a day that counts for it.
pub proof fn only_enough_rain_postpones(pot: Pot, at: Size, rain: Rain, today: Day) {
  require at < pot.items.size

  spec job = pot.items[at].job
  claim if roll(pot, rain, today) returns outcomes
      and outcomes[at] is :open(:postponed(planned, until, :rain)) {
    any day: Day {
      counts_for(pot, job, rain, day)
        and schedule.after_rainfall(job.rule, planned, day) returns dry_again
        and until == dry_again
    }
  }
}

// A job that follows rain gets its date only from a day that counts for it.
pub proof fn only_enough_rain_dates(pot: Pot, at: Size, gap: Gap, rain: Rain, today: Day) {
  require at < pot.items.size and is_lone_and_open(pot, at)
  require pot.items[at].job.rule == :after_rain(gap)
  require pot.items[at].job.status.planned_day() is none

  claim if roll(pot, rain, today) returns outcomes
      and outcomes[at] is :open(status)
      and status.planned_day() is some(next) {
    any day: Day {
      counts_for(pot, pot.items[at].job, rain, day) and next == day + gap
    }
  }
}

// However long it drizzles, a plant doesn't go thirsty for that.
pub proof fn drizzle_never_postpones(pot: Pot, at: Size, rain: Rain, today: Day) {
  require at < pot.items.size
  require every day: Day {
    2 * weather.fell(rain, day) < (pot.items[at].job.need else pot.need).units
  }

  claim if roll(pot, rain, today) returns outcomes {
    outcomes[at] is not :open(:postponed(_, _, :rain))
  }

  only_enough_rain_postpones(pot, at, rain, today)
}

// Nor is she asked to water a pot in the open on the day that it has had enough.
pub proof fn enough_rain_waters(pot: Pot, at: Size, day: Day, rain: Rain, today: Day) {
  require at < pot.items.size and pot.items[at].job.is_watering() and not pot.is_covered
  require rain.days.is_sorted() and counts_for(pot, pot.items[at].job, rain, day)

  claim if roll(pot, rain, today) returns outcomes and outcomes[at] is :open(status) {
    status.due_day() is not some(due) or due > day
  }
}

// Rain and pauses hold a job back no longer than they have to.
pub proof fn outcome_resumes_promptly(pot: Pot, at: Size, rain: Rain, today: Day) {
  require at < pot.items.size

  claim if roll(pot, rain, today) returns outcomes and outcomes[at] is :open(status) {
    job = pot.items[at].job
    resumes_promptly(status, job, pot, rain.days_for(pot.need_for(job)).last(), today)
  }
}

// Rain makes no difference to a covered pot, or to any job except watering. A job that she has
// asked to follow rain gets its date from rain, and after that it makes no difference either.
pub proof fn rain_is_ignored(
  job: Job,
  pot: Pot,
  standing: Standing,
  completions: Completions,
  rain: [Day],
  other_rain: [Day],
  today: Day,
) {
  require pot.is_covered or not job.is_watering()
  require job.rule is not :after_rain(_)
    or (standing.ticked is none and standing.status.planned_day() is not none)

  claim if open_status(job, pot, standing, completions, other_rain, today) returns theirs {
    open_status(job, pot, standing, completions, rain, today) == theirs
  }
}

// The same holds of the outcomes that get written, whichever two logs of rain are compared.
pub proof fn outcome_ignores_rain(pot: Pot, at: Size, rain: Rain, other_rain: Rain, today: Day) {
  require at < pot.items.size
  require pot.is_covered
    or pot.items[at].job.marker == :not_watering
    or not pot.items[at].job.is_watering()
  require pot.items[at].job.rule is not :after_rain(_) or has_its_date(pot, pot.items[at].job)

  claim if roll(pot, rain, today) returns ours and roll(pot, other_rain, today) returns theirs {
    ours[at] == theirs[at]
  }

  if roll(pot, rain, today) returns outcomes and outcomes[at] is :open(_) {
    standing = standings_of(pot.items, first_occurrences(pot.items), today)[at]
    completions = completions_in(pot, today)
    need = pot.need_for(pot.items[at].job)
    (ours, theirs) = (rain.days_for(need), other_rain.days_for(need))
    rain_is_ignored(pot.items[at].job, pot, standing, completions, ours, theirs, today)
  }
}

spec fn has_its_date(pot: Pot, job: Job) -> Bool {
  job.status.planned_day() is not none and not has_tick(pot, job)
}

// A second run leaves each open checkbox as the first one wrote it. `reread` is the pot as that run
// finds it, with the ticks moved to its history, and the job from `at` alone on the line `kept`.
pub proof fn outcome_is_settled(
  pot: Pot,
  at: Size,
  reread: Pot,
  kept: Size,
  rain: Rain,
  today: Day,
) {
  require at < pot.items.size and kept < reread.items.size
  require is_same_setting(pot.items[at].job, pot, reread.items[kept].job, reread)
  require every key: List<Text>, day: Day {
    was_done(reread, key, day, today) == was_done(pot, key, day, today)
  }

  require every item in reread.items { not item.is_ticked }
  require every other, item in reread.items {
    if item.job.is_recurring() and is_same_job(item.job, reread.items[kept].job) { other == kept }
  }

  claim if roll(pot, rain, today) returns first and roll(reread, rain, today) returns second {
    if first[at] == :open(reread.items[kept].job.status) { second[kept] == first[at] }
  }

  if roll(pot, rain, today) returns _ and roll(reread, rain, today) returns _ {
    reread_status_is_settled(
      pot.items[at].job,
      pot,
      standings_of(pot.items, first_occurrences(pot.items), today)[at],
      completions_in(pot, today),
      reread.items[kept].job,
      reread,
      completions_in(reread, today),
      rain.days_for(pot.need_for(pot.items[at].job)),
      today,
    )
  }
}

spec fn is_same_setting(job: Job, pot: Pot, other_job: Job, other_pot: Pot) -> Bool {
  is_same_job(job, other_job)
    and job.name == other_job.name
    and pot.is_covered == other_pot.is_covered
    and pot.pauses == other_pot.pauses
    and pot.need == other_pot.need
}

// It doesn't matter in what order the second run finds the completions.
proof fn reread_status_is_settled(
  job: Job,
  pot: Pot,
  standing: Standing,
  completions: Completions,
  next_job: Job,
  next_pot: Pot,
  next_completions: Completions,
  rain: [Day],
  today: Day,
) {
  require is_same_setting(job, pot, next_job, next_pot)
  require every item in next_pot.items { not item.is_ticked }
  require every key: List<Text>, day: Day {
    lists(next_completions, key, day) == lists(completions, key, day)
  }

  spec next_standing = Standing { status: next_job.status, ticked: none }
  claim if open_status(job, pot, standing, completions, rain, today) returns first
      and open_status(
        next_job, next_pot, next_standing, next_completions, rain, today,
      ) returns second
      and first == next_job.status {
    second == first
  }

  if plan(job, pot, standing, completions, rain, today) returns planned
      and plan(
        next_job, next_pot, next_standing, next_completions, rain, today,
      ) returns next_planned
      and postpone(job, pot, planned, rain.last(), today) returns first
      and first == next_job.status {
    if planned is :waiting(counted) and followed_days(next_job, next_completions) returns events {
      prove every day in events { not follow.is_new(day, counted) }
    }

    prove next_planned == planned
  }
}

// Given the status that it has just worked out, a second run works out the same one, and can't fail
// with a date after the year 9999. `outcome_is_settled` doesn't cover that, as it assumes that the
// second run returns. But only that lemma covers a ticked sowing, which is history by then.
pub proof fn status_is_settled(
  job: Job,
  pot: Pot,
  standing: Standing,
  completions: Completions,
  rain: [Day],
  today: Day,
) {
  require every item in pot.items { not (item.is_ticked and job.follows(item.job.key)) }

  claim if open_status(job, pot, standing, completions, rain, today) returns first {
    open_status(job, pot, Standing { status: first, ticked: none }, completions, rain, today)
      == first
  }

  if plan(job, pot, standing, completions, rain, today) returns planned
      and postpone(job, pot, planned, rain.last(), today) returns first {
    next = Standing { status: first, ticked: none }
    prove planned is not :postponed(_, _, _)
    prove first.planned_day() == planned.planned_day()
    prove if after_late_ticks(job, pot, next, completions, today) returns same { same == next }
    prove if plan(job, pot, next, completions, rain, today) returns again { again == planned }
  }
}

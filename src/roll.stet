// Decides what becomes of each of a pot's checkboxes.
part proofs/roll

import ./calendar { Day, Gap }
import ./follow
import ./job { Identity, Job }
import ./notes { Entry, Item, Pot }
import ./round
import ./schedule { Rule }
import ./season { Season, is_paused }
import ./status { Status }
import ./weather { Rain }

pub type Outcome =
  | open(Status)  // it's the job's open checkbox
  | finished      // it was ticked, and its line goes
  | merged(Size)  // it's a second open checkbox for the job at this index, and its line goes

// Where a job stands: what its line says, and the day that it was ticked for, if it was.
data Standing { status: Status, ticked: Day? }

// The days on which each job was done, from its ticks and its history, by the words of its name.
type Completions = Map<List<Text>, List<Day>>

// Returns an outcome for each of the pot's items. The days of rain are oldest first.
pub fn roll(pot: Pot, rain: Rain, today: Day) -> List<Outcome> {
  claim if succeeds { result.size == pot.items.size }

  // Each recurring job has an open checkbox, which has a date or waits for its event...
  claim if succeeds {
    every item in pot.items {
      if item.job.is_recurring() {
        any at, kept in pot.items {
          is_same_job(item.job, kept.job) and result[at] is :open(status) and status is not :undated
        }
      }
    }
  }

  // ...and never two.
  claim if succeeds {
    every at, item in pot.items {
      every other in 0..at {
        if item.job.is_recurring() and is_same_job(item.job, pot.items[other].job) {
          result[at] is not :open(_) or result[other] is not :open(_)
        }
      }
    }
  }

  // A one-off job stays until it's ticked, and never comes back.
  claim if succeeds {
    every at, item in pot.items {
      if not item.job.is_recurring() {
        if item.is_ticked { result[at] is :finished } else { result[at] is :open(_) }
      }
    }
  }

  // Only watering in the open is ever marked as postponed for rain.
  claim if succeeds {
    every at, item in pot.items {
      if result[at] is :open(:postponed(_, _, :rain)) {
        item.job.is_watering() and not pot.is_covered
      }
    }
  }

  claim if succeeds {
    every at, item in pot.items {
      if result[at] is :open(status) { respects_pauses(status, item.job, pot, today) }
    }
  }

  // Each open checkbox has its own job's status, so what's proved of that holds of the outcomes.
  claim if succeeds {
    firsts = first_occurrences(pot.items)
    standings = standings_of(pot.items, firsts, today)
    completions = completions_in(pot, today)
    every at, item in pot.items {
      if is_kept(item, firsts[at] == at) {
        wet_days = rain.days_for(pot.need_for(item.job))
        open_status(item.job, pot, standings[at], completions, wet_days, today) returns _
          and result[at]
            == :open(open_status(item.job, pot, standings[at], completions, wet_days, today))
      } else {
        result[at] == if item.is_ticked { :finished } else { :merged(firsts[at]) }
      }
    }
  }

  // This lets the lemmas about outcomes use these helpers' claims.
  claim if succeeds {
    first_occurrences(pot.items) returns _
      and standings_of(pot.items, first_occurrences(pot.items), today) returns _
      and completions_in(pot, today) returns _
  }

  firsts = first_occurrences(pot.items)
  standings = standings_of(pot.items, firsts, today)
  completions = completions_in(pot, today)

  var outcomes = List<Outcome>()
  for at, item in pot.items {
    invariant outcomes.size == at

    invariant every done in 0..at {
      job = pot.items[done].job
      if job.is_recurring() {
        (outcomes[done] is :open(_)) == (firsts[done] == done)
          and outcomes[done] is not :open(:undated)
      } else if pot.items[done].is_ticked {
        outcomes[done] is :finished
      } else {
        outcomes[done] is :open(_)
      }
    }

    // Without this, the proof about pauses has been lost to unrelated edits.
    invariant every done in 0..at {
      if outcomes[done] is :open(status) {
        respects_pauses(status, pot.items[done].job, pot, today)
      }
    }

    if is_kept(item, firsts[at] == at) {
      wet_days = rain.days_for(pot.need_for(item.job))
      outcomes.push(:open(open_status(item.job, pot, standings[at], completions, wet_days, today)))
    } else {
      outcomes.push(if item.is_ticked { :finished } else { :merged(firsts[at]) })
    }
  }

  outcomes
}

fn is_kept(item: Item, is_first: Bool) -> Bool {
  if item.job.is_recurring() { is_first } else { not item.is_ticked }
}

// She isn't given a date in a pause, or asked to catch up during one.
spec fn respects_pauses(status: Status, job: Job, pot: Pot, today: Day) -> Bool {
  due = status.due_day() else return true
  not rests(pot, job, due) and (due > today or not rests(pot, job, today))
}

// A postponement passes over no day to come on which she could do the job, and needs to.
spec fn resumes_promptly(status: Status, job: Job, pot: Pot, last_rain: Day?, today: Day) -> Bool {
  :postponed(planned, until, _) = status else return true
  every day in max(planned, today)..until {
    rests(pot, job, day)
      or (job.rule is :weekly(weekdays) and not calendar.falls_on(day, weekdays))
      or (job.is_watering() and not pot.is_covered and is_wet(job.rule, last_rain, day))
  }
}

spec fn is_wet(rule: Rule, last_rain: Day?, day: Day) -> Bool {
  rain = last_rain else return false
  match rule {
    :interval(interval) => day < rain + interval
    :after_rain(gap) => day <= rain or day < rain + gap
    :once | :weekly(_) | :after_job(_, _) => day <= rain + 1
  }
}

spec fn rests(pot: Pot, job: Job, day: Day) -> Bool {
  is_paused(job.pauses, day) or (job.is_recurring() and is_paused(pot.pauses, day))
}

spec fn is_same_job(a: Job, b: Job) -> Bool {
  a.key == b.key
    and a.rule == b.rule
    and a.pauses == b.pauses
    and a.marker == b.marker
    and a.need == b.need
}

// Returns, for each item, the index of the first with the same identity.
fn first_occurrences(items: [Item]) -> List<Size> {
  claim result.size == items.size
  claim every at, first in result {
    first <= at and result[first] == first and is_same_job(items[at].job, items[first].job)
  }

  claim every at in 0..items.size {
    every other in 0..at {
      if is_same_job(items[at].job, items[other].job) { result[at] != at }
    }
  }

  var seen = Map<Identity, Size>(), firsts = List<Size>()
  for at, item in items {
    invariant firsts.size == at
    invariant every key, first in seen {
      first < at and items[first].job.identity() == key and firsts[first] == first
    }

    invariant every done in 0..at {
      firsts[done] <= done and seen.get(items[done].job.identity()) == firsts[done]
    }

    firsts.push(seen.get_or_insert(item.job.identity(), at))
  }

  firsts
}

// Returns each item's standing. A recurring job's first item speaks for all its occurrences.
fn standings_of(items: [Item], firsts: [Size], today: Day) -> List<Standing> {
  proved require firsts.size == items.size
  proved require every at, first in firsts {
    first <= at and is_same_job(items[at].job, items[first].job)
  }

  claim result.size == items.size

  // It comes from one of the job's own lines, and no other line of that job outranks it.
  claim every at, item in items {
    result[at] == standing_of(item, today)
      or (item.job.is_recurring() and any other in items {
        is_same_job(item.job, other.job) and result[at] == standing_of(other, today)
      })
  }

  claim every at, item in items {
    if item.job.is_recurring() { not standing_of(item, today).outranks(result[firsts[at]]) }
  }

  var standings = items.map(item => standing_of(item, today))
  for at, item in items {
    own = standing_of(item, today)
    if item.job.is_recurring() and own.outranks(standings[firsts[at]]) {
      standings[firsts[at]] = own
    }
  }

  standings
}

fn standing_of(item: Item, today: Day) -> Standing {
  Standing { status: item.job.status, ticked: item.done_on(today) }
}

// The latest tick counts, or if there's none, the earliest date.
fn Standing.outranks(self, other: Standing) -> Bool {
  if other.ticked is some(theirs) { return @ticked is some(ours) and ours > theirs }
  if @ticked is not none { return true }
  ours = @status.planned_day() else return false
  other.status.planned_day() is not some(theirs) or ours < theirs
}

// Whether the history or a tick says that the job with this name was done on that day.
spec fn was_done(pot: Pot, key: [Text], day: Day, today: Day) -> Bool {
  is_in_history(pot.history, key, day) or is_ticked_for(pot.items, key, day, today)
}

spec fn is_in_history(history: [Entry], key: [Text], day: Day) -> Bool {
  any entry in history { entry.key == key and entry.day == day }
}

spec fn is_ticked_for(items: [Item], key: [Text], day: Day, today: Day) -> Bool {
  any item in items {
    item.is_ticked and item.job.key == key and (item.job.done else today) == day
  }
}

spec fn lists(completions: Completions, key: List<Text>, day: Day) -> Bool {
  completions.get(key) is some(days) and days.has(day)
}

fn completions_in(pot: Pot, today: Day) -> Completions {
  claim every key: List<Text>, day: Day {
    lists(result, key, day) == was_done(pot, key, day, today)
  }

  var completions = Completions()
  for at, entry in pot.history {
    invariant every key: List<Text>, day: Day {
      lists(completions, key, day) == is_in_history(pot.history[..at], key, day)
    }

    add_completion(edit completions, entry.key, entry.day)
  }

  for at, item in pot.items {
    invariant every key: List<Text>, day: Day {
      lists(completions, key, day)
        == (is_in_history(pot.history, key, day) or is_ticked_for(pot.items[..at], key, day, today))
    }

    if item.done_on(today) is some(day) { add_completion(edit completions, item.job.key, day) }
  }

  completions
}

fn add_completion(edit completions: Completions, name: List<Text>, done: Day) {
  claim every key: List<Text>, day: Day {
    lists(completions, key, day)
      == (lists(old completions, key, day) or (key == name and day == done))
  }

  completions.get_or_insert(name, []).push(done)
}

// What a job's open checkbox says after this run. Every date that's written comes from here.
// From here on, `rain` is only the days that count for this job.
fn open_status(
  job: Job,
  pot: Pot,
  standing: Standing,
  completions: Completions,
  rain: [Day],
  today: Day,
) -> Status {
  claim if succeeds and job.is_recurring() { result is not :undated }
  claim if succeeds and result is :postponed(_, _, :rain) {
    job.is_watering() and not pot.is_covered
  }

  claim if succeeds { respects_pauses(result, job, pot, today) }

  // An open job keeps its planned day, unless that came from one sowing and she has just ticked an
  // earlier one that it's still owed. It's never due before the day that it's planned for.
  claim if succeeds and standing.ticked is none and standing.status.planned_day() is some(planned) {
    result.planned_day() is some(next)
      and result.due_day() is some(due)
      and due >= next
      and (next == planned or is_earlier_turn(job, pot, completions, planned, next, today))
  }

  // It never passes over such a turn.
  claim if succeeds and standing.ticked is none and standing.status.planned_day() is some(planned) {
    every turn: Day {
      if is_earlier_turn(job, pot, completions, planned, turn, today) {
        result.planned_day() is some(next) and next <= turn
      }
    }
  }

  // A new date for a job that follows another counts from a day on which that one was done.
  claim if succeeds
      and job.rule is :after_job(gap, _)
      and standing.ticked is not none
      and result.planned_day() is some(next) {
    any key: List<Text>, day: Day {
      job.follows(key) and lists(completions, key, day) and next == day + gap
    }
  }

  // One for a job that follows rain counts from a day of rain.
  claim if succeeds
      and job.rule is :after_rain(gap)
      and (standing.ticked is not none or standing.status.planned_day() is none)
      and result.planned_day() is some(next) {
    any day: Day { rain.has(day) and next == day + gap }
  }

  // A pot in the open isn't watered on a day of rain.
  claim if succeeds and job.is_watering() and not pot.is_covered and rain.last() is some(last) {
    result.due_day() is not some(due) or due > last
  }

  claim if succeeds { resumes_promptly(result, job, pot, rain.last(), today) }

  postpone(job, pot, plan(job, pot, standing, completions, rain, today), rain.last(), today)
}

// Whether a job that this one follows is ticked for that day.
spec fn is_event_ticked(items: [Item], job: Job, day: Int, today: Day) -> Bool {
  any item in items {
    item.is_ticked and job.follows(item.job.key) and (item.job.done else today) == day
  }
}

spec fn is_earlier_turn(
  job: Job,
  pot: Pot,
  completions: Completions,
  planned: Day,
  turn: Day,
  today: Day,
) -> Bool {
  :after_job(gap, _) = job.rule else return false
  turn < planned
    and is_event_ticked(pot.items, job, turn - gap, today)
    and (any key: List<Text>, day: Day {
      job.follows(key) and lists(completions, key, day) and planned == day + gap
    })
    and every day: Day {
      if lists(completions, job.key, day) { day < turn }
    }
}

// A sowing that she ticks late goes ahead of the later one that has dated the job.
fn after_late_ticks(
  job: Job,
  pot: Pot,
  standing: Standing,
  completions: Completions,
  today: Day,
) -> Standing {
  claim result.ticked == standing.ticked
  claim if every item in pot.items { not (item.is_ticked and job.follows(item.job.key)) } {
    result == standing
  }

  claim if standing.status.planned_day() is some(planned) {
    every turn: Day {
      if is_earlier_turn(job, pot, completions, planned, turn, today) {
        result.status.planned_day() is some(next) and next <= turn
      }
    }
  }

  claim if standing.status.planned_day() is some(planned) {
    result.status.planned_day() is some(next)
      and (next == planned or is_earlier_turn(job, pot, completions, planned, next, today))
  }

  :after_job(gap, _) = job.rule else return standing
  ticked = ticked_events(job, pot, today)
  prove ticked.is_empty() or ticked.has(ticked[0])
  if ticked.is_empty() { return standing }

  planned = standing.status.planned_day() else return standing
  done: [Day] = completions.get(job.key) else []
  day = follow.earliest_turn(followed_days(job, completions), ticked, gap, planned, done.max())
  Standing { ..standing, status: :due(day) }
}

fn ticked_events(job: Job, pot: Pot, today: Day) -> List<Day> {
  claim every day: Day {
    result.has(day) == is_event_ticked(pot.items, job, day, today)
  }

  var days = List<Day>()
  for item in pot.items {
    if item.done_on(today) is some(day) and job.follows(item.job.key) { days.push(day) }
  }

  days
}

// Late ticks aside, a date that's on an open line stands, since she may have chosen it herself.
fn plan(
  job: Job,
  pot: Pot,
  written: Standing,
  completions: Completions,
  rain: [Day],
  today: Day,
) -> Status {
  // A job only waits if the one that it follows hasn't been done since it last counted.
  claim if succeeds and result is :waiting(counted) {
    every key: List<Text>, day: Day {
      if job.follows(key) and lists(completions, key, day) { not follow.is_new(day, counted) }
    }
  }

  standing = after_late_ticks(job, pot, written, completions, today)
  if standing.ticked is none and standing.status.planned_day() is some(day) { return :due(day) }

  done_days: [Day] = completions.get(job.key) else []
  last_done = done_days.max()
  match job.rule {
    :once => :undated
    :interval(interval) => :due(schedule.first_by_interval(interval, last_done, today))
    :weekly(weekdays) => if standing.ticked is some(ticked) and last_done is some(done) {
      served = standing.status.day_served_by(done)
      :due(schedule.next_by_weekday(weekdays, done, served, last_other(done_days, ticked)))
    } else {
      :due(schedule.first_by_weekday(weekdays, last_done, today))
    }
    :after_job(gap, _) => {
      ripe_after = gap  // Doing it once takes care of every sowing whose turn has come.
      own_days = own_done_days(job, pot, done_days)
      plan_after(followed_days(job, completions), gap, ripe_after, standing, last_done, own_days)
    }
    :after_rain(gap) => {
      ripe_after = min(gap, 1)  // Doing it once takes care of all the rain before that day.
      own_days = own_done_days(job, pot, done_days)
      plan_after(rain, gap, ripe_after, standing, last_done, own_days)
    }
  }
}

// When the job was last done, apart from this tick.
fn last_other(done_days: [Day], ticked: Day) -> Day? {
  var others = copy done_days
  if others.find(ticked) is some(at) { _ = others.swap_remove(at) }
  others.max()
}

// The history only has names, so if another job has this one's, no day is known to be its own.
fn own_done_days(job: Job, pot: Pot, done_days: [Day]) -> List<Day> {
  has_namesake = pot.items.any(it => it.job.key == job.key and it.job.identity() != job.identity())
  if has_namesake { [] } else { done_days }
}

// The days on which the jobs that this one follows were done.
fn followed_days(job: Job, completions: Completions) -> List<Day> {
  claim every day: Day {
    result.has(day) == any key: List<Text> { job.follows(key) and lists(completions, key, day) }
  }

  var events = List<Day>()
  for key, days in completions {
    invariant every day: Day {
      events.has(day) == any seen: List<Text> {
        not _rest.has(seen) and job.follows(seen) and lists(completions, seen, day)
      }
    }

    if job.follows(key) { events.extend(days) }
  }

  events
}

// Dates a job that follows events. A tick takes care of each one that's `ripe_after` days old.
fn plan_after(
  events: [Day],
  gap: Gap,
  ripe_after: Gap,
  standing: Standing,
  last_done: Day?,
  own_days: [Day],
) -> Status {
  claim if succeeds and result is :waiting(counted) {
    every day: Day {
      if events.has(day) { not follow.is_new(day, counted) }
    }
  }

  before_tick = match standing.status {
    :undated => follow.first_status(events, gap, last_done)
    :waiting(counted) => follow.after_next_event(events, gap, counted)
    :due(_) | :postponed(_, _, _) => standing.status
  }

  if standing.ticked is none { return before_tick }
  planned = before_tick.planned_day() else return before_tick
  done = last_done else panic("a ticked job has a completion")
  follow.after_next_event(
    events,
    gap,
    follow.counted_by_tick(events, gap, ripe_after, planned, done, own_days),
  )
}

// This starts again from the planned day in each run, so correcting the notes undoes it.
fn postpone(job: Job, pot: Pot, planned: Status, last_rain: Day?, today: Day) -> Status {
  claim if succeeds and planned is not :postponed(_, _, _) {
    resumes_promptly(result, job, pot, last_rain, today)
  }

  claim if succeeds and planned is :due(_) and job.is_watering() and not pot.is_covered {
    last_rain is not some(last) or (result.due_day() is some(due) and due > last)
  }

  :due(day) = planned else return planned
  var until = day
  if job.is_watering() and not pot.is_covered and last_rain is some(rain) {
    until = schedule.after_rainfall(job.rule, day, rain)
  }

  resumed = schedule.after_pauses(job.rule, pot.pauses_for(job), until, today)
  if resumed != until { return :postponed(day, resumed, :pause) }
  if until == day { planned } else { :postponed(day, until, :rain) }
}

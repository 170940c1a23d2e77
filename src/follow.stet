// Jobs that follow an event, such as a sowing or a day of rain. Events are days, in any order.
import ./calendar { Day, Gap, plus }
import ./status { Status }

// Dates the job from the oldest event that it hasn't been done for. So a second sowing, or more
// rain, waits its turn and never pushes the first one back.
pub fn after_next_event(events: [Day], gap: Gap, counted: Day?) -> Status {
  claim if succeeds {
    match result {
      :due(day) => any event in events { is_new(event, counted) and day == event + gap }
      :waiting(still) => still == counted and not events.any(event => is_new(event, counted))
      else => false
    }
  }

  claim if succeeds and result is :due(day) {
    every event in events {
      if is_new(event, counted) { day <= event + gap }
    }
  }

  oldest = events.filter(event => counted is not some(last) or event > last).min()
  if oldest is some(event) { :due(plus(event, gap)) } else { :waiting(counted) }
}

pub spec fn is_new(event: Day, counted: Day?) -> Bool { counted is not some(last) or last < event }

// A job that she has just written counts from the latest event, and not from last year's.
pub fn first_status(events: [Day], gap: Gap, last_done: Day?) -> Status {
  latest = events.max() else return :waiting(none)
  due = plus(latest, gap)
  if last_done is some(done) and done >= due { :waiting(latest) } else { :due(due) }
}

// The day that a job is planned for once the `ticked` events, which are among `events`, have had
// their say. A date that no event gives is one that she chose, so it stays.
pub fn earliest_turn(events: [Day], ticked: [Day], gap: Gap, planned: Day, last_done: Day?) -> Day {
  claim result == planned
    or (result < planned
      and (last_done is not some(done) or done < result)
      and (any event in events { planned == event + gap })
      and (any event in ticked { result == event + gap }))

  claim if any event in events { planned == event + gap } {
    every event in ticked {
      if last_done is not some(done) or done < event + gap { result <= event + gap }
    }
  }

  if not events.any(event => event + gap == planned) { return planned }
  var earliest = planned
  for event in ticked {
    turn = event + gap
    if turn < earliest and (last_done is not some(done) or done < turn) { earliest = turn }
  }

  earliest
}

// Returns the last event that a tick takes care of. That's the one that its planned day came from,
// or any later one that's at least `ripe_after` days old, so a long absence leaves no backlog.
// `own_days` are the days on which this job is known to have been done.
pub fn counted_by_tick(
  events: [Day],
  gap: Gap,
  ripe_after: Gap,
  planned: Day,
  done: Day,
  own_days: [Day],
) -> Day? {
  // A tick never uses up an event that came after it.
  claim if result is some(counted) { counted <= done and events.has(counted) }

  // It uses up at most one event whose turn hasn't come.
  claim if result is some(counted) {
    every event in events {
      if event < counted { event + gap <= planned or event + ripe_after <= done }
    }
  }

  // It uses up every event that's ripe.
  claim every event in events {
    if event + ripe_after <= done { result is some(counted) and event <= counted }
  }

  past = events.filter(event => event <= done)

  // She may have moved the date by hand, so it needn't match an event exactly. If an earlier event
  // hasn't had its turn, she has put that one off, and hasn't brought the nearest one forward.
  nearest = try past.min_by(event => ((event + gap - planned).abs(), event))
  is_put_off = nearest + gap > planned
    and next_in_turn(past, ripe_after, own_days.filter(day => day < done)) is some(next)
    and next < nearest
  through = if is_put_off { nearest - 1 } else { nearest }
  past.filter(event => event <= through or event + ripe_after <= done).max()
}

// Returns the oldest event that the job hasn't been done for. Each time that it's done takes the
// oldest that's left, and any others that are ripe.
fn next_in_turn(events: [Day], ripe_after: Gap, own_days: [Day]) -> Day? {
  var left = events.sorted().reversed()
  for done in own_days.sorted() {
    oldest = try left.last()
    if oldest > done { continue }
    while left.last() is some(event) and (event == oldest or event + ripe_after <= done) {
      _ = left.pop()
    }
  }

  left.last()
}

expect after_next_event([20, 10, 5], 3, 5) == :due(13)
expect after_next_event([5], 3, 5) == :waiting(5)
expect first_status([20, 10], 3, 12) == :due(23)
expect first_status([20, 10], 3, 23) == :waiting(20)
expect counted_by_tick([0, 14, 28], 30, 30, planned: 30, done: each(25, 30, 43), own_days: []) == 0
expect counted_by_tick([0, 14, 28], 30, 30, planned: 30, done: 44, own_days: []) == 14
expect counted_by_tick([10], 3, 3, planned: 13, done: 9, own_days: []) is none
expect next_in_turn([28, 0, 14, 0], 30, own_days: [25, -5]) == 14
expect next_in_turn([28, 0, 14, 0], 30, own_days: [44]) == 28

// The part of an open job's line that the program keeps up to date.
import ./calendar { Day, show }
import ./words { Words }

pub type Cause = rain | pause

pub type Status =
  | undated
  | due(Day)
  | postponed(planned: Day, until: Day, Cause)
  | waiting(counted: Day?)  // for an event that's later than the last one that it was done for

// The day that she's asked to do it.
pub fn Status.due_day(self) -> Day? {
  match self {
    :due(day) | :postponed(_, day, _) => day
    :undated | :waiting(_) => none
  }
}

// The day that it would be due if nothing had postponed it.
pub fn Status.planned_day(self) -> Day? {
  match self {
    :due(day) | :postponed(day, _, _) => day
    :undated | :waiting(_) => none
  }
}

// The day that a tick on `done` stands in for. Once the planned day has come, that's the day that
// the job was postponed to.
pub fn Status.day_served_by(self, done: Day) -> Day? {
  if @planned_day() is some(planned) and done < planned { planned } else { @due_day() }
}

pub fn Status.text(self) -> Text? {
  match self {
    :undated => none
    :waiting(none) => "waiting"
    :waiting(some(counted)) => "waiting (last counted {show(counted)})"
    :due(day) => "due {show(day)}"
    :postponed(planned, until, cause) => {
      delay = if until - planned == 1 { "1 day" } else { "{until - planned} days" }
      "due {show(until)} ({show(planned)} + {delay} for {cause.name})"
    }
  }
}

pub fn read(edit input: Words) -> Status {
  is_waiting = input.peek() == "waiting"
  input.skip()
  if is_waiting { read_waiting(edit input) } else { read_due(edit input) }
}

fn read_waiting(edit input: Words) -> Status {
  if (input.peek(), input.peek(1), input.peek(2)) is not ("(", "last", "counted") {
    return :waiting(none)
  }

  input.skip(3)
  counted = input.read_day()
  _ = input.accept(")")
  :waiting(counted)
}

// Reads `2027-01-09`, which `(2027-01-07 + 2 days for rain)` may follow.
fn read_due(edit input: Words) -> Status {
  if words.leads_to_date(input.peek()) { input.skip() }
  until = input.read_day()
  if input.peek() != "(" or input.peek(2) != "+" { return :due(until) }

  input.skip()
  planned = input.read_day()
  input.skip()
  delay = input.peek().to_int() else fail input.expected("a number of days")
  input.skip()
  is_worded = (input.accept("day") or input.accept("days")) and input.accept("for")
  cause = Cause.from_name(input.peek()) else fail input.expected("what postponed it")
  input.skip()
  if not (is_worded and input.accept(")")) { fail input.expected("the end of the postponement") }

  // If the sum no longer adds up, she has changed the date by hand.
  if until - planned == delay { :postponed(planned, until, cause) } else { :due(until) }
}

test "a status reads back as it was written" (written: Status) {
  text = written.text() else return
  if written is :postponed(planned, until, _) and until <= planned { return }  // Never written.
  var input = Words(text)
  expect read(edit input) == written and input.is_at_end()
}

expect Status.postponed(0, 1000, :rain).text() == "due 1972-09-27 (1970-01-01 + 1000 days for rain)"

// What a run tells the gardener: what it changed, and what there is to do.
import printf
import time
import zone
import ./amount
import ./calendar { Day }
import ./job { Job }
import ./notes { Item, Pot }
import ./roll { Outcome }
import ./status { Status }
import ./weather { Rain }

pub type Report { today: Day, changes: List<Text> = [], to_do: List<Text> = [] }

pub fn Report.new(today: Day) -> Report { Report { today } }

pub fn Report.add(edit self, pot: Pot, outcomes: [Outcome], rain: Rain) {
  for at, item in pot.items {
    label = printf.replace_control_chars("{pot.name}: {item.job.name}")
    if item.done_on(@today) is some(day) { @changes.push("{label}: done {long_date(day)}") }
    match outcomes[at] {
      :open(status) => @add_open(label, item, status, top_up(pot, item.job, rain, @today))
      :merged(_) => @changes.push("{label}: merged two open checkboxes")
      :finished => {}
    }
  }
}

pub fn Report.clear_to_do(edit self) { @to_do.clear() }

fn Report.add_open(edit self, label: Str, item: Item, status: Status, had: Text?) {
  if item.is_ticked or status != item.job.status { @changes.push("{label}: {describe(status)}") }

  due = status.due_day() else return
  late = @today - due
  if late < 0 { return }
  var details = List<Text>()
  if late > 0 { details.push("{late.with_noun("day", "days")} late") }
  if had is some(text) { details.push(text) }
  @to_do.push(if details.is_empty() { label } else { "{label} ({details.join(", ")})" })
}

// Says how much of a watering the rain has done, if it fell short.
fn top_up(pot: Pot, job: Job, rain: Rain, today: Day) -> Text? {
  need = pot.need_for(job)
  had = try rain.short_of(need, today)
  if pot.is_covered or not job.is_watering() { return none }
  "had {amount.show(had)} of {amount.show(need)} mm"
}

fn describe(status: Status) -> Text {
  match status {
    :undated => "no date"
    :waiting(_) => "waiting"
    :due(day) => "due {long_date(day)}"
    :postponed(_, until, cause) => "postponed to {long_date(until)} for {cause.name}"
  }
}

fn long_date(day: Day) -> Text {
  "{zone.format("%a", time.Date.from_day_number(day).start_of_day())} {calendar.show(day)}"
}

pub fn Report.lines(self) -> List<Text> {
  var lines = copy @changes
  if not lines.is_empty() { lines.push("") }
  if @to_do.is_empty() { return lines + ["Nothing to do on {long_date(@today)}."] }
  lines + ["To do on {long_date(@today)}:"] + @to_do.map(line => "  {line}")
}

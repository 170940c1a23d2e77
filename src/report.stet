// What a run tells the gardener: what it changed, and what there is to do.
import printf
import time
import zone
import ./calendar { Day }
import ./notes { Item, Pot }
import ./roll { Outcome }
import ./status { Status }

pub type Report { today: Day, changes: List<Text> = [], to_do: List<Text> = [] }

pub fn Report.new(today: Day) -> Report { Report { today } }

pub fn Report.add(edit self, pot: Pot, outcomes: [Outcome]) {
  for at, item in pot.items {
    label = printf.replace_control_chars("{pot.name}: {item.job.name}")
    if item.done_on(@today) is some(day) { @changes.push("{label}: done {long_date(day)}") }
    match outcomes[at] {
      :open(status) => @add_open(label, item, status)
      :merged(_) => @changes.push("{label}: merged two open checkboxes")
      :finished => {}
    }
  }
}

pub fn Report.clear_to_do(edit self) { @to_do.clear() }

fn Report.add_open(edit self, label: Str, item: Item, status: Status) {
  if item.is_ticked or status != item.job.status { @changes.push("{label}: {describe(status)}") }

  due = status.due_day() else return
  late = @today - due
  if late == 0 { @to_do.push(label) }
  if late > 0 {
    @to_do.push("{label} ({late.with_noun("day", "days")} late)")
  }
}

fn describe(status: Status) -> Text {
  match status {
    :undated => "no date"
    :waiting(_) => "waiting"
    :due(day) => "due {long_date(day)}"
    :postponed(_, until, cause) => "postponed to {long_date(until)} for {cause.name}"
  }
}

fn long_date(day: Day) -> Text {
  "{zone.format("%a", time.Date.from_day_number(day).start_of_day())} {calendar.show(day)}"
}

pub fn Report.lines(self) -> List<Text> {
  var lines = copy @changes
  if not lines.is_empty() { lines.push("") }
  if @to_do.is_empty() { return lines + ["Nothing to do on {long_date(@today)}."] }
  lines + ["To do on {long_date(@today)}:"] + @to_do.map(line => "  {line}")
}

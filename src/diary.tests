// Plays months of gardening through the program, beside a model that lives through each day in
// turn, and compares what the two say there is to do.
import time
import ./garden

const first_notes = """
  # Methi
  - [ ] Water every 3 days
  - [ ] Weed every Mon and Thu
  - [ ] Feed every 2 weeks, pause Jun-Sep
  - [ ] Sow every 20 days
  - [ ] Thin 10 days after sowing
  - [ ] Drain 1 day after rain
  # Fern (covered)
  - [ ] Water fern every 3 days
  # Rain

  """

table Chore  | label: Str                   | checkbox: Str {
  water      | "Methi: Water"               | "Water,"
  weed       | "Methi: Weed"                | "Weed,"
  feed       | "Methi: Feed"                | "Feed,"
  sow        | "Methi: Sow"                 | "Sow,"
  thin       | "Methi: Thin"                | "Thin,"
  drain      | "Methi: Drain"               | "Drain,"
  water_fern | "Fern (covered): Water fern" | "Water fern,"
}

// Each job's countdowns, in days. It's due when one of them has run out.
type Model { date: time.Date, countdowns: Map<Chore, List<Int>> }

fn Model.is_due(self, chore: Chore) -> Bool { @countdowns[chore].any(left => left <= 0) }

fn Model.next_day(edit self, is_raining: Bool) {
  @date = @date.plus_days(1) else panic("the diary is short")
  for chore in Chore.all {
    @countdowns[chore] = @countdowns[chore].map(left => left - 1)
  }

  if @date.weekday() is 1 | 4 { @countdowns[:weed] = [0] }
  if 6 <= @date.month <= 9 and @is_due(:feed) { @countdowns[:feed] = [1] }
  if is_raining {
    @countdowns[:water] = [3]
    @countdowns[:drain].push(1)
  }
}

fn Model.finish(edit self, chore: Chore) {
  @countdowns[chore].retain(left => left > 0)
  match chore {
    :water | :water_fern => @countdowns[chore] = [3]
    :feed => @countdowns[chore] = [14]
    :sow => {
      @countdowns[chore] = [20]
      @countdowns[:thin].push(10)
    }
    :weed | :thin | :drain => {}
  }
}

type Absence = Int where 0 <= it <= 150

// Some days pass, with or without rain on the first of them. Then she does those of her chosen
// jobs that are due, and runs the program.
data Visit { absence: Absence, has_rained: Bool, chosen: List<Chore> }

fn without_lateness(line: Str) -> Str {
  if line.ends_with("late)") { line.cut_last_text(" (").0 } else { line }
}

test "the to-do list matches a day-by-day model" (visits: List<Visit>) {
  var model = Model {
    date: time.Date { year: 2027, month: 5, day: 3 },  // It's a Monday.
    countdowns: Map.of(Chore.all, chore => (chore, if chore is :thin | :drain { [] } else { [0] })),
  }

  var text = garden.roll_forward(first_notes, model.date.day_number()).text
  for visit in visits {
    for passed in 0..visit.absence {
      is_raining = visit.has_rained and passed == 0
      model.next_day(is_raining)
      if is_raining { text += "- {model.date}\n" }
    }

    for chore in visit.chosen {
      if not model.is_due(chore) { continue }
      model.finish(chore)
      text = text.replace_first("[ ] {chore.checkbox}", "[x] {chore.checkbox}")
    }

    rolled = garden.roll_forward(text, model.date.day_number())
    text = rolled.text
    to_do = rolled.report.filter_map(line => without_lateness(try line.strip_prefix("  ")))
    expect to_do == Chore.all.filter(chore => model.is_due(chore)).map(chore => chore.label)
    expect rolled.problems.is_empty()
    expect text.count("[ ]") == Chore.all.size
  }
}

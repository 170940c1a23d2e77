// Plays months of gardening through the program, beside a model that lives through each day in
// turn, and compares the dates and the to-do lists of the two. The model uses none of its code.
import time { Date, DayNumber }
import ./garden

// The checkboxes are in the order of `Chore`.
const first_notes = """
  # Rain
  # Methi
  - [ ] Water every 3 days
  - [ ] Water deeply every Tue and Sat
  - [ ] Weed every Mon and Thu
  - [ ] Feed every 2 weeks, pause Jun-Sep
  - [ ] Mulch after watering, every 2 weeks
  - [ ] Sow every 20 days
  - [ ] Thin 10 days after sowing
  - [ ] Water seedlings 5 days after sowing
  - [ ] Drain 1 day after rain
  # Bulbs (pause 20 Dec-10 Jan)
  ## Lily
  - [ ] Water every Mon and Thu
  - [ ] Feed every 5 days, pause 15 Feb-Mar
  - [ ] Spray 3 days after rain
  - [ ] Water deeply 4 days after rain
  # Fern (covered)
  - [ ] Water every 3 days
  - [ ] Water deeply every Tue and Sat, pause Nov-Feb
  # Trees (needs 10 mm)
  ## Lemon
  - [ ] Water every 3 days
  - [ ] Water deeply every Tue and Sat, needs 4.5 mm, pause 20 Dec-10 Jan
  - [ ] Drain 1 day after rain
  - [ ] Spray 2 days after rain, needs 20 mm
  ## Palm (covered)
  - [ ] Water 4 days after rain

  """

type Timing = days(Int) | weekdays(Int, Int) | after_sowing(Int) | after_rain(Int)
type Rest = no_rest | monsoon | new_year | new_year_and_spring | winter

// `wet_days` is for how many days rain does the job for her, counting the day that it falls.
table Chore  | label: Str                     | timing: Timing    | wet_days: Int | rest: Rest {
  water      | "Methi: Water"                 | :days(3)          | 3             | :no_rest
  soak       | "Methi: Water deeply"          | :weekdays(2, 6)   | 2             | :no_rest
  weed       | "Methi: Weed"                  | :weekdays(1, 4)   | 0             | :no_rest
  feed       | "Methi: Feed"                  | :days(14)         | 0             | :monsoon
  mulch      | "Methi: Mulch after watering"  | :days(14)         | 0             | :no_rest
  sow        | "Methi: Sow"                   | :days(20)         | 0             | :no_rest
  thin       | "Methi: Thin"                  | :after_sowing(10) | 0             | :no_rest
  sprinkle   | "Methi: Water seedlings"       | :after_sowing(5)  | 2             | :no_rest
  drain      | "Methi: Drain"                 | :after_rain(1)    | 0             | :no_rest
  water_lily | "Lily: Water"                  | :weekdays(1, 4)   | 2             | :new_year
  feed_lily  | "Lily: Feed"                   | :days(5)          | 0             | :new_year_and_spring
  spray_lily | "Lily: Spray"                  | :after_rain(3)    | 0             | :new_year
  soak_lily  | "Lily: Water deeply"           | :after_rain(4)    | 4             | :new_year
  water_fern | "Fern (covered): Water"        | :days(3)          | 0             | :no_rest
  soak_fern  | "Fern (covered): Water deeply" | :weekdays(2, 6)   | 0             | :winter
  water_tree | "Lemon: Water"                 | :days(3)          | 3             | :no_rest
  soak_tree  | "Lemon: Water deeply"          | :weekdays(2, 6)   | 2             | :new_year
  drain_tree | "Lemon: Drain"                 | :after_rain(1)    | 0             | :no_rest
  spray_tree | "Lemon: Spray"                 | :after_rain(2)    | 0             | :no_rest
  water_palm | "Palm (covered): Water"        | :after_rain(4)    | 0             | :no_rest
}

fn name_of(chore: Chore) -> Str { chore.label.cut_text(": ").1 else panic("a label has a pot") }

// The model measures rain in tenths of a millimetre.
table need_of(chore: Chore) -> Int? {
  :water_tree or :water_palm => 100
  :soak_tree                 => 45
  :spray_tree                => 200
  else                       => none
}

table Shower | text: Str          | tenths: Int {
  unmeasured | ""                 | 0
  range      | " 20-30 mm"        | 0
  drizzle    | " 0.1mm"           | 1
  light      | " 4.4"             | 44
  steady     | " 5.6 mm, evening" | 56
  heavy      | " 1 cm"            | 100
  storm      | " 19.9 mm"         | 199
}

fn date_of(day: DayNumber) -> Date { Date.from_day_number(day) }

fn Rest.covers(self, date: Date) -> Bool {
  (month, day) = (date.month, date.day)
  match self {
    :no_rest => false
    :monsoon => month is 6..=9
    :winter => month is 11 | 12 | 1 | 2
    :new_year => (month, day) is (12, 20..=31) | (1, 1..=10)
    :new_year_and_spring => Rest.new_year.covers(date) or (month, day) is (2, 15..=29) | (3, _)
  }
}

fn Timing.allows(self, day: DayNumber) -> Bool {
  self is not :weekdays(a, b) or [a, b].has(date_of(day).weekday())
}

fn Timing.days_after(self, day: DayNumber) -> List<Int> {
  List.filled_by(14, ahead => day + 1 + ahead).filter(it => @allows(it))
}

// How one chore is getting on.
data Progress {
  planned: DayNumber? = none,
  due_since: DayNumber? = none,
  last_rain: DayNumber? = none,  // that was enough for it
  was_held: Bool = false,        // by rain or a pause
  written: DayNumber? = none,    // the date that she can see on its line
  turns: List<DayNumber> = [],   // when each sowing or rain calls for it
  cleared: DayNumber? = none,    // the weekday that she last did it early for
  last_done: DayNumber? = none,
  last_tick: (DayNumber, DayNumber)? = none,  // since the last run: when done, and when planned
}

fn Progress.live_through(edit self, chore: Chore, day: DayNumber) {
  if @planned is not some(planned) or day < planned { return }
  is_wet = @last_rain is some(rain) and day - rain < chore.wet_days
  if is_wet or chore.rest.covers(date_of(day)) {
    @due_since = none
    @was_held = true
  } else if @due_since is none and (chore.timing.allows(day) or not @was_held) {
    @due_since = day
  }
}

fn Progress.plan(edit self, planned: DayNumber?) {
  self = Progress { ..self, planned, due_since: none, was_held: false }
}

fn Progress.add_turn(edit self, day: DayNumber) {
  @turns.push(day)
  if @planned is none { @plan(day) }
}

fn Progress.finish(edit self, timing: Timing, today: DayNumber) {
  planned = @planned else panic("she only does a chore that has a date")
  @last_done = today
  @last_tick = (today, planned)
  match timing {
    :days(gap) => @plan(today + gap)
    :weekdays(_, _) => {
      coming = timing.days_after(today)
      is_early = coming[0] == planned or (planned <= today and @written == coming[0])
      if is_early and not timing.allows(today) { @cleared = coming[0] }
      @plan(coming[if @cleared == coming[0] { 1 } else { 0 }])
    }
    :after_sowing(_) => {
      @turns.retain(turn => turn > planned and turn > today)
      @plan(@turns.first())
    }
    :after_rain(gap) => {
      @turns.retain(turn => turn > planned and turn - gap == today)
      @plan(@turns.first())
    }
  }
}

type Model {
  today: DayNumber,
  chores: Map<Chore, Progress>,
  gauge: Int = 0,
  last_gauge: Int = 0,  // yesterday's
  last_sowing: DayNumber? = none,
}

fn Model.new(today: DayNumber) -> Model {
  var model = Model { today, chores: Map.of(Chore.all, chore => (chore, Progress {})) }
  for chore in Chore.all.filter(it => it.timing is :days(_) | :weekdays(_, _)) {
    var first = today
    while not chore.timing.allows(first) { first += 1 }
    model.move_date(chore, first)
  }

  model
}

fn Model.next_day(edit self, showers: [Shower]) {
  @today += 1
  @last_gauge = @gauge
  @gauge = showers.sum(shower => shower.tenths)
  for chore in Chore.all {
    edit progress = @chores[chore]
    is_raining = if need_of(chore) is some(need) {
      @gauge > 0 and @gauge + @last_gauge >= need
    } else {
      not showers.is_empty()
    }

    if is_raining { progress.last_rain = @today }
    if is_raining and chore.timing is :after_rain(gap) { progress.add_turn(@today + gap) }
    progress.live_through(chore, @today)
  }
}

fn Model.finish(edit self, chore: Chore) {
  @chores[chore].finish(chore.timing, @today)
  if chore is not :sow or @last_sowing == @today { return }
  @last_sowing = @today
  for other in Chore.all {
    :after_sowing(gap) = other.timing else continue

    // One run's ticks have no order within a day, and the sowing counts as the first of them.
    is_cleared = @chores[other].last_tick is some((done, planned))
      and done == @today
      and @today + gap <= planned
    if not is_cleared { @chores[other].add_turn(@today + gap) }
  }
}

// She does every chore of this name, unless it waits, rests, or has just come back from today's.
fn Model.do_round(edit self, name: Str) {
  for chore in Chore.all.filter(it => name_of(it) == name) {
    planned = @chores[chore].planned else continue
    is_back = if chore.timing is :days(gap) { planned - @today == gap } else { planned > @today }
    is_done = @chores[chore].last_done == @today and is_back
    if not is_done and not chore.rest.covers(date_of(@today)) { @finish(chore) }
  }
}

fn Model.write_dates(edit self) {
  for chore in Chore.all {
    @chores[chore].written = @forecast(chore)
    @chores[chore].last_tick = none
  }
}

fn Model.move_date(edit self, chore: Chore, day: DayNumber) {
  edit progress = @chores[chore]
  progress.plan(day)
  progress.written = day
  progress.live_through(chore, @today)

  // Her notes only show that a tick was early by the date that it gave.
  if chore.timing is :weekdays(_, _) and progress.last_done is some(done) {
    coming = chore.timing.days_after(done)
    progress.cleared = if day == coming[1] and not chore.timing.allows(done) {
      coming[0]
    } else {
      none
    }
  }
}

// When the chore fell due, or when it will if there's no more rain.
fn Model.forecast(self, chore: Chore) -> DayNumber? {
  var progress = copy @chores[chore], day = @today
  while progress.planned is not none and progress.due_since is none {
    day += 1
    progress.live_through(chore, day)
  }

  progress.due_since
}

fn Model.to_do(self) -> List<Text> {
  Chore.all.filter_map(chore => {
    late = @today - try @chores[chore].due_since
    had = @top_up(chore)
    and_had = if had is some(text) { ", {text}" } else { "" }
    match late {
      0 => if had is some(text) { "  {chore.label} ({text})" } else { "  {chore.label}" }
      1 => "  {chore.label} (1 day late{and_had})"
      else => "  {chore.label} ({late.with_commas()} days late{and_had})"
    }
  })
}

fn Model.top_up(self, chore: Chore) -> Text? {
  (had, need) = (@gauge + @last_gauge, try need_of(chore))
  if chore.wet_days == 0 or had == 0 or had >= need { return none }
  "had {in_mm(had)} of {in_mm(need)} mm"
}

fn in_mm(tenths: Int) -> Text { "{tenths / 10}.{tenths % 10}".trim_suffix(".0") }

// Her notes beside the model, and what she has done since the last run.
type Diary { model: Model, lines: List<Text>, done: Map<Chore, DayNumber> = Map() }

fn lines_of(text: Str) -> List<Text> { text.lines().map(line => Text(line)) }

// The index of each chore's line.
fn Diary.checkboxes(self) -> List<Int> {
  List.filled_by(@lines.size, at => at).filter(at => @lines[at].starts_with("- ["))
}

fn Diary.pass(edit self, days: Int, rain: [Shower]) {
  for passed in 0..days {
    showers: [Shower] = if passed == 0 { rain } else { [] }
    @model.next_day(showers)

    // Her log is newest first.
    for shower in showers { @lines.insert(1, "- {date_of(@model.today)}{shower.text}") }
  }
}

// She may do a chore early, on time or late.
fn Diary.finish(edit self, chore: Chore) {
  if @done.has(chore) or @model.chores[chore].planned is none { return }
  @done[chore] = @model.today
  @model.finish(chore)
}

fn Diary.move_date(edit self, chore: Chore, day: DayNumber) {
  progress = @model.chores[chore]
  if @done.has(chore) or progress.written is none { return }

  // A turn that's brought forward can look just like the one before it, so follow.tests has those.
  if progress.turns.first() is some(turn) and day < turn { return }

  @model.move_date(chore, day)
  at = @checkboxes()[Int(chore)]
  @lines[at] = "{@lines[at].cut_text(", due").0}, due {date_of(day)}"
}

fn Diary.run_and_compare(edit self, round: Str? = none) {
  today = @model.today
  for chore, day in @done {
    at = @checkboxes()[Int(chore)]
    @lines[at] = @lines[at].replace_first("[ ]", "[x]") + match today - day {
      0 => ""
      1 => ", done yesterday"
      else => ", done {date_of(day)}"
    }
  }

  @done.clear()
  @model.write_dates()
  if round is some(name) {
    @model.do_round(name)
    @model.write_dates()
  }

  rolled = garden.roll_forward(@lines.join("\n"), today, round)
  @lines = lines_of(rolled.text)
  expect rolled.problems.is_empty()
  expect rolled.text.count("[ ]") == Chore.all.size
  expect rolled.report.filter(line => line.starts_with("  ")) == @model.to_do()

  for index, at in @checkboxes() {
    chore = Chore.all[index]
    due = @model.chores[chore].written
    written = @lines[at].cut_text(", due ").1.map(rest => Text(rest.first_bytes(10)))
    expect (chore, written) == (chore, due.map(day => "{date_of(day)}"))
  }
}

type FewDays = Int where 0 <= it <= 4
type Fortnight = Int where 0 <= it <= 14
type Months = Int where 0 <= it <= 150
type Absence = overnight | short(FewDays) | long(Months)
type Weather = dry | once(Shower) | twice(Shower, Shower)

// Some days pass, with or without rain on the first of them. Then she does some chores and moves
// some dates. If she doesn't run the program, her ticks get their `done` dates at a later visit.
data Visit {
  absence: Absence,
  weather: Weather,
  does_all_due: Bool,
  chosen: List<Chore>,
  moved: List<(Chore, Fortnight)>,
  is_run: Bool,
  round: Chore?,  // whose name she gives to `--done`, if she runs it
}

// Each is shortly before a pause begins or ends.
table Start       | date: Str {
  before_monsoon  | "2027-05-03"
  in_monsoon      | "2027-09-25"
  before_new_year | "2027-12-15"
  in_new_year     | "2028-01-04"
  before_leap_day | "2028-02-13"
}

test "the dates and the to-do list match a day-by-day model" (start: Start, visits: List<Visit>) {
  first_day = Date.parse(start.date) else panic("a start is a real date")
  var diary = Diary { model: Model(first_day.day_number()), lines: lines_of(first_notes) }
  diary.run_and_compare()
  for visit in visits {
    days = match visit.absence {
      :overnight => 1
      :short(few) => few
      :long(many) => many
    }

    match visit.weather {
      :dry => diary.pass(days, [])
      :once(shower) => diary.pass(days, [shower])
      :twice(first, second) => diary.pass(days, [first, second])
    }

    due = Chore.all.filter(chore => diary.model.chores[chore].due_since is not none)
    if visit.does_all_due {
      for chore in due { diary.finish(chore) }
    }

    for chore in visit.chosen { diary.finish(chore) }
    for (chore, ahead) in visit.moved { diary.move_date(chore, diary.model.today + ahead) }
    if visit.is_run {
      diary.run_and_compare(visit.round.map(chore => Text(name_of(chore))))
    }
  }

  diary.run_and_compare()
}

test "sixty days of drizzle don't hold up watering that needs more" {
  var diary = Diary { model: Model(20_825), lines: lines_of(first_notes) }, waterings = 0
  diary.run_and_compare()
  for passed in 0..60 {
    diary.pass(1, if passed % 2 == 0 { [:drizzle] } else { [] })
    diary.run_and_compare()
    if diary.model.chores[:water_tree].due_since is none { continue }
    diary.finish(:water_tree)
    waterings += 1
  }

  expect waterings == 20
}

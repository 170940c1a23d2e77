// Reads and writes the text after a checkbox: a name, then clauses, then an optional remark, as in
// `Water, every 2 days, due 2027-01-09 -- leaves drooping`.
part job_checks

import unicode
import ./amount { Amount }
import ./calendar { Day, Gap, Weekday, Weekdays }
import ./need
import ./schedule { Interval, Rule }
import ./season { Season }
import ./status { Status }
import ./timing
import ./watering
import ./wording
import ./words {
  Unreadable, Words, is_date_like, is_plural_weekday, leads_to_date, starts_with_digit,
  weekday_named,
}

pub data Job {
  name: Text,
  key: List<Text>,  // the name's words, by which it's compared
  rule: Rule = :once,
  pauses: List<Season> = [],
  marker: Marker? = none,
  need: Amount? = none,
  clauses: List<Text> = [],  // the schedule, the marker and the need, as she typed them
  status: Status = :undated,
  done: Day? = none,
  remark: Text = "",
}

// Her own word on whether rain can do the job.
pub type Marker = is_watering | not_watering

// A pot's lines with the same name, schedule, pauses, marker and need are occurrences of one job.
pub data Identity {
  key: List<Text>,
  rule: Rule,
  pauses: List<Season>,
  marker: Marker?,
  need: Amount?,
}

pub fn Job.identity(self) -> Identity {
  Identity { key: @key, rule: @rule, pauses: @pauses, marker: @marker, need: @need }
}

pub fn Job.is_recurring(self) -> Bool { @rule is not :once }

// With no marker, it's a guess from the name.
pub fn Job.is_watering(self) -> Bool {
  if @marker is some(marker) { marker is :is_watering } else { watering.is_named(@name) }
}

// Whether this job counts from the one with the given key.
pub fn Job.follows(self, key: [Text]) -> Bool {
  @rule is :after_job(_, event) and key != @key and words.begins_name(event, key)
}

// Whether she seems to say when she did it, but in a place where that isn't read.
pub fn Job.has_stray_done_date(self) -> Bool {
  if @done is not none { return false }
  is_in_name = not @is_recurring() and @key.any(word => calendar.parse_day(word) is not none)
  is_in_name or @remark.split_in(phrase_starts).any(phrase => clause_at(Words(phrase)) == :done)
}

const phrase_starts = ascii_set(",;(")

pub fn Job.text(self) -> Text {
  var parts = [@name] + @clauses
  if @status.text() is some(text) { parts.push(text) }
  with_remark(parts.join(", "), @remark)
}

pub fn with_remark(text: Str, remark: Str) -> Text {
  if remark.is_empty() { text } else { "{text} -- {remark}" }
}

// A remark follows the first `--` or long dash, which phones put in its place.
pub fn split_remark(text: Str) -> (Str, Str) {
  (hyphens, dash) = (text.cut_text("--"), text.cut_text("—"))
  (before, remark) = if hyphens.0.size <= dash.0.size { hyphens } else { dash }
  (unicode.trim(before), unicode.trim(remark else ""))
}

pub fn parse(text: Str, today: Day) -> Job {
  (phrase, remark) = split_remark(text)
  var input = Words(phrase)
  name = read_name(edit input, phrase)
  var job = Job { name, key: words.key(name), remark }
  if job.key.is_empty() { fail Unreadable("the job has no name") }
  while not input.is_at_end() { job.read_part(edit input, today) }
  job.check(text, phrase)
  job
}

const name_endings = ascii_set(" \t,;:(-")

fn read_name(edit input: Words, phrase: Str) -> Text {
  input.skip()
  while not input.is_at_end() and not ends_name(input) { input.skip() }
  if input.is_at_end() { return phrase }

  // In `Thin 10–14 days after sowing`, the name would end in the middle of a range.
  typed = input.typed_since(0)
  if clause_at(input) == :after and wording.ends_in_range_start(typed) {
    fail Unreadable(half_read)
  }

  typed.trim_end_chars(name_endings)
}

fn Job.read_part(edit self, edit input: Words, today: Day) {
  if input.is_at_break() {
    input.skip()
  } else if marker_at(input) is some(marker) {
    @read_marker(edit input, marker)
  } else if need_size(input) is some(size) {
    @read_need(edit input, size)
  } else {
    @read_clause(edit input, today)
  }
}

type Clause = repeat | after | pause | status | done

// A keyword can also be part of a name, as in `Check every leaf`, so the next word decides.
fn clause_at(input: Words, ahead: Size = 0) -> Clause? {
  next = input.peek(ahead + 1)
  date = if leads_to_date(next) { input.peek(ahead + 2) } else { next }
  match input.peek(ahead) {
    "daily" | "weekly" => :repeat
    "on" if is_plural_weekday(next) => :repeat
    "every" | "each" if is_date_like(next) or next == "other" or unit_days(next) is not none =>
      :repeat
    _ if season.is_at_pause(input, ahead) => :pause
    "due" if is_date_like(date) or date is "today" | "tomorrow" => :status
    "waiting" => :status
    "done" if is_date_like(date) or date is "today" | "yesterday" => :done
    word if word.to_u64() is not none and is_unit_after(next, input.peek(ahead + 2)) => :after
    else => none
  }
}

// `waiting` is only ever written after a schedule, so before one it's part of the name.
fn ends_name(input: Words) -> Bool {
  marker_at(input) is not none
    or need_size(input) is not none
    or (input.peek() != "waiting" and clause_at(input) is not none)
}

// A marker is a part of its own, so `Check the drip is watering` and `Water, not watering can` have
// none. It needs no comma before a clause, since a rewrite would put one there.
fn marker_at(input: Words) -> Marker? {
  if not input.is_after_comma() or input.peek(1) != "watering" { return none }
  marker: Marker = match input.peek() {
    "is" => :is_watering
    "not" => :not_watering
    else => return none
  }

  var ahead: Size = 2
  while input.peek(ahead) is ":" | "-" | "–" { ahead += 1 }
  if input.is_at_break(ahead) or clause_at(input, ahead) is not none { marker } else { none }
}

fn Job.read_marker(edit self, edit input: Words, marker: Marker) {
  if @marker is some(other) and other != marker {
    fail Unreadable("it says both 'is watering' and 'not watering'")
  }

  start = input.at
  input.skip(2)
  @marker = marker
  @clauses.push(input.typed_since(start))
}

// How many tokens are in the need that comes next. It's a part of its own, as a marker is.
fn need_size(input: Words) -> Size? {
  if not input.is_after_comma() or input.peek() != "needs" { return none }
  var size: Size = 1
  while not input.is_at_break(size) and clause_at(input, size) is none { size += 1 }
  if need.is_meant(input.typed_ahead(size)) { size } else { none }
}

fn Job.read_need(edit self, edit input: Words, size: Size) {
  if @need is not none { fail input.expected("only one need") }
  @need = need.parse(input.typed_ahead(size))
  @clauses.push(input.typed_ahead(size))
  input.skip(size)
}

fn is_unit_after(word: Str, next: Str) -> Bool {
  next == "after" and timing.suggests_gap(timing.unit_named(word))
}

fn Job.read_clause(edit self, edit input: Words, today: Day) {
  start = input.at
  clause = clause_at(input) else fail input.expected("a schedule, a date, or -- before a remark")
  match clause {
    :repeat | :after => {
      if @is_recurring() { fail input.expected("only one schedule") }
      @rule = if clause is :repeat { read_repeat(edit input) } else { read_after(edit input, @key) }
      @clauses.push(input.typed_since(start))
    }
    :pause => {
      @pauses += season.read_pause(edit input)
      @clauses.push(input.typed_since(start))
    }
    :status => {
      if @status is not :undated { fail input.expected("only one due date") }
      @status = status.read(edit input)
    }
    :done => {
      if @done is not none { fail input.expected("only one done date") }
      input.skip()
      @done = read_done(edit input, today)
    }
  }
}

fn read_done(edit input: Words, today: Day) -> Day {
  if leads_to_date(input.peek()) { input.skip() }
  if input.accept("today") { return today }
  if input.accept("yesterday") { return Day.of(today - 1) else fail input.expected("a date") }
  day = input.read_day()
  if day > today {
    fail Unreadable("it's marked as done on a day that hasn't come yet")
  }

  day
}

fn read_repeat(edit input: Words) -> Rule {
  if input.accept("daily") { return :interval(1) }
  if input.accept("weekly") { return :interval(7) }
  input.skip()
  if weekday_named(input.peek()) is not none { return :weekly(read_weekdays(edit input)) }
  repeating(read_gap(edit input))
}

fn repeating(gap: Gap) -> Rule {
  :interval(Interval.of(gap) else fail Unreadable("a job can't repeat every 0 days"))
}

// Reads `10 days after sowing`, for the job with this key.
fn read_after(edit input: Words, key: [Text]) -> Rule {
  gap = read_gap(edit input)
  input.skip()
  _ = input.accept("the")
  start = input.at
  input.skip()
  while not input.is_at_break() and clause_at(input) is none { input.skip() }
  event = words.key(input.typed_since(start))
  match event {
    [] => fail input.expected("a job's name, or rain")
    ["rain" | "rainfall"] => :after_rain(gap)
    ["done" | "completion"] => repeating(gap)
    else => if event.size == key.size and words.begins_name(event, key) {
      repeating(gap)
    } else {
      :after_job(gap, event)
    }
  }
}

fn unit_days(word: Str) -> Int? { timing.unit_named(word)?.days }

// Reads `3 days`, `other week` or just `day`.
fn read_gap(edit input: Words) -> Gap {
  var count = 1
  if input.accept("other") {
    count = 2
  } else if starts_with_digit(input.peek()) {
    count = input.peek().to_int() else fail input.expected("a whole number")
    input.skip()
  }

  unit = unit_days(input.peek()) else fail input.expected("days or weeks")
  input.skip()
  too_long = Unreadable("that's longer than the calendar")
  Gap.of(count.checked_mul(unit) else fail too_long) else fail too_long
}

// Reads `Mon, Wed and Fri` or `Mon-Fri`.
fn read_weekdays(edit input: Words) -> Weekdays {
  var found = Set<Weekday>()
  while weekday_named(input.peek()) is some(weekday) {
    found.add(weekday)
    input.skip()
    if input.peek() is "-" | "–" | "to" and weekday_named(input.peek(1)) is some(last) {
      for ahead in 0..=(last - weekday).floor_mod(7) { found.add((weekday + ahead) % 7) }
      input.skip(2)
    }

    var joiners = 0
    while input.peek(joiners) is "," | "and" | "&" | "/" { joiners += 1 }
    if weekday_named(input.peek(joiners)) is not none { input.skip(joiners) }
  }

  found.keys().sorted()
}

// The stretches of each year in which a job is paused.
import time
import ./calendar { Day }
import ./lexer
import ./negation
import ./words { Unreadable, Words, starts_with_digit }

// 15 June is 615, so that days compare in the order of the year.
pub type MonthDay = Int where 101 <= it <= 1231

// Both ends are included. A season whose first day is after its last runs over New Year.
pub data Season { first: MonthDay, last: MonthDay }

fn Season.has(self, day: MonthDay) -> Bool {
  if @first <= @last { @first <= day <= @last } else { day >= @first or day <= @last }
}

pub fn is_paused(pauses: [Season], day: Day) -> Bool {
  date = time.Date.from_day_number(day)
  pauses.any(season => season.has(date.month * 100 + date.day))
}

const start_of_2001 = 11_323

// 29 February alone doesn't count as a break in the pause.
pub fn pauses_all_year(pauses: [Season]) -> Bool {
  every day in start_of_2001..start_of_2001 + 365 { is_paused(pauses, day) }
}

fn is_pause_word(word: Str) -> Bool { word is "pause" | "paused" }

// `except` can also be part of a name, as in `All except mint`, so the next word decides.
pub fn is_at_pause(input: Words, ahead: Size = 0) -> Bool {
  next = input.peek(ahead + 1)
  is_pause_word(input.peek(ahead))
    or (input.peek(ahead) == "except" and (words.is_date_like(next) or next is "in" | "from"))
}

// Reads `pause Jun-Sep`, `paused from 15 Nov to 10 Feb` or `except in Apr and Oct`.
pub fn read_pause(edit input: Words) -> List<Season> {
  input.skip()
  _ = input.accept(":") or input.accept("from") or input.accept("in")
  var seasons: List<Season> = [read_season(edit input)]
  loop {
    var joiners = 0
    while input.peek(joiners) is "and" | "&" | "," | ";" | "/" { joiners += 1 }
    if joiners == 0 or not input.is_at_month(joiners) { return seasons }
    input.skip(joiners)
    seasons.push(read_season(edit input))
  }
}

fn read_season(edit input: Words) -> Season {
  from = read_month_or_day(edit input)
  if input.peek() is not "-" | "–" | "to" | "through" | "till" | "until" { return from }
  input.skip()
  Season { first: from.first, last: read_month_or_day(edit input).last }
}

// Reads `Jun` or `15 Jun`.
fn read_month_or_day(edit input: Words) -> Season {
  day = if starts_with_digit(input.peek()) { input.peek().to_int() } else { none }
  if day is not none { input.skip() }
  month = words.month_named(input.peek()) else fail input.expected("a month such as Jun or 15 Jun")
  input.skip()

  length = time.days_in_month(2000, month)  // It's a leap year.
  (first, last) = (day else 1, day else length)
  if not (1 <= first and last <= length) {
    fail Unreadable { reason: "that month has no day {first}" }
  }

  Season { first: month * 100 + first, last: month * 100 + last }
}

// Reads every pause that a heading names, as in `Amaryllis (covered, pause Nov-Jan)`. There,
// `except` is about something else, as in `full sun except Apr-May`.
pub fn pauses_in(title: Str) -> List<Season> {
  var input = Words(lexer.without_decoration(without_negated_pauses(title)))
  var pauses = List<Season>()
  while not input.is_at_end() {
    if is_pause_word(input.peek()) {
      pauses += read_pause(edit input)
      skip_reason(edit input)
    } else {
      input.skip()
    }
  }

  pauses
}

// Puts a comma in place of each `pause` that's straight after `no`, `not` or `never`.
fn without_negated_pauses(title: Str) -> Text {
  spans = lexer.spans(title, :bare_words)
  tokens = spans.map(span => span.token)
  var kept = "", start: Size = 0
  for at, span in spans {
    if is_pause_word(span.token.text()) and negation.is_before_pause(tokens[..at]) {
      kept.add("{title[start..span.start]},")
      start = span.end
    }
  }

  kept + title[start..]
}

// Words such as `for the monsoon` may follow a pause, but a month or a day means it was cut short.
fn skip_reason(edit input: Words) {
  while not input.is_at_break() and not is_at_pause(input) {
    if input.is_at_month() or starts_with_digit(input.peek()) {
      fail input.expected("a pause such as '15 Nov to 10 Feb', and then a comma or a bracket,")
    }

    input.skip()
  }
}

pub fn names_pause(text: Str) -> Bool {
  not (pauses_in(text) catch _ { [] }).is_empty()
}

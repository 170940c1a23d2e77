// The stretches of each year in which a job is paused.
import time
import ./calendar { Day }
import ./lexer { Token }
import ./negation
import ./words { Unreadable, Words, starts_with_digit }

// 15 June is 615, so that days compare in the order of the year.
pub type MonthDay = Int where 101 <= it <= 1231

// Both ends are included. A season whose first day is after its last runs over New Year.
pub data Season { first: MonthDay, last: MonthDay }

fn Season.has(self, day: MonthDay) -> Bool {
  if @first <= @last { @first <= day <= @last } else { day >= @first or day <= @last }
}

pub fn is_paused(pauses: [Season], day: Day) -> Bool {
  date = time.Date.from_day_number(day)
  pauses.any(season => season.has(date.month * 100 + date.day))
}

const start_of_2001 = 11_323

// 29 February alone doesn't count as a break in the pause.
pub fn pauses_all_year(pauses: [Season]) -> Bool {
  every day in start_of_2001..start_of_2001 + 365 { is_paused(pauses, day) }
}

fn is_pause_word(word: Str) -> Bool { word is "pause" | "paused" }

// `except` can also be part of a name, as in `All except mint`, so the next word decides.
pub fn is_at_pause(input: Words, ahead: Size = 0) -> Bool {
  next = input.peek(ahead + 1)
  is_pause_word(input.peek(ahead))
    or (input.peek(ahead) == "except" and (words.is_date_like(next) or next is "in" | "from"))
}

// Reads `pause Jun-Sep`, `paused from 15 Nov to 10 Feb` or `except in Apr and Oct`.
pub fn read_pause(edit input: Words) -> List<Season> {
  input.skip()
  _ = input.accept(":") or input.accept("from") or input.accept("in")
  var seasons: List<Season> = [read_season(edit input)]
  loop {
    var joiners = 0
    while input.peek(joiners) is "and" | "&" | "," | ";" | "/" { joiners += 1 }
    if joiners == 0 or not input.is_at_month(joiners) { return seasons }
    input.skip(joiners)
    seasons.push(read_season(edit input))
  }
}

fn read_season(edit input: Words) -> Season {
  from = read_month_or_day(edit input)
  if input.peek() is not "-" | "–" | "to" | "through" | "till" | "until" { return from }
  input.skip()
  Season { first: from.first, last: read_month_or_day(edit input).last }
}

// Reads `Jun` or `15 Jun`.
fn read_month_or_day(edit input: Words) -> Season {
  day = if starts_with_digit(input.peek()) { input.peek().to_int() } else { none }
  if day is not none { input.skip() }
  month = words.month_named(input.peek()) else fail input.expected("a month such as Jun or 15 Jun")
  input.skip()

  length = time.days_in_month(2000, month)  // It's a leap year.
  (first, last) = (day else 1, day else length)
  if not (1 <= first and last <= length) { fail Unreadable("that month has no day {first}") }

  Season { first: month * 100 + first, last: month * 100 + last }
}

// Reads every pause that a heading names, as in `Amaryllis (covered, pause Nov-Jan)`. There,
// `except` is about something else, as in `full sun except Apr-May`.
pub fn pauses_in(title: Str) -> List<Season> {
  parts = around_negated_pauses(title)
  var pauses = List<Season>()
  for at, part in parts {
    pauses += pauses_in_part(part) catch e { fail quoted_to_end(e, parts[at + 1..]) }
  }

  pauses
}

// The parts of a heading on either side of each `pause` that's negated, as in `never pause in May`.
fn around_negated_pauses(title: Str) -> List<Str> {
  var parts = List<Str>(), before = List<Token>(), start: Size = 0
  for span in lexer.spans(title, :bare_words) {
    if is_pause_word(span.token.text()) and negation.is_before_pause(before) {
      parts.push(title[start..span.start])
      start = span.end
    }

    before.push(span.token)
  }

  parts.push(title[start..])
  parts
}

fn pauses_in_part(part: Str) -> List<Season> {
  var input = Words(lexer.without_decoration(part)), pauses = List<Season>()
  while not input.is_at_end() {
    if is_pause_word(input.peek()) {
      pauses += read_pause(edit input)
      skip_reason(edit input)
    } else {
      input.skip()
    }
  }

  pauses
}

// A report quotes the heading's later parts too.
fn quoted_to_end(problem: Unreadable, later_parts: [Str]) -> Unreadable {
  rest = later_parts.map(part => ",{lexer.without_decoration(part)}").join("")
  Unreadable { ..problem, quote: problem.quote.map(quote => quote + rest) }
}

// Words such as `for the monsoon` may follow a pause, but a month or a day means it was cut short.
fn skip_reason(edit input: Words) {
  while not input.is_at_break() and not is_at_pause(input) {
    if input.is_at_month() or starts_with_digit(input.peek()) {
      fail input.expected("a pause such as '15 Nov to 10 Feb', and then a comma or a bracket,")
    }

    input.skip()
  }
}

pub fn names_pause(text: Str) -> Bool {
  not (pauses_in(text) catch _ { [] }).is_empty()
}

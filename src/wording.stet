// Notices when she has meant a schedule in words that `job.parse` doesn't know, so that she's told.
//
// There are two tests, which differ on purpose. A one-off's name is searched for any sign of a
// schedule, by `sounds_recurring`, since its tick would end the job. So each sign has to be one
// that an ordinary name seldom has. A remark, or the end of a recurring job's name, counts only if
// all its words are a schedule's. There a weaker sign is enough, and `says_how_often` looks for
// those.
import unicode
import ./need
import ./timing { Unit, is_number, is_schedule_word, is_unit, suggests_gap }
import ./words { Words, month_named, starts_with_digit, weekday_named }

// `key` is a name's words.
pub fn sounds_recurring(key: [Text]) -> Bool {
  key.any(word => timing.is_frequency(word) or recurs_by_itself(word))
    or names_several_weekdays(key)
    or any at in 0..key.size { begins_period(key[..at], key[at..]) }
}

// `each`, `once` and `times` aren't here, as they're common in a dose. `mornings` and `evenings`
// count only here, since `Water mornings, every 2 days` has just one schedule.
fn recurs_by_itself(word: Str) -> Bool {
  word is "every" | "alternate" | "twice" | "thrice" | "mornings" | "evenings"
}

fn names_several_weekdays(key: [Text]) -> Bool {
  key.count(word => weekday_named(word) is not none) > 1
}

// Whether `rest` begins as `each morning`, `per week`, `days after` or `3 weeks` does.
fn begins_period(before: [Text], rest: [Text]) -> Bool {
  match rest {
    ["each", time, ..] if timing.is_time_of_day(time) => true
    [word, unit, ..] if Unit.from_name(unit) is not none =>
      word is "a" | "per" | "each" or timing.is_multiplier(word)
    [gap, "after", ..] => suggests_gap(timing.unit_in(gap))
    [_, _, "old" | "ago", ..] => false
    [count, unit, ..] if starts_with_digit(count) and unit.ends_with("s") => suggests_gap(
      timing.unit_named(unit)
    ) and (before is [.., "once", "in"] or not is_before_duration(before))
    else => false
  }
}

fn is_before_duration(before: [Text]) -> Bool {
  before.last() is some(word) and timing.leads_to_duration(word)
}

// Whether the words say a schedule and nothing else. `every two weeks` does, but not
// `weekly market`. Any words may follow `25 days after`.
pub fn is_schedule(key: [Text]) -> Bool {
  at = key.find_where(word => not is_schedule_word(word)) else return says_how_often(key)
  key[at] == "after" and (ends_in_length(key[..at]) or says_how_often(key[..at]))
}

// Whether a name's words end in a schedule, or in the start of one, such as `6 weeks` or `30 and`.
pub fn ends_in_schedule(key: [Text]) -> Bool {
  is_joined = key is [.., "and" | "or" | "to"]
  unjoined = if is_joined { key[..key.size - 1] } else { key }
  ends_in_timing(unjoined)
    or (is_joined and unjoined.last() is some(word) and is_number(word))
    or any at, word in key { word == "after" and ends_in_timing(key[..at]) }
}

// Whether the last words say how often or how soon. `for 2 days` only says how long the job takes.
fn ends_in_timing(key: [Text]) -> Bool {
  if says_how_often(key[start_of_last(key, is_schedule_word)..]) { return true }
  length_at = start_of_last(key, word => timing.is_quantity_word(word) or is_unit(word))
  ends_in_length(key) and not is_before_duration(key[..length_at])
}

// Where the run of such words at the end begins.
fn start_of_last(key: [Text], belongs: fn(Str) -> Bool) -> Size {
  (key.find_last_where(word => not belongs(word)) else -1) + 1
}

// Whether a name ends in a figure and a sign that would join it to another, as in `Thin 10–`.
pub fn ends_in_range_start(name: Str) -> Bool {
  (rest, signs) =
    unicode.split_suffix_where(name, c => c.is_space() or c == ',' or joins_figures(c))
  signs.chars.any(joins_figures)
    and words.key(rest).last() is some(word)
    and starts_with_digit(word)
    and is_number(word)
}

fn joins_figures(c: Char) -> Bool { c is '-' | '–' | '&' | '/' }

// `key` has only a schedule's words. `2 days`, `twice` and `Sat or Sun` don't say how often.
fn says_how_often(key: [Text]) -> Bool {
  every_at = key.find_where(word => timing.means_every(word)) else key.size
  rate_at = key.find_where(word => timing.begins_rate(word)) else key.size
  key.any(word => timing.is_frequency(word))
    or (names_several_weekdays(key) and not key.has("or"))
    or key[every_at..].any(word => timing.comes_round(word))
    or key[rate_at..].any(word => is_unit(word))
}

// As in `6 weeks`, `a month` and `10d`.
fn ends_in_length(key: [Text]) -> Bool {
  unit = key.last() else return false
  is_counted = key is [.., count, _] and (count is "a" | "few" or is_number(count))
  is_unit(unit) and (is_counted or starts_with_digit(unit))
}

// Whether the dash before the remark is really inside a range, as in `Mon—Fri` or `Nov--10 Feb`.
pub fn splits_range(text: Str, phrase: Str, remark: Str) -> Bool {
  last = words.key(phrase).last() else return false
  next = Words(remark)
  is_range = (weekday_named(last) is not none and weekday_named(next.peek()) is not none)
    or (month_named(last) is not none and next.is_at_month())
    or (last.last_bytes(2) is "mm" | "cm" and need.begins_length(remark))
  is_range and ["--", "—"].any(dash => text == "{phrase}{dash}{remark}")
}

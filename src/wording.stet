// Notices when she has meant a schedule in words that `job.parse` doesn't know, so that she's told.
import unicode
import ./need
import ./words { Words, is_plural_weekday, month_named, starts_with_digit, weekday_named }

// Each of these is a schedule by itself.
const frequencies: List<Text> = [
  "annually", "bimonthly", "biweekly", "daily", "everyday", "fortnightly", "monthly", "nightly",
  "quarterly", "weekdays", "weekends", "weekly", "yearly",
]

const recurring_words: List<Text> =
  frequencies + ["alternate", "evenings", "every", "mornings", "thrice", "twice"]

// `key` is a name's words.
pub fn sounds_recurring(key: [Text]) -> Bool {
  key.any(word => recurring_words.has(word) or is_plural_weekday(word))
    or key.count(word => weekday_named(word) is not none) > 1
    or any at in 0..key.size { begins_period(key[..at], key[at..]) }
}

fn begins_period(before: [Text], rest: [Text]) -> Bool {
  match rest {
    ["each", "morning" | "evening" | "night", ..] => true
    [word, "day" | "week" | "fortnight" | "month" | "year", ..] => {
      word is "a" | "per" | "each" or is_multiplier(word)
    }
    [gap, "after", ..] => {
      unit = gap.trim_start_chars(digits)
      unit is "day" | "days" | "week" | "weeks" | "month" | "months"
        or (unit is "d" | "w" and starts_with_digit(gap))
    }
    [_, _, "old" | "ago", ..] => false
    [count, "days" | "weeks" | "months", ..] if starts_with_digit(count) => {
      before is [.., "once", "in"] or before is not [.., "for" | "in" | "within"]
    }
    else => false
  }
}

const digits = ascii_set("0123456789")

// As in `twice weekly`, `bi-weekly` and `2x a week`.
pub fn is_multiplier(word: Str) -> Bool {
  word is "bi" | "tri" | "semi" | "twice" | "thrice" | "times"
    or (starts_with_digit(word) and word.ends_with("x"))
}

// Whether the words say a schedule and nothing else. `every two weeks` does, but not
// `weekly market`. Any words may follow `25 days after`.
pub fn is_schedule(key: [Text]) -> Bool {
  at = key.find_where(word => not is_timing_word(word)) else return says_how_often(key)
  key[at] == "after" and (ends_in_length(key[..at]) or says_how_often(key[..at]))
}

// Whether a name's words end in a schedule, or in the start of one, such as `6 weeks` or `30 and`.
pub fn ends_in_schedule(key: [Text]) -> Bool {
  is_joined = key is [.., "and" | "or" | "to"]
  unjoined = if is_joined { key[..key.size - 1] } else { key }
  ends_in_timing(unjoined)
    or (is_joined and unjoined.last() is some(word) and is_number(word))
    or any at, word in key { word == "after" and ends_in_timing(key[..at]) }
}

// Whether the last words say how often or how soon. `for 2 days` only says how long the job takes.
fn ends_in_timing(key: [Text]) -> Bool {
  start = (key.find_last_where(word => not is_timing_word(word)) else -1) + 1
  if says_how_often(key[start..]) { return true }
  lead = key.last_where(word => not (is_quantity_word(word) or is_time_unit(word)))
  ends_in_length(key) and lead is not some("for" | "in" | "within")
}

// Whether a name ends in a figure and a sign that would join it to another, as in `Thin 10–`.
pub fn ends_in_range_start(name: Str) -> Bool {
  (rest, signs) =
    unicode.split_suffix_where(name, c => c.is_space() or c == ',' or joins_figures(c))
  signs.chars.any(joins_figures)
    and words.key(rest).last() is some(word)
    and starts_with_digit(word)
    and is_number(word)
}

fn joins_figures(c: Char) -> Bool { c is '-' | '–' | '&' | '/' }

// Whether a schedule can have this word.
fn is_timing_word(word: Str) -> Bool {
  frequencies.has(word)
    or is_multiplier(word)
    or is_quantity_word(word)
    or comes_round(word)
    or word is "every" | "each" | "alternate" | "other" | "once" | "per" | "in" | "on" | "the"
    or word is "first" | "second" | "third" | "fourth" | "last"
}

// `timing` is only timing words. `2 days` and `twice` don't say how often.
fn says_how_often(timing: [Text]) -> Bool {
  every_at = timing.find_where(word => word is "every" | "each" | "alternate") else timing.size
  times_at =
    timing.find_where(word => word is "once" | "per" or is_multiplier(word)) else timing.size
  timing.any(word => frequencies.has(word) or is_plural_weekday(word))
    or (timing.count(word => weekday_named(word) is not none) > 1 and not timing.has("or"))
    or timing[every_at..].any(word => comes_round(word))
    or timing[times_at..].any(word => is_time_unit(word))
}

fn comes_round(word: Str) -> Bool {
  is_time_unit(word)
    or word is "morning" | "evening" | "night" | "weekday" | "weekend"
    or weekday_named(word) is not none
    or month_named(word) is not none
}

// As in `6 weeks`, `a month` and `10d`.
fn ends_in_length(key: [Text]) -> Bool {
  unit = key.last() else return false
  is_counted = key is [.., count, _] and (count is "a" | "few" or is_number(count))
  is_time_unit(unit) and (is_counted or starts_with_digit(unit))
}

// Its number may cling to it.
fn is_time_unit(word: Str) -> Bool {
  unit = word.trim_start_chars(digits)
  unit.trim_suffix("s") is "day" | "week" | "fortnight" | "month" | "year"
    or (unit is "d" | "w" and starts_with_digit(word))
}

// As in `about 2 to 3` and `a couple of`.
fn is_quantity_word(word: Str) -> Bool {
  is_number(word) or word is "a" | "about" | "few" | "couple" | "of" | "and" | "or" | "to"
}

const number_words: List<Text> = [
  "one", "two", "three", "four", "five", "six", "seven", "eight", "nine", "ten", "eleven", "twelve",
  "thirteen", "fourteen", "fifteen", "sixteen", "seventeen", "eighteen", "nineteen", "twenty",
  "thirty", "forty", "fifty", "sixty", "seventy", "eighty", "ninety", "hundred",
]

const figures = ascii_set("0123456789.-")

// `ten`, `2nd` and `7-10` are, but not a date or `19-19-19`.
fn is_number(word: Str) -> Bool {
  if not starts_with_digit(word) { return number_words.has(word) }
  word.count("-") < 2 and word.trim_start_chars(figures) is "" | "st" | "nd" | "rd" | "th"
}

// Whether the dash before the remark is really inside a range, as in `Mon—Fri` or `Nov--10 Feb`.
pub fn splits_range(text: Str, phrase: Str, remark: Str) -> Bool {
  last = words.key(phrase).last() else return false
  next = Words(remark)
  is_range = (weekday_named(last) is not none and weekday_named(next.peek()) is not none)
    or (month_named(last) is not none and next.is_at_month())
    or (last.last_bytes(2) is "mm" | "cm" and need.begins_length(remark))
  is_range and ["--", "—"].any(dash => text == "{phrase}{dash}{remark}")
}

// The words that schedules are made of, a word at a time.
import ./words { is_plural_weekday, month_named, starts_with_digit, weekday_named }

// A schedule is only read in a unit that has `days`. One that `suggests_gap` is taken for a
// schedule with no word such as `every`, as in `2 months after sowing`.
pub table Unit | days: Int? | suggests_gap: Bool {
  day          | 1          | true
  week         | 7          | true
  fortnight    | none       | false
  month        | none       | true
  year         | none       | false
}

// `week` or `weeks`.
pub fn unit_named(word: Str) -> Unit? { Unit.from_name(word.trim_suffix("s")) }

// The same, though its number may cling to it, as in `2weeks` or `2w`.
pub fn unit_in(word: Str) -> Unit? {
  if not starts_with_digit(word) { return unit_named(word) }
  match word.trim_start_chars(digits) {
    "d" => :day
    "w" => :week
    name => unit_named(name)
  }
}

const digits = ascii_set("0123456789")

pub fn is_unit(word: Str) -> Bool { unit_in(word) is not none }

pub fn suggests_gap(unit: Unit?) -> Bool { unit?.suggests_gap else false }

const frequencies: List<Text> = [
  "annually", "bimonthly", "biweekly", "daily", "everyday", "fortnightly", "monthly", "nightly",
  "quarterly", "weekdays", "weekends", "weekly", "yearly",
]

// Whether the word is a schedule by itself, as `monthly` and `Sundays` are.
pub fn is_frequency(word: Str) -> Bool { frequencies.has(word) or is_plural_weekday(word) }

pub fn is_time_of_day(word: Str) -> Bool { word is "morning" | "evening" | "night" }

// Whether it's something that `every` could go before.
pub fn comes_round(word: Str) -> Bool {
  is_unit(word)
    or is_time_of_day(word)
    or word is "weekday" | "weekend"
    or weekday_named(word) is not none
    or month_named(word) is not none
}

pub fn means_every(word: Str) -> Bool { word is "every" | "each" | "alternate" }

// As in `twice weekly`, `bi-weekly` and `2x a week`.
pub fn is_multiplier(word: Str) -> Bool {
  word is "bi" | "tri" | "semi" | "twice" | "thrice" | "times"
    or (starts_with_digit(word) and word.ends_with("x"))
}

// As in `once a month` and `twice per week`.
pub fn begins_rate(word: Str) -> Bool { word is "once" | "per" or is_multiplier(word) }

// After one of these, a length of time only says how long or how soon, as in `soak for 2 days`.
pub fn leads_to_duration(word: Str) -> Bool { word is "for" | "in" | "within" }

// As in `about 2 to 3` and `a couple of`.
pub fn is_quantity_word(word: Str) -> Bool {
  is_number(word) or word is "a" | "about" | "few" | "couple" | "of" | "and" | "or" | "to"
}

const number_words: List<Text> = [
  "one", "two", "three", "four", "five", "six", "seven", "eight", "nine", "ten", "eleven", "twelve",
  "thirteen", "fourteen", "fifteen", "sixteen", "seventeen", "eighteen", "nineteen", "twenty",
  "thirty", "forty", "fifty", "sixty", "seventy", "eighty", "ninety", "hundred",
]

const figures = ascii_set("0123456789.-")

// `ten`, `2nd` and `7-10` are, but not a date or `19-19-19`.
pub fn is_number(word: Str) -> Bool {
  if not starts_with_digit(word) { return number_words.has(word) }
  word.count("-") < 2 and word.trim_start_chars(figures) is "" | "st" | "nd" | "rd" | "th"
}

// Whether a schedule can have this word.
pub fn is_schedule_word(word: Str) -> Bool {
  frequencies.has(word)
    or means_every(word)
    or begins_rate(word)
    or is_quantity_word(word)
    or comes_round(word)
    or word is "other" | "in" | "on" | "the" | "first" | "second" | "third" | "fourth" | "last"
}

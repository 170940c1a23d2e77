// Notices when she has meant a schedule in words that `job.parse` doesn't know, so that she's told.
import ./need
import ./words { Words, is_plural_weekday, month_named, starts_with_digit, weekday_named }

const recurring_words: List<Text> = [
  "alternate", "annually", "bimonthly", "biweekly", "daily", "evenings", "every", "everyday",
  "fortnightly", "monthly", "mornings", "nightly", "quarterly", "thrice", "twice", "weekdays",
  "weekends", "weekly", "yearly",
]

// `key` is a name's words.
pub fn sounds_recurring(key: [Text]) -> Bool {
  key.any(word => recurring_words.has(word) or is_plural_weekday(word))
    or key.count(word => weekday_named(word) is not none) > 1
    or any at in 0..key.size { begins_period(key[..at], key[at..]) }
}

fn begins_period(before: [Text], rest: [Text]) -> Bool {
  match rest {
    ["each", "morning" | "evening" | "night", ..] => true
    [word, "day" | "week" | "fortnight" | "month" | "year", ..] => {
      word is "a" | "per" | "each" or is_multiplier(word)
    }
    [gap, "after", ..] => {
      unit = gap.trim_start_chars(digits)
      unit is "day" | "days" | "week" | "weeks" | "month" | "months"
        or (unit is "d" | "w" and starts_with_digit(gap))
    }
    [_, _, "old" | "ago", ..] => false
    [count, "days" | "weeks" | "months", ..] if starts_with_digit(count) => {
      before is [.., "once", "in"] or before is not [.., "for" | "in" | "within"]
    }
    else => false
  }
}

const digits = ascii_set("0123456789")

// As in `twice weekly`, `bi-weekly` and `2x a week`.
pub fn is_multiplier(word: Str) -> Bool {
  word is "bi" | "tri" | "semi" | "twice" | "thrice" | "times"
    or (starts_with_digit(word) and word.ends_with("x"))
}

// Whether the dash before the remark is really inside a range, as in `Mon—Fri` or `Nov--10 Feb`.
pub fn splits_range(text: Str, phrase: Str, remark: Str) -> Bool {
  last = words.key(phrase).last() else return false
  next = Words(remark)
  is_range = (weekday_named(last) is not none and weekday_named(next.peek()) is not none)
    or (month_named(last) is not none and next.is_at_month())
    or (last.last_bytes(2) is "mm" | "cm" and need.begins_length(remark))
  is_range and ["--", "—"].any(dash => text == "{phrase}{dash}{remark}")
}

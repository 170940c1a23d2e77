import ./calendar { Day }

pub fn day(text: Str) -> Day { calendar.parse_day(text) else panic("not a date: {text}") }

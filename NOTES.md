# Notes

## Rules that must always hold
These are about my notes as the program reads them. README.md's "Limits" gives the known cases in
which it misreads them or falls short of a rule.

1. Each of my active recurring jobs has exactly one open checkbox, however long I've been away.
2. Rain never postpones a covered pot, a job that's marked `not watering`, or any job except
   watering, whatever its need. A pot is covered if its heading says so, whatever else the heading
   says, unless a line under it such as `Covered: no` overrules the heading.
3. Running it twice on the same day changes nothing more, with `--done` or without.
4. Nothing that I wrote is lost. A finished job goes to its own pot's history once, with my remarks,
   no plant's job is deleted as a copy of another plant's, and my other notes stay as they are, even
   if the power fails during a run.
5. A job comes back when its schedule says: on its weekday, or so many days after I did it, after
   the job that it follows, or after rain. If I last did it on one of its own weekdays, a tick plans
   it for the very next of them.
6. I'm never asked to do a job during its seasonal pause, and a heading pauses nothing unless it
   says `pause` or `paused`.
7. Rain dates or postpones a job with a need only from a day that counts for it.
8. `--done` never ticks a job with another name.
9. A dry run saves nothing, with `--done` or without.

## Other rules
Neither SPEC.md nor README.md gives these, and the same limits apply to them.

### Dates
- An overdue job keeps its date and is listed as late. Missed occurrences don't pile up.
- A new job with an interval counts from its last history entry, or else is due today. A new job on
  weekdays is due on the first of them from today.
- A weekday job that's done between its weekdays, ahead of its next day, isn't asked for again on
  that day. Once its planned day has come, its next day is the one that it was postponed to.
- That day stays cleared through further ticks. It counts as cleared if the job is planned for the
  weekday after it, and the history or another tick has the job's name since the weekday before it.
- Changing a job's schedule leaves its planned date alone, until it's ticked or she deletes that
  date.
- Correcting a cover or a pause undoes its postponement. If she changes a postponed date, that date
  becomes the planned one.
- If a date would fall after the year 9999, nothing is saved.

### Jobs that follow a sowing or rain
- A second sowing is a second batch, so a job that's due for the first keeps its date.
- A job that follows an event says `waiting` when there's nothing to count from. One with neither a
  date nor `waiting` counts from the latest event. After that it takes the sowings in turn, and a
  tick also clears any others that have fallen due.
- If she moves such a job's date, its tick clears the sowings that are due by that date. It clears
  the next one only if the date is nearest to that one's, and the history shows that the earlier
  ones have had their turns, which it can't if another job in the pot has the same name.
  A sowing that's ticked with it, for the same day, counts as before it.
- Of several earlier sowings that she ticks, the earliest that gets a turn goes first. Such turns
  are for any job that follows another, but not for rain. A postponed job goes by its planned day,
  and a namesake's history counts.
- A job that follows a name which the pot and its history don't have is reported.
- Any job may count from rain. Unless it's watering, more rain never moves the date that it's given.
  Its tick clears all the rain before that day that has been logged by then.

### Watering and needs
- Watering that's a one-off, or follows another job, skips the day of rain and the next. Watering
  `3 days after rain` counts from the latest rain, in a pot that isn't covered.
- With no marker, `Fertilise after watering`, `Water-soluble feed` and `Water tank` aren't watering.
  Nor are `Water with neem`, or `Water mint: gently`, which has the shape of `Water lily: divide`.
  `Water lily`, `Water mint: 2 litres`, `Water with the can` and `Water after repotting` are.
- A marker or a job's need has no more of the name after it. In a remark, it's only a remark. A line
  with both markers is reported and left.
- A day of rain that counts is one watering, however heavy.
- A need above 0 on a job that neither is watering nor follows rain is reported and left.
- A need may be in `cm` too, and has up to three decimals. One that can't be read is reported, and
  so are two on a line, even equal ones. Then a job is left, and a heading passes on the need of the
  one around it.
- Unreadable needs include `needs 1 inch`, `needs about 10 mm` and `needs 10 mm a week`. So is
  `needs 10`, in a heading or on a job that could have a need.
- `Repot, needs 10 mm gravel` and `Buy stakes, needs 4` are names, like `Repot, needs 2 bags`.
  `Mulch, needs 5 cm` is taken for a need, and is reported.
- `needs 0 mm` isn't reported on a job such as `Feed`. It does tell two lines apart, since only the
  line without it takes a heading's need.
- `Needs 0 mm` and unreadable needs are reported on a line of their own, as other needs are.
  `Needs 10 mm, says the label` isn't.

### The rain log
- A number with no unit is an amount only if it's alone between the date and the end or a comma.
- `5 to 10 mm`, `<1 mm`, `1/2 cm` and `1.2345 mm` are unmeasured rain. So is a figure with a comma,
  such as `0,5 mm` or `1,000 mm`, but `0,0 mm` is dry.
- `8 mm, 0 mm by evening` and `5 mm to 10 mm` are each reported as two amounts.
- A day is dry if `0 mm`, `dry`, `none`, `nil` or `no rain` comes straight after its date. Each day
  needs its own line.
- Rain or history with a future date is reported, and not counted until that day.
- The rain log's own heading may have a month or a year.

### Cover and pauses
- A line under a pot's heading that says only `Covered` or `Uncovered` counts as the heading would,
  unless it's a job's remark or in the history. A pause on such a line is reported, and doesn't
  count. So is a cover that punctuation sets apart from other things, as in `Clay pot, covered`. The
  other words for cover work in the same ways, but `Indoors: no` says nothing.
- Emphasis, quotes or square brackets around words, as in `Fern [covered]` or `**Water**`, make no
  difference in a heading or a job, except that a bracket in a heading can end a negation. No sign
  hides a heading's word for cover, as in `covered☂️`, unless it's struck out as `~~covered~~`.
- A heading that says `not uncovered` or `never uncovered` is reported, and counts as covered.
- A job that was overdue when a pause began is due on the first free day after that pause.
- A job that's paused all year is reported, and left.
- A pause's range may also have `through`, `till` or `until`. If a heading's pause can't be read to
  its end, it's reported, and none of that heading's pauses count.

### Copies of a job
- Lines in one pot with the same name, schedule, pauses, marker and need are one job, whatever their
  case. They're merged into the first, with their remarks in order. The latest tick decides its
  date, or else the earliest date.
- A copy is reported and left, not merged, if a line that could be a pot's title comes between the
  two: one with words, and no indent, bullet, leading date or final full stop.
- So is a copy that isn't indented under the same list line as the first. A list line has a bullet,
  a number or a checkbox, and the nearest one counts. Copies that are under none are merged.
- An open checkbox is reported and left, as a tick is, if merging it would bring two such copies
  under one list line, or leave both under none.

### A job's line
- A tick is `x`, `X`, `✓`, `✔`, `✅` or `☑`. A box with just one other letter or sign is reported.
- `Feed monthly`, `Water twice a week` and names like them are reported, and aren't taken for
  one-offs. So are `twice weekly`, and a range with a long dash, as in `Mon—Fri`. Gaps are in days
  or weeks.
- A schedule in a one-off's remark is reported whether the job is ticked or not, and even if a
  pause, a date, a bracket or a semicolon follows it.
- A recurring job's name also ends in the start of a schedule with `10 or`, `15 &` or `15/`. Like a
  dash, those two signs only count between figures, so `Water pot 2 - every 3 days` rolls.
- `done` and `due` may have `on`, `by` or a colon after them. A tick with no `done` date is reported
  and left if a one-off's name has a date such as `2027-01-02`. So is one whose remark, on the same
  line, has `done` and a date at its start or after a comma, semicolon or opening bracket.
- A job's line gets commas between its parts when it's rewritten.

### Headings and blocks
- A line that begins with `##` is a heading however it's spaced. A single `#` needs a space after
  it, and at most one before it.
- A history is a `History` heading at a deeper level than its pot's. A still deeper `History`
  divides it as a month does, and no dividing heading is added or moved.
- Any other subheading, even `Jobs`, or `2026` outside a history, is a pot of its own. If a new
  `History` heading goes just above such a month or year, it's made at least as deep.
- A block between ``` or ~~~ fences has no pots or jobs. Indented under a job, it's a remark.
  Its fences have the same indent, and an indented block can't hold a line that begins with `##`.
  A job with an unclosed fence under it is reported, and left.

### `--done`
- It compares names as merging does, so emphasis, spacing, and marks such as commas between words
  make no difference. A job that she has ticked by hand counts as having the name.
- A planned day could have come from a tick today if it's exactly the job's interval from today, or
  for any other schedule, any later day. A one-off is ticked even if the history has its name for
  today. A second round in one day takes a tick by hand.
- A job waits or doesn't as the first roll leaves it. The tick is like `done today`, so a date in a
  remark or a name doesn't hold it up.

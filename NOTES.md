# Notes

## Open questions about the spec
- **What do her notes look like?** The spec gives no format. They're taken to be Markdown-like, with
  `#` headings, `- [ ]` checkboxes, schedules in plain English and dates as 2027-01-07.
- **How much rain is enough, and for how long?** Any logged rain counts, unless it's 0 mm, and it
  stands in for one watering. A downpour postpones no further than a shower.
- **Does a second sowing replace the first?** It's taken to be a second batch, so a job that's due
  for the first sowing keeps its date. Dropping a job silently seemed worse than showing one too soon.
- **May a job other than watering count from rain?** Yes, as in `1 day after rain`. Rain gives such
  a job its date, and more rain never moves that date.

## Rules that must always hold
1. Each of my active recurring jobs has exactly one open checkbox, however long I've been away.
2. Rain never postpones a covered pot, or any job except watering.
3. Running it twice on the same day changes nothing more.
4. Nothing that I wrote is lost. A finished job goes to its own pot's history once, with my remarks,
   and my other notes stay as they are, even if the power fails during a run.
5. A job comes back when its schedule says: on its weekday, or so many days after I did it, after
   the job that it follows, or after rain.
6. I'm never asked to do a job during its seasonal pause.

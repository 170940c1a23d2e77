# Garden Task Roller

`garden` keeps the recurring jobs in your garden notes up to date. Tick what you've done and run it.
It moves each finished job to its pot's history, writes in the next one, and lists what's due.

    stet release -o out/garden    # builds it
    out/garden notes.md           # rolls the notes forward, in place
    out/garden notes.md -n        # says what would change, and saves nothing

It goes by your computer's date, unless you give one with `--today 2027-01-07`. It exits with 1 if it
names lines that need your attention. A line that it can't read stays as it is, and the rest still
roll. It exits with 2 if it couldn't read, roll or save the notes.

## An example

```markdown
## Rain
- 2027-01-06 12 mm, evening storm

## Tulsi
From the Lalbagh flower show.
- [x] Water every 2 days, done 2027-01-05 -- leaves were drooping
- [ ] Check for aphids every Mon and Thu

## Methi (covered)
- [ ] Water daily
- [x] Sow methi
  Used last year's seed.
- [ ] Harvest 25 days after sowing
```

After a run on 2027-01-07, that becomes:

```markdown
## Rain
- 2027-01-06 12 mm, evening storm

## Tulsi
From the Lalbagh flower show.
- [ ] Water, every 2 days, due 2027-01-08 (2027-01-07 + 1 day for rain)
- [ ] Check for aphids, every Mon and Thu, due 2027-01-07

### History
- 2027-01-05 Water -- leaves were drooping

## Methi (covered)
- [ ] Water, daily, due 2027-01-07
- [ ] Harvest, 25 days after sowing, due 2027-02-01

### History
- 2027-01-07 Sow methi
  Used last year's seed.
```

## Writing the notes

Each `#` heading is a pot, apart from `Rain` and a pot's `History`. A job is a checkbox with a name,
and then any of these. With no schedule it's a one-off.

| Write | Meaning |
|-|-|
| `every 3 days`, `every 2 weeks`, `daily`, `weekly` | counts from the day that you last did it |
| `every Mon and Thu`, `every Mon-Fri`, `on Sundays` | fixed weekdays |
| `10 days after sowing` | counts from the pot's jobs whose names begin that way, such as `Sow methi` |
| `1 day after rain` | counts from logged rain |
| `pause Jun-Sep`, `pause 15 Nov to 10 Feb` | rests every year, including both ends |
| `due 2027-01-09` | its date, which you may change, or delete to have it worked out again |
| `done 2027-01-05`, `done yesterday` | when you did a ticked job, if it wasn't on the day of the run |
| `-- any words`, or indented lines below | remarks, which go to the history with it |

- **Rain** is a list of dates under a `Rain` heading. It counts as a watering, so `every 3 days`
  starts again from it. Watering on fixed weekdays skips the day of rain and the next.
- **Watering** is a job whose name begins with `Water` or ends with `watering`, and names no
  other work. So rain doesn't postpone `Water and feed` or `Fertilise after watering`.
- **A pot's heading** can say `covered`, `uncovered` or a pause, as in `## Lily (covered, pause
  Nov-Jan)`. That goes for the headings inside it too.
- **To stop a job,** delete its line or mark it `[-]`.

NOTES.md has the finer rules.

## What's proved, and what's tested

The proofs are about the jobs once they've been read, in a run that finishes.

- Each recurring job in a pot is given exactly one open checkbox. A one-off stays until it's ticked.
- Rain makes no difference to the date of a covered pot's job, or of any job except watering. A job
  that's written as `after rain` takes its date from rain, and after that the same holds for it.
- No job is given a date in one of its pauses, or is due while one lasts.
- Working out a job's date a second time, from the same history, rain and day, gives the same date.
- The arithmetic is right for intervals, for the weekday after a tick, for watering after rain, and
  for dating a job from the oldest event that it hasn't been done for.
- A dry run writes no file.

The rest is only tested. That includes reading and rewriting the text, telling which jobs are
watering, which pots are covered and which days a pause covers, and choosing the completion, sowing
or rain to count from. Generated notes check that a second run leaves the whole file as it is and that
no remark or tick is lost, and the to-do list is compared with a day-by-day model. Simulated crashes,
power cuts and simultaneous runs check that the file is always wholly old or wholly new.

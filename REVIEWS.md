# Reviews

## 2027-01-08, at 3a6d65c

### What I tried
- By hand: early, repeated and backdated ticks, `--done` on days running, namesakes, plant lists,
  rain that's logged late, and ordinary words in headings, schedules, remarks and the rain log.
- Files: links, permissions, a line cut short, an empty file, pipes, 20 runs of `--done` at once,
  several time zones, and the years 0000 and 9999. I found no bug there.
- 5,000 random notes, with `--done` and without. None panicked or lost a remark, a second run
  changed nothing, and a dry run printed the same and saved nothing.
- 200 pots with 2.9 million lines, which roll with `--done` in under 5 seconds.

### Bugs, worst first
Each run is `garden notes.md --today 2027-01-08`, unless another day is given. In every case the
program names no line, and exits with 0.

**1. Rain postpones a pot whose heading says that it's covered.**

    ## Rain
    - 2027-01-08 12 mm
    ## Orchid (covered, never leave uncovered)
    - [ ] Water daily

- Right: the watering is due today, or the heading is reported. SPEC.md says that rain never
  postpones a covered pot.
- Seen: `postponed to Sat 2027-01-09 for rain`, and nothing to do. The same happens with
  `## Fern (covered, moved from the uncovered side)` and `## Methi (sprouted: not yet, covered)`.

**2. Only the end of a schedule is read, and the rest becomes the name.** Run on 2027-01-10.

    ## Okra
    - [x] Sow
    - [x] Feed fortnightly on Sundays
    - [ ] Top dress 15, 30 and 45 days after sowing
    - [ ] Harvest 6 weeks 3 days after sowing

- Right: the last three lines are each understood, or reported and left. NOTES.md says that a job
  comes back when its schedule says, and that a name that sounds like a schedule is reported.
- Seen: `Feed fortnightly` is due on 2027-01-17, so she feeds twice as often as she wrote. A job
  named `Top dress 15, 30 and` is due on 2027-02-24, and two feeds are never asked for.
  `Harvest 6 weeks` is due on 2027-01-13, six weeks early.
- `Spray neem once a month on Sundays` and `Mulch monthly, every Sun` come back weekly too.
  `Thin 10–14 days after sowing` is rewritten as `Thin 10–, 14 days after sowing`.

**3. A word after a heading's pause adds a month to it.** Run on 2027-05-01.

    ## Adenium (pause Jun-Sep, may rot in the monsoon)
    - [ ] Water every 3 days

- Right: the watering is due on 2027-05-01, or the heading is reported. The pause begins in June.
  On a job's line, `pause Jun-Sep, may rot` is reported.
- Seen: `postponed to Fri 2027-10-01 for pause`, so the pot gets no water in May. Likewise
  `## Peas (pause Jun-Sep, Oct sowing)` is paused all through October.

**4. A tick whose date is in its remark is recorded for today.**

    ## Methi
    - [x] Sow methi
      done 2027-01-02
    - [ ] Harvest 25 days after sowing

- Right: the tick is reported and left. NOTES.md says so of a tick whose only date is in its remark,
  and README.md says that indented lines are remarks. `Sow methi -- done 2027-01-02` is reported.
- Seen: the history gets `- 2027-01-08 Sow methi`, and the harvest is due on 2027-02-02, six days
  late. The tick is also recorded for today with `-- old seed. Done 2027-01-02`, `-- sown 2027-01-02`
  or `-- 2027-01-02`.

**5. A day that's logged as dry counts as rain.**

    ## Rain
    - 2027-01-08 cloudy, no rain today
    ## Tulsi
    - [ ] Water every 3 days

- Right: the watering is due today. NOTES.md says that `no rain`, `dry` and `nil` don't count, and
  neither `cloudy, no rain` nor `no rain today` does.
- Seen: `postponed to Mon 2027-01-11 for rain`. The same happens with `hot and dry`,
  `sunny, dry all day`, `Fri dry`, `Fri nil`, `no rainfall` and `did not rain`.

**6. A second early tick brings back the weekday that the first one cleared.**

    ## Rose
    - [ ] Spray neem, every Sun, due 2027-01-10

Run with `--done "Spray neem"` on Friday 2027-01-08, and again on Saturday 2027-01-09.

- Right: it isn't due on 2027-01-10. NOTES.md says that a weekday job that's ticked ahead of its
  next day isn't asked for again on that day, and both ticks are ahead of it.
- Seen: Friday's run gives 2027-01-17, and Saturday's moves it back to 2027-01-10. So she's told to
  spray for a third day running. Ticks by hand do the same. The model in src/diary.tests has the
  same rule.

**7. Recording a forgotten tick skips the coming weekday.**

    ## Rose
    - [x] Feed, every Sun, due 2027-01-10, done 2026-12-27
    ### History
    - 2027-01-03 Feed

- Right: it's still due on 2027-01-10. It was last done on Sunday 2027-01-03, and the tick is for
  the Sunday before that, so nothing was done early.
- Seen: `due Sun 2027-01-17`, and that week's feed is never asked for.

**8. Rain that's logged late brings back a job that has been done since.**

    ## Rain
    - 2027-01-03 12 mm
    ## Tulsi
    - [x] Empty saucer, 1 day after rain, due 2027-01-04

Run on 2027-01-07. Then add `- 2027-01-05 8 mm` to the rain, and run on 2027-01-08.

- Right: it goes on waiting. NOTES.md says that such a tick clears all the rain before its day.
- Seen: it's due on 2027-01-06 and `2 days late`, though the history has it done on 2027-01-07.

### For the owner to decide
README.md or NOTES.md names each of these gaps, or the rule behind it. I tried each, and none is
reported when it happens.

- **A drizzle can postpone a pot that has a need.** With `Lemon (needs 10 mm outdoors)`, or
  `Water (needs 10 mm), every 3 days`, 2 mm puts the watering off for three days. A rain line that's
  pasted twice counts twice, so 6 mm meets a need of 10 mm.
- **Other words for cover, and the guess at watering.** Rain postpones `Fern (under the roof)`, and
  also `Water hyacinth removal`.
- **The whole rain log can be ignored.** That happens under `# Rain (needs 5 mm)`, `# Rain gauge` or
  `# Rain log, Bengaluru`, and below a subheading such as `## Week 1`.
- **Heavy rain can count for nothing.** `2 inches` doesn't meet a need of 5 mm, and
  `dry morning, storm at night` is a dry day.
- **`--done` can pass over a job that wasn't done.** If a pot's daily `Feed` is ticked today,
  `--done Feed` leaves its `Feed, every Sun` open. A namesake's tick also puts off a job's next date.
- **`--done Water --done Feed` ticks only `Feed`.** Repeating `--done` for a one-off exits with 2.
- **A harvest can be late or missed.** Correcting a sowing's date leaves the harvest where it was,
  and an earlier sowing that's typed into the history never gets one.
- **A recurring job can pass for a one-off.** `Feed first Sunday of the month` is gone once it's
  ticked.
- **Moving a remark can change it.** A link that ends in `rose--red` goes to the history as
  `rose -- red`, and a remark's blank lines stay behind, even those inside a fenced block.

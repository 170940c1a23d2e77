# Reviews

## 2027-01-08, at 3a6d65c

### What I tried
- By hand: early, repeated and backdated ticks, `--done` on days running, namesakes, plant lists,
  rain that's logged late, and ordinary words in headings, schedules, remarks and the rain log.
- Files: links, permissions, a line cut short, an empty file, pipes, 20 runs of `--done` at once,
  several time zones, and the years 0000 and 9999. I found no bug there.
- 5,000 random notes, with `--done` and without. None panicked or lost a remark, a second run
  changed nothing, and a dry run printed the same and saved nothing.
- 200 pots with 2.9 million lines, which roll with `--done` in under 5 seconds.

### Bugs, worst first
Each run is `garden notes.md --today 2027-01-08`, unless another day is given. In every case the
program names no line, and exits with 0.

**1. Rain postpones a pot whose heading says that it's covered.**

    ## Rain
    - 2027-01-08 12 mm
    ## Orchid (covered, never leave uncovered)
    - [ ] Water daily

- Right: the watering is due today, or the heading is reported. SPEC.md says that rain never
  postpones a covered pot.
- Seen: `postponed to Sat 2027-01-09 for rain`, and nothing to do. The same happens with
  `## Fern (covered, moved from the uncovered side)` and `## Methi (sprouted: not yet, covered)`.

**2. Only the end of a schedule is read, and the rest becomes the name.** Run on 2027-01-10.

    ## Okra
    - [x] Sow
    - [x] Feed fortnightly on Sundays
    - [ ] Top dress 15, 30 and 45 days after sowing
    - [ ] Harvest 6 weeks 3 days after sowing

- Right: the last three lines are each understood, or reported and left. NOTES.md says that a job
  comes back when its schedule says, and that a name that sounds like a schedule is reported.
- Seen: `Feed fortnightly` is due on 2027-01-17, so she feeds twice as often as she wrote. A job
  named `Top dress 15, 30 and` is due on 2027-02-24, and two feeds are never asked for.
  `Harvest 6 weeks` is due on 2027-01-13, six weeks early.
- `Spray neem once a month on Sundays` and `Mulch monthly, every Sun` come back weekly too.
  `Thin 10–14 days after sowing` is rewritten as `Thin 10–, 14 days after sowing`.

**3. A word after a heading's pause adds a month to it.** Run on 2027-05-01.

    ## Adenium (pause Jun-Sep, may rot in the monsoon)
    - [ ] Water every 3 days

- Right: the watering is due on 2027-05-01, or the heading is reported. The pause begins in June.
  On a job's line, `pause Jun-Sep, may rot` is reported.
- Seen: `postponed to Fri 2027-10-01 for pause`, so the pot gets no water in May. Likewise
  `## Peas (pause Jun-Sep, Oct sowing)` is paused all through October.

**4. A tick whose date is in its remark is recorded for today.**

    ## Methi
    - [x] Sow methi
      done 2027-01-02
    - [ ] Harvest 25 days after sowing

- Right: the tick is reported and left. NOTES.md says so of a tick whose only date is in its remark,
  and README.md says that indented lines are remarks. `Sow methi -- done 2027-01-02` is reported.
- Seen: the history gets `- 2027-01-08 Sow methi`, and the harvest is due on 2027-02-02, six days
  late. The tick is also recorded for today with `-- old seed. Done 2027-01-02`, `-- sown 2027-01-02`
  or `-- 2027-01-02`.

**5. A day that's logged as dry counts as rain.**

    ## Rain
    - 2027-01-08 cloudy, no rain today
    ## Tulsi
    - [ ] Water every 3 days

- Right: the watering is due today. NOTES.md says that `no rain`, `dry` and `nil` don't count, and
  neither `cloudy, no rain` nor `no rain today` does.
- Seen: `postponed to Mon 2027-01-11 for rain`. The same happens with `hot and dry`,
  `sunny, dry all day`, `Fri dry`, `Fri nil`, `no rainfall` and `did not rain`.

**6. A second early tick brings back the weekday that the first one cleared.**

    ## Rose
    - [ ] Spray neem, every Sun, due 2027-01-10

Run with `--done "Spray neem"` on Friday 2027-01-08, and again on Saturday 2027-01-09.

- Right: it isn't due on 2027-01-10. NOTES.md says that a weekday job that's ticked ahead of its
  next day isn't asked for again on that day, and both ticks are ahead of it.
- Seen: Friday's run gives 2027-01-17, and Saturday's moves it back to 2027-01-10. So she's told to
  spray for a third day running. Ticks by hand do the same. The model in src/diary.tests has the
  same rule.

**7. Recording a forgotten tick skips the coming weekday.**

    ## Rose
    - [x] Feed, every Sun, due 2027-01-10, done 2026-12-27
    ### History
    - 2027-01-03 Feed

- Right: it's still due on 2027-01-10. It was last done on Sunday 2027-01-03, and the tick is for
  the Sunday before that, so nothing was done early.
- Seen: `due Sun 2027-01-17`, and that week's feed is never asked for.

**8. Rain that's logged late brings back a job that has been done since.**

    ## Rain
    - 2027-01-03 12 mm
    ## Tulsi
    - [x] Empty saucer, 1 day after rain, due 2027-01-04

Run on 2027-01-07. Then add `- 2027-01-05 8 mm` to the rain, and run on 2027-01-08.

- Right: it goes on waiting. NOTES.md says that such a tick clears all the rain before its day.
- Seen: it's due on 2027-01-06 and `2 days late`, though the history has it done on 2027-01-07.

### For the owner to decide
README.md or NOTES.md names each of these gaps, or the rule behind it. I tried each, and none is
reported when it happens.

- **A drizzle can postpone a pot that has a need.** With `Lemon (needs 10 mm outdoors)`, or
  `Water (needs 10 mm), every 3 days`, 2 mm puts the watering off for three days. A rain line that's
  pasted twice counts twice, so 6 mm meets a need of 10 mm.
- **Other words for cover, and the guess at watering.** Rain postpones `Fern (under the roof)`, and
  also `Water hyacinth removal`.
- **The whole rain log can be ignored.** That happens under `# Rain (needs 5 mm)`, `# Rain gauge` or
  `# Rain log, Bengaluru`, and below a subheading such as `## Week 1`.
- **Heavy rain can count for nothing.** `2 inches` doesn't meet a need of 5 mm, and
  `dry morning, storm at night` is a dry day.
- **`--done` can pass over a job that wasn't done.** If a pot's daily `Feed` is ticked today,
  `--done Feed` leaves its `Feed, every Sun` open. A namesake's tick also puts off a job's next date.
- **`--done Water --done Feed` ticks only `Feed`.** Repeating `--done` for a one-off exits with 2.
- **A harvest can be late or missed.** Correcting a sowing's date leaves the harvest where it was,
  and an earlier sowing that's typed into the history never gets one.
- **A recurring job can pass for a one-off.** `Feed first Sunday of the month` is gone once it's
  ticked.
- **Moving a remark can change it.** A link that ends in `rose--red` goes to the history as
  `rose -- red`, and a remark's blank lines stay behind, even those inside a fenced block.

## 2027-01-08, a second review, at 21aa041
The code hasn't changed, so bugs 1 to 8 are still open, and these are numbered after them.

### What I tried
- By hand: jobs that follow a sowing, correcting a reported line, histories that she types herself,
  mistyped boxes, emoji, Kannada names, links, fences and HTML comments.
- Files: 90 runs that were killed, or had their notes appended to or replaced meanwhile, a save that
  fails part way, and text that isn't UTF-8. Nothing was lost.
- 1,000 random notes. Twelve daily runs gave the same notes as one run after twelve days away. The
  order of the pots, CRLF and a byte order mark made no difference, and reports named fitting lines.
- 30 years of rain with 500 pots, and one pot with 2,000 jobs and 50,000 entries. Each takes under a
  second.

### Bugs, worst first
Each run is `garden notes.md --today 2027-01-08`, unless another day is given. The program names no
line and exits with 0, unless it says otherwise below.

**9. A heading with `except` and a month stops the pot's watering.** Run on 2027-04-01.

    ## Chilli (full sun except Apr-May)
    - [ ] Water daily

- Right: the watering is due that day, or the heading is reported. She wrote no pause, and neither
  README.md nor NOTES.md says that `except` makes one.
- Seen: `postponed to Tue 2027-06-01 for pause`, so the pot gets no water in April or May.
- `Fern (covered except in April)` and `Tulsi (never pause in April)` are paused for April too.

**10. A sowing that counts from the last sowing doesn't come back.**

    ## Trough
    - [x] Sow methi, 14 days after sowing
    ### History
    - 2026-10-01 Sow palak

- Right: it's due on 2027-01-22, or it's reported. README.md says that `after sowing` counts from
  the pot's jobs whose names begin that way, such as `Sow methi`.
- Seen: `waiting (last counted 2026-10-01)`, and there's still nothing to do on 2027-03-01. Without
  the old palak it's reported. A job that's named just `Sow` comes back on 2027-01-22.
- `Sow next batch, 14 days after sowing`, below a ticked `Sow methi`, comes up once and then waits.

**11. Rain postpones a covered pot if a sign touches the word.**

    ## Rain
    - 2027-01-08 12 mm
    ## Fern (covered☂️)
    - [ ] Water every 3 days

- Right: the watering is due today, or the heading is reported. SPEC.md says that rain never
  postpones a covered pot, and NOTES.md that emphasis, quotes or brackets make no difference.
- Seen: `postponed to Mon 2027-01-11 for rain`. The same happens with `Fern <covered>`,
  `Fern ==covered==`, `Fern «covered»`, `Fern...covered` and `Fern (East side.Covered)`.

**12. A schedule after a dash is dropped, and the job ends with its first tick.**

    ## Rose
    - [x] Feed -- every two weeks

- Right: it's reported and left. NOTES.md says so of a one-off whose remark is a schedule.
- Seen: it goes to the history, and no checkbox is left. The same happens with
  `Feed -- fortnightly`, `Feed — compost tea, every 14 days` and
  `Harvest — 25 days after sowing methi`.

**13. Recording a forgotten harvest cancels the harvest of a batch that was sown after it.**

    ## Methi
    - [x] Harvest, 25 days after sowing, due 2027-01-26, done 2026-12-30
    ### History
    - 2026-12-05 Sow methi
    - 2027-01-01 Sow methi
    - 2027-01-03 Harvest

- Right: it's still due on 2027-01-26. Both cuts were of December's batch, and one on 2026-12-30
  can't be of seed that was sown on 2027-01-01.
- Seen: `waiting (last counted 2027-01-01)`, so January's harvest is never asked for. Bug 7 is the
  like of this for weekdays.

**14. A slip in ticking makes a job vanish from the to-do list.**

    ## Tulsi
    - [xx] Water, every 3 days, due 2027-01-08

- Right: it's rolled or reported, as `[o]` is. NOTES.md says that a box with another letter or sign
  is reported, and SPEC.md that each active job has an open occurrence.
- Seen: `Nothing to do`, and no next watering. The same happens with `[✓✓]`, `[x.]`, `[done]`,
  `[x` and `✅ [ ]`, and with a correct checkbox that's indented by no-break spaces.

**15. An indented history is ignored, though indented jobs are read.**

    ## Methi
      - [ ] Sow methi every 40 days
      - [ ] Harvest 25 days after sowing
    ### History
      - 2027-01-05 Sow methi

- Right: the sowing is due on 2027-02-14 and the harvest on 2027-01-30, as they are without the
  indent, or the entry is reported. There's no entry above it whose remark it could be.
- Seen: she's told to sow again today, and the harvest is `waiting`. One space is enough. The same
  happens with no indent if the date is `**2027-01-05**`, `2027-1-5` or `5 Jan 2027`.

**16. Correcting a reported typo dates a new job from the oldest sowing.**

    ## Methi
    - [ ] Harvest 25 days after sowng
    ### History
    - 2026-03-01 Sow methi
    - 2026-03-26 Harvest
    - 2027-01-05 Sow methi

The first run reports `sowng`, and exits with 1. Correct that word, and run again.

- Right: it's due on 2027-01-30. NOTES.md says that a new job counts from the latest event.
- Seen: it's due on 2026-03-26 and `288 days late`, though the history has it done on that day.
  Correcting a reported `1 day after heavy rain` likewise goes back to the oldest rain in the log.

**17. A tick's date is passed over if it's in words, or comes before the name.**

    ## Methi
    - [x] Sow methi, done last Sunday

- Right: it's recorded for 2027-01-03, or reported and left, as `done - 2027-01-02` is.
- Seen: the history gets `- 2027-01-08 Sow methi, done last Sunday`. It's today as well with
  `done two days ago` and `Sow methi on 2 Jan`. Bug 4 is the like of this for remarks.
- `done yesterday, Water, every 3 days, due 2027-01-07` and `2027-01-05 Water every 3 days` are
  also recorded for today, and come back with those words as part of their names.

**18. `--done` misses a pot whose job has another apostrophe.** Run with `--done "Spray Amma's mix"`.

    ## Rose
    - [ ] Spray Amma’s mix, weekly, due 2027-01-10
    ## Lemon
    - [ ] Spray Amma's mix, weekly, due 2027-01-10

- Right: both are ticked. NOTES.md says that punctuation makes no difference, and phones type `’`.
- Seen: only the lemon's is. Likewise `--done "Feed 19-19-19"` misses `Feed 19:19:19`.

**19. A link in a job's name is read as a schedule, and is broken in her notes.**

    ## Rose
    - [ ] Read https://example.com/tips/weekly

- Right: the link stays whole. NOTES.md says that nothing she wrote is lost.
- Seen: the line becomes `Read https://example.com/tips/, weekly, due 2027-01-08`.

**20. An example inside a longer fence is rolled.**

    ## Tulsi
    ````markdown
    ```
    - [x] Sow methi
    ```
    ````

- Right: nothing changes. NOTES.md says that a block between fences has no jobs.
- Seen: the line is cut out of the block, and the tulsi's history gets a sowing for today.

### For the owner to decide
README.md or NOTES.md gives the rule behind each of these. I tried each, and none is reported.

- **Watering on the right day can leave a fortnight's gap.** `Water, every Sun` is due on 2027-01-10,
  and 2 mm falls the day before. `--done Water` on the Sunday gives 2027-01-24, while a tick by hand
  before any run gives 2027-01-17. A week is also skipped if Monday's rain postpones the job before
  she records Sunday's watering.
- **Clearing a pot and resowing it can lose the new harvest.** Tick a waiting `Harvest` for a last
  cut, and `Sow methi` with it, and the new batch never gets one. Nor does it if the harvest that she
  ticks was dated by hand, for a crop whose sowing isn't in the notes.
- **Bringing a harvest forward by one day can bring it back,** if the history has an old sowing with
  no harvest. README.md's "Limits" only warns of moving it halfway to the previous batch's.
- **Bringing a weekday job forward asks for it twice.** Move Sunday's date to Saturday and tick it
  then, and it's due again on Sunday. So is a new line that's ticked before it has a date.
- **Any length in a rain line is its amount.** `drizzle -- soil still dry 2 cm down` and
  `drizzle, 40 mm forecast for Sunday` each meet a need of 10 mm, and postpone the watering.
- **A dose can make a feed count as watering.** Rain leaves `Water with neem` alone, but postpones
  `Water with neem, 5 ml per can` and `Water with rose mix`.
- **A cover or a pause at the foot of a pot is ignored** once the pot has a history, which is where
  the foot then is. So are `Covered ✅` and `Kept indoors`, even above the history.
- **A pause or a date after a dash is only a remark.** `Feed every 14 days — pause Jan-Feb` is due in
  January, and `Repot — due 2027-01-08` is never listed.
- **A heading's pause can't be for one job, or be open-ended.** `Rose (feeding paused Apr-May)` stops
  the watering too, and `paused from Mar onwards` ends on 31 March.
- **Fences can hide whole pots.** With `~~~~~~~~` as a rule between pots, every second pot is passed
  over. A fence that she forgets to close hides everything as far as the next block.

# Garden Task Roller

`garden` is a command for a gardener who keeps her notes in a text file, with a heading for each pot
and a checkbox for each job. You tick what you've done, and run it. It moves each finished job to
its pot's history, writes in when the job is next due, and lists what there is to do today. Rain
that you've logged postpones the watering of pots in the open, and a job can rest for a season.

Its main rules are proved for the notes as it has read them. Each recurring job gets exactly one
open checkbox, rain postpones only watering in the open, and a second run gives the same dates.
Reading your words and writing them back are only tested. "What's proved, and what's tested" says
more, and "Limits" lists the mistakes that it's known to make.

## A first run

Build the program once, in this folder:

    stet release -o out/garden

Save these notes as `notes.md`:

```markdown
## Rain
- 2027-01-06 12 mm, evening storm

## Tulsi
From the Lalbagh flower show.
- [x] Water every 2 days, done 2027-01-05 -- leaves were drooping
- [ ] Check for aphids every Mon and Thu

## Methi (covered)
- [ ] Water daily
- [x] Sow methi
  Used last year's seed.
- [ ] Harvest 25 days after sowing
```

Then run it:

    out/garden notes.md --today 2027-01-07

It prints what it has changed, and then what there is to do:

```text
Tulsi: Water: done Tue 2027-01-05
Tulsi: Water: postponed to Fri 2027-01-08 for rain
Tulsi: Check for aphids: due Thu 2027-01-07
Methi (covered): Water: due Thu 2027-01-07
Methi (covered): Sow methi: done Thu 2027-01-07
Methi (covered): Harvest: due Mon 2027-02-01

To do on Thu 2027-01-07:
  Tulsi: Check for aphids
  Methi (covered): Water
```

Afterwards `notes.md` looks like this. The rain has put off the tulsi's watering, but not the
covered methi's.

```markdown
## Rain
- 2027-01-06 12 mm, evening storm

## Tulsi
From the Lalbagh flower show.
- [ ] Water, every 2 days, due 2027-01-08 (2027-01-07 + 1 day for rain)
- [ ] Check for aphids, every Mon and Thu, due 2027-01-07

### History
- 2027-01-05 Water -- leaves were drooping

## Methi (covered)
- [ ] Water, daily, due 2027-01-07
- [ ] Harvest, 25 days after sowing, due 2027-02-01

### History
- 2027-01-07 Sow methi
  Used last year's seed.
```

## Everyday use

Tick your jobs, log any rain, and run `out/garden notes.md`. It changes the file in place, and
running it again on the same day changes nothing more.

| Option | What it does |
|-|-|
| `--today 2027-01-07` | It acts as if that were today. Otherwise it goes by your computer's date. |
| `-n` or `--dry-run` | It says what would change, and saves nothing. |
| `--done "Spray neem"` | It also ticks that job in every pot. |

If it can tell that it hasn't understood a line, that line is *reported and left*. That means that
it tells you the line's number and what's wrong, leaves the line as it is, and rolls the rest. It
exits with 1 if it has reported any line. It exits with 2 if it couldn't read, roll or save the
notes, or if no job has the name that you gave to `--done`.

## Writing the notes

Each `#` heading is a pot, apart from `Rain` and a pot's `History`. A job is a checkbox with a name,
and then any of these. With no schedule it's a one-off.

| Write | Meaning |
|-|-|
| `every 3 days`, `every 2 weeks`, `daily`, `weekly` | counts from the day that you last did it |
| `every Mon and Thu`, `every Mon-Fri`, `on Sundays` | fixed weekdays |
| `10 days after sowing` | counts from the pot's jobs whose names begin that way, such as `Sow methi` |
| `1 day after rain` | counts from logged rain |
| `pause Jun-Sep`, `pause 15 Nov to 10 Feb`, `except Apr-May` | rests every year, including both ends |
| `is watering`, `not watering` | after a comma, says whether rain can do this job |
| `needs 10 mm`, `needs 10 mm of rain` | after a comma, says how much rain is enough, for watering or a job that follows rain |
| `due 2027-01-09` | its date, which you may change, or delete to have it worked out again |
| `done 2027-01-05`, `done yesterday` | when you did a ticked job, if it wasn't on the day of the run |
| `-- any words`, or indented lines below | remarks, which go to the history with it |

- **Rain** is a list of dates under a `Rain` heading. It counts as a watering, so `every 3 days`
  starts again from it. Watering on fixed weekdays skips the day of rain and the next.
- **An amount** follows the date, as `12 mm`, `1.2cm` or just `12`, with up to three decimals. A
  day's lines add up. A line with two amounts, or one like `dry morning, 20 mm at night`, is
  reported and counts for no job.
- **Watering** is a guess without a marker. The guess is a name that begins with `Water` or ends
  with `watering`, and names no other work that it knows, so rain doesn't postpone `Water and feed`.
  Where it's wrong, write `Deep water, is watering` or `Water well and tie up, not watering`. The
  marker stays on the line, and isn't part of the name. A covered pot ignores rain, whatever the
  marker says.
- **A pot's heading** can say `covered`, `uncovered`, a need or a pause, as in
  `## Lily (covered, pause Nov-Jan)`. That goes for the headings inside it too. A line under the
  heading that says only `Covered: no` or `Covered: yes` overrules the cover in that heading.
- **The words for cover** are `covered`, `indoors`, `indoor` and `under cover`, and no others.
  `not covered` and `not under cover` mean that rain reaches the pot. `not indoors` says nothing
  either way, so `Fern (covered, not indoors)` is covered.
- **A history or the rain log** may be divided by deeper headings that name only a month or a year,
  such as `#### 2026` or `#### January 2027`. New entries go at the end of the whole history.
- **Plants that are listed in one pot** share its jobs and its history. If two have the same job
  indented under them, the second is reported and left. So is a tick that would let the two merge.
  To have both roll, give each plant a heading, or name the jobs apart, as in `Feed chilli`.
- **To stop a job,** delete its line or mark it `[-]`.

"Where it guesses at your words" and NOTES.md have the finer rules.

## Ticking a job in every pot

After a round of the whole terrace, run `out/garden notes.md --done "Spray neem"`. It rolls the
notes, ticks each open job of that name for today, and rolls again. Each one goes to its pot's
history with its remarks, comes back on its schedule, and dates the jobs that follow it. You get the
changes from both rolls, and then one to-do list. `--today` and `-n` work as usual.

- **The whole name has to match,** whatever its case. `Spray neem` isn't `Spray neem oil`.
- **It needn't be due.** One-offs are ticked too, and so are jobs that rain has postponed.
- **It passes over** a job that's waiting, one that's in a pause today, and a line that's reported
  and left. It also passes over a recurring job that has come back from a tick today, so running it
  twice does no harm. If a tick would let two plants' jobs merge, the line is reported and stays
  open.
- **It takes one name.** A second `--done` is refused, so it saves nothing and exits with 2.
- **If no job has that name,** it says so, saves nothing and exits with 2. A job that's stopped, in
  the history, or reported and left doesn't count.

## Saying how much rain is enough

A job with no need counts any rain, even a drizzle. To set a need for the whole terrace, put it in a
heading of its own, with all the pots under it at a deeper level. It can't go in the `Rain` heading.

```markdown
# Rain
- 2027-01-06 4.5 mm

# Terrace (needs 5 mm)
## Tulsi
- [ ] Water every 2 days
## Lemon (needs 10 mm)
- [ ] Water every 3 days
- [ ] Empty saucer, 1 day after rain, needs 25 mm
## Seed tray
- [ ] Water daily, needs 0 mm
```

A job's own need wins, and then the nearest heading's. A heading's need is only for watering, and
`needs 0 mm` means no need. A need on a line of its own doesn't count, and is reported unless it's
in a remark or the history.

A day counts if its own amount is above 0 and, with the previous day's added, reaches the need. For
that job, no other day is rain. If today's and yesterday's rain fall short for watering in an
uncovered pot, the to-do list says so, as in `Water (had 4.5 of 10 mm)`, and you can top it up.

## What's proved, and what's tested

The proofs are about the dates that `garden` works out once it has read your notes. **Reading the
notes, writing them back and the to-do list are only tested.** Reading includes which pots are
covered, which jobs are watering, which names match, which days a pause covers, what each job needs,
and when and how much it rained. If a line is misread, the rules below hold for what was read, and
not for what you meant. "Limits" has examples.

The rules leave out a line that's reported and left as it is. That a run always finishes is only
tested. A job's *planned day* is its date before rain or a pause postpones it.

**Checkboxes**
- Each recurring job gets exactly one open checkbox. A one-off stays until it's ticked.
- A second run on the same day gives each open checkbox the same date.
- A dry run writes no file, with `--done` or without.

**Dates**
- A ticked job with an interval is planned for that many days after it was last done. A tick or a
  history entry for another job of the same name in that pot counts as doing it.
- A ticked job on fixed weekdays is planned for one of those days, within a fortnight of when it was
  last done. If that was on one of them, it's planned for the very next. Whether it skips one
  after a tick on another day, as it should only if that was early, is only tested, and "Limits" has
  cases where it's wrong.
- Given a weekday job's previous tick and the day that it planned, another tick never plans an
  earlier day. Finding those two in your notes is only tested.
- A ticked job that follows a sowing, another job or rain either waits, or is planned for the right
  number of days after one of those. That it picks the right one, and waits only when it should, is
  only tested, and "Limits" has cases where it doesn't. The first date of a job that you've just
  written is only tested too.
- An open job keeps its planned day, unless you tick an earlier sowing that gets a turn first, as
  "Limits" describes. If you've written the job twice, only one of its two dates is kept.

**Rain and pauses**
- Rain never postpones a covered pot, a job that's marked `not watering`, or any job except
  watering.
- Rain postpones a job only after a day with enough rain for it. So a drizzle never does, however
  long it lasts, if each day has less than half of the job's need.
- A job that's written as `after rain` takes a new date only from a day with enough rain. For a job
  that you've written twice, that's only tested.
- Watering in the open is never due on or before a day with enough rain.
- No job gets a due date in one of its pauses, or is due while one lasts. For a recurring job, that
  includes its pot's pauses.
- Nothing but rain or a pause postpones a job. It's due again by the first day, from today on, that
  suits its weekdays and is clear of both. How late it's said to be is only tested.

**`--done`**
- It never ticks a job with another name.
- In a pot, it chooses every job with that name, unless the job is waiting, is paused today, or
  looks done today. A recurring job looks done if the history has its name for today and its planned
  day could have come from that tick, even if the tick was another job's. That the chosen jobs are
  then ticked in every pot, unless two plants' jobs would merge, is only tested.
- A recurring job that's ticked for today comes back waiting or looking done, so `--done` doesn't
  tick it again that day.

## Where it guesses at your words

- **A schedule after a dash.** A one-off is reported and left if any part of its remark, between
  commas, says only a schedule, as in `Feed — compost tea, every 14 days`. That includes
  `every two weeks`, `fortnightly`, and `25 days after` anything. With any other word the part is
  just a remark, like `weekly market`. So `Feed — compost tea every 14 days` ends with its first
  tick, and so does a one-off whose schedule is on an indented line below it.
- **A schedule that begins in the name.** A line is reported and left if its name ends in another
  schedule, as in `Feed fortnightly on Sundays`, or in the start of one: `6 weeks`, `30 and`,
  `20 to` or `10–`. `Water mornings` is just a name, and so is a length of time straight after
  `for`, `in` or `within`. Only the name's end is checked, so `Feed fortnightly with tea on Sundays`
  comes back weekly. A bare number passes too, so `Top dress 15, 30, 45 days after sowing` gives one
  feed. `Thin tray 2 - 14 days after sowing` looks like a range, so use a comma there.
- **Cover.** A heading that says both covered and uncovered, in any of their words, is reported and
  counts as covered. `Covered: no` on a line under a heading still overrules it. A negation has to
  be next to its word, as in `not yet covered` or `covered: no`, so `never leave uncovered` says
  uncovered. It doesn't reach across a comma, and one that comes first also stops at other
  punctuation, as in `(sprouted: not yet) (covered)`. `covered, no sun` is covered.
- **A heading's pause.** Only `pause` or `paused` makes one, and not straight after `no`, `not` or
  `never`. So `full sun except Apr-May` and `never pause in April` pause nothing, and aren't
  reported. No other words take a pause back, so `don't pause in April` pauses April, and
  `pause Jun-Sep except Aug` includes August. The `not` of `Touch-me-not` is just a part of its
  name.
- **Dated lines that don't count.** A heading is reported if it has dated lines, and is nearly a
  history or the rain log: `## History` under `## Lemon`, `History 2026`, or either word with more
  after punctuation, as in `Rain (needs 10 mm)`. `Rain gauge` passes for a pot, as `Rain lily` does.
  And if `## Lemon` is inside a `# Terrace` that has recurring jobs of its own, `## History` is the
  terrace's, and isn't reported.

## Limits

In these cases `garden` may not do what you meant. It doesn't warn you, unless that's said here.

### Ticks and their dates
- **A slip in a box hides the job.** `[xx]`, `[done]`, `[x` and `✅ [ ]` aren't checkboxes, and nor
  is one that's indented by no-break spaces. Write `- [x]`, and indent with plain spaces or tabs.
- **A date in a remark can be missed,** and the tick is then recorded for today. That happens with
  `done 2027-01-02` on an indented line, and with `-- sown 2027-01-02`. Put `done 2027-01-02` on the
  job's own line, before any dash.
- **A date in words or before the name is missed too,** as in `done last Sunday`, `Sow on 2 Jan` or
  `done yesterday, Water`. Write `done 2027-01-03` or `done yesterday`, after the name.
- **A history entry is ignored if it's indented, or its date is in another form,** such as
  `5 Jan 2027` or `**2027-01-05**`. Write `- 2027-01-05 Sow methi`, with no indent.

### Schedules and names
- **Some schedules pass for a one-off.** `Feed first Sunday of the month` is gone once it's ticked.
  Write `Feed every 4 weeks`, with a `due` date on a Sunday.
- **A pause or a date after a dash is only a remark,** as in `Repot — due 2027-01-08`. Use a comma.
- **Jobs with one name in a pot share their history.** A tick of one can put off the other's next
  date, or make `--done` pass over it. Name them apart, as `Feed tea` and `Feed NPK`.
- **`--done` tells some spellings apart.** `Amma's` misses a phone's `Amma’s`, and `19-19-19` misses
  `19:19:19`. Type the name the same way in every pot, and copy it into the command.
- **Repeating `--done` for a one-off gives an error,** since that job has gone. It exits with 2, and
  there's nothing to put right.

### Fixed weekdays
- **A forgotten tick can skip a week if the job was last done late.** Say that you last did
  `every Sun` on Tuesday, and now tick it for an earlier Sunday. The coming Sunday is skipped. Type
  the forgotten day into the history instead, as `- 2026-12-27 Feed`.
- **A job that's brought forward is asked for twice.** If you move Sunday's date to Saturday and
  tick it then, it's due again on Sunday. So is a new line that's ticked before it has a date. Let
  `garden` date the line, leave that date alone, and just tick it early.
- **An early tick is only known by the date that it gave.** Tick `every Sun` on Friday and again on
  Saturday, and Sunday stays cleared. Leave its date alone in between, or Sunday is asked for again.

### Sowings and the jobs that follow them
A job's line doesn't record which sowing it's for, and most of these limits come from that.

- **A sowing doesn't count from itself.** `Sow methi, 14 days after sowing` only follows other
  sowings, so it may wait for ever. Write `Sow methi every 14 days`.
- **Ticking a forgotten harvest can cancel a later batch's.** Type the old harvest into the history
  instead, as `- 2026-12-30 Harvest`.
- **A last harvest that's ticked with a new sowing can use up the new batch's turn.** That happens
  if the harvest was waiting, or was dated by hand for a sowing that isn't in the notes. Delete
  `waiting (…)` from its line, and it's dated from the new sowing.
- **Correcting a reported typo, such as `after sowng`, dates the job from the oldest sowing or
  rain.** Delete `waiting` from the line when you correct it.
- **A harvest that's brought forward can be asked for again.** That happens if you move its date
  halfway or more to the previous batch's, or even by a day if the history has an old sowing with no
  harvest. To harvest early, leave the date alone and just tick it.
  If it has already come back, change its date to the next batch's. If there's no next batch, put
  `waiting (last counted 2027-01-05)` in place of `due …`, with the day of the last sowing.
- **Correcting a sowing or rain doesn't move a date that it has already given,** and nor does
  changing a need. Change that date yourself, or delete `due …` to have it worked out from the
  latest sowing or rain. A postponement for rain is different, and is worked out afresh in each run.
- **An earlier sowing gets a turn only if you tick it** while the job is planned for exactly the day
  that a later sowing gives it, and the job hasn't been done on or after the day that the earlier
  one would give it. It gets none if you type it into the history, if you've moved the job's date,
  or if the job is waiting after a later sowing. So tick the sowing, and run `garden` before you
  tick its harvest. Otherwise add a one-off for that batch, such as
  `Harvest old methi, due 2027-01-14`.

### The rain log
- **Some ways of saying dry count as rain,** such as `cloudy, no rain today`, `hot and dry`,
  `Fri nil` and `did not rain`. Put `dry` or `0 mm` straight after the date, or leave the day out.
- **A line that begins as dry hides unmeasured rain.** `dry morning, storm at night` is a dry day.
  Write just the rain, as in `storm at night`.
- **Any length on the line is taken for the amount,** as in `drizzle, soil dry 2 cm down` or
  `drizzle, 40 mm forecast`. Put such a remark on an indented line below.
- **A subheading such as `Week 1` ends the log,** so the rain below it is ignored. Divide the log
  only by months or years, and call it `Rain` and not `Rain gauge`.
- **Rain that's logged late can bring back a job that you've done since,** such as
  `Empty saucer, 1 day after rain`. Log the rain before you tick the job, or else tick it again.
- **A line that's pasted twice counts twice,** so 6 mm can meet a need of 10 mm. Delete the copy.

### Needs and watering
- **Unmeasured rain never meets a need.** A bare date, `heavy`, `5-10 mm` or `1 inch` adds nothing
  towards one, and isn't reported. Write your best guess as one amount, such as `25 mm`.
- **Only two days add up.** 4 mm on each of three days running doesn't meet a need of 10 mm. If the
  soil is wet enough anyway, tick the watering or change its date.
- **A word straight after a need can turn it into a name.** `Lemon (needs 10 mm outdoors)` reads
  like `Repot, needs 10 mm gravel`, so it gives no need, and isn't reported. Put a comma after the
  need, as in `Lemon (needs 10 mm, outdoors)`.
- **A job's need in brackets is only a part of its name.** Any drizzle postpones
  `Water (needs 10 mm)`. Write `Water, needs 10 mm`.
- **Other work can pass for watering.** Rain postpones `Water hyacinth removal`,
  `Water with rose mix` and `Water with neem, 5 ml per can`. Add `, not watering`.

### Cover and pauses
- **Other words for cover are ignored,** as in `Fern (under the roof)`. So are lines such as
  `Covered ✅` and `Kept indoors`. Write `covered` in the heading.
- **A cover or a pause at the foot of a pot is ignored once the pot has a history,** since that line
  is then in the history. Put it in the heading.
- **A word after a heading's pause can add a month.** `(pause Jun-Sep, may rot)` pauses May too, and
  `(pause Jun-Sep, Oct sowing)` October. Close the bracket first, as in `(pause Jun-Sep) (may rot)`.
- **A heading's pause is for all its recurring jobs.** `Rose (feeding paused Apr-May)` stops the
  watering too. Put `pause Apr-May` on the feeding's own line.
- **A pause can't be open-ended.** `paused from Mar onwards` ends on 31 March. Give its last month,
  or stop the job with `[-]`.

### Links, blocks and headings
- **A link in a job's name can be broken.** One that ends in `/weekly` is read as a schedule, and
  one with `--` is split there. Put links in the remark, after ` -- ` or on an indented line.
- **A remark's blank lines stay behind** when it goes to the history, even those in a fenced block.
  Write remarks without blank lines.
- **A longer fence doesn't protect a shorter one inside it,** so an example there is rolled as a
  real job. Use tildes for the outer fence, and backticks for the inner one.
- **A stray fence can hide whole pots.** A row of tildes is a fence, and an unclosed fence pairs
  with the next one. Draw a rule with `---`, and close every block.
- **An outer heading's empty `History` can be reported a run late,** if it's below the pots inside
  that heading. The run after its first entry names it. Move it above those pots.

## For programmers

`stet prove` proves the claims, and `stet test --scripts` runs the tests. NOTES.md has the rules
that a change has to keep. src/main.stet is the command, and src/garden.stet takes one run through
these stages:

| Stage | Where it is in src/ |
|-|-|
| Splitting text | `lexer` makes the tokens, and `words` steps through them. |
| Reading one line | `job`, `headings`, `cover`, `need`, `season` and `rainfall` each read one thing. `wording` notices a schedule that can't be read, in the vocabulary of `timing`. |
| Reading the file | `reader` fills the types in `notes`, and `plants` holds back what would merge two plants' jobs. |
| Working out dates | `roll` decides, with `schedule`, `follow` and `weather`. Its lemmas are in proofs/roll.stet. `round` chooses the ticks for `--done`. |
| Writing | `rewrite` makes the new notes, and `report` makes what's printed. |

The tests share the helpers in src/helpers.tests. These are the main ones:

| Tests | What they check |
|-|-|
| src/diary.tests | Every date and the to-do list match a day-by-day model, through early, late and backdated ticks, dates changed by hand, `--done`, measured and unmeasured rain, needs and pauses. Bringing forward a job that follows a sowing has only examples. |
| src/rain.tests | Rain postpones just the watering in the open, for tables of names, schedules and markers. |
| src/cover.tests | Rain never postpones a covered pot, for a table of ways to say so. In generated headings, any part that says covered makes the pot covered. |
| src/season.tests | Generated headings pause just the months that they ask for. |
| src/wording.tests | Tables of schedules are reported in a one-off's remark, and at the end of a recurring job's name. |
| src/reader.tests | For a table of headings, the dated lines of a history or a rain log count or are reported. |
| src/need.tests, src/rainfall.tests | Tables of needs and amounts are each understood, reported, or taken for a name or for unmeasured rain. |
| src/typing.tests | Many ways of typing a heading, tick, schedule, date, pause or day of rain are each understood or reported. Other wordings can still pass for a plain note or a name. |
| src/layout.tests | In generated notes, each remark goes with its own job and pot, and the other lines keep their text and order. |
| src/plants.tests | In generated lists of plants, no plant's job is merged with another's, whatever is ticked. |
| src/round.tests | `--done` ticks and passes over the right jobs, prints both rolls, and changes nothing when it's repeated. |
| src/sowing.tests | Sowings that are ticked out of order get their turns in order. |
| src/history.tests | A history that's divided by month or year gives the same dates as one that isn't. |
| src/messy.tests | Generated notes read back as they were meant, and a second run leaves the whole file as it is. `--done` gives the same notes as ticking by hand. |
| src/main.tests | Through simulated crashes, power cuts and simultaneous runs, the file is wholly old or wholly new. |

Indexes and arithmetic that the compiler can't prove safe are checked at run time. The notes are
only saved once all of their new text has been worked out.

// These tests run the real main on a simulated machine.
import server/scenarios {
  CommandResult, check_all_or_nothing, check_concurrent, read_file, run_command, write_file,
}

const before = "# Tulsi\n- [x] Water every 2 days\n- [ ] Repot, due 2027-01-04\n"
const after = """
  # Tulsi
  - [ ] Water, every 2 days, due 2027-01-09
  - [ ] Repot, due 2027-01-04

  ## History
  - 2027-01-07 Water

  """
const changes = "Tulsi: Water: done Thu 2027-01-07\nTulsi: Water: due Sat 2027-01-09\n\n"
const to_do = "To do on Thu 2027-01-07:\n  Tulsi: Repot (3 days late)\n"
const roll = "notes --today 2027-01-07"

fn with_notes(scene: fn()) {
  scenarios.run(main, autostart: false, files: [("notes", before)], scene)
}

test "a run saves the notes and reports, and a second one only reports" with scenarios {
  with_notes(() => {
    expect run_command(roll) == CommandResult { stdout: changes + to_do }
    expect read_file("notes") == after
    expect run_command(roll) == CommandResult { stdout: to_do }
    expect read_file("notes") == after
  })
}

test "a dry run saves nothing" with scenarios {
  with_notes(() => {
    expect run_command("{roll} --dry-run")
      == CommandResult { stdout: "{changes}{to_do}This was a dry run, so nothing was saved.\n" }
    expect read_file("notes") == before
  })
}

test "an unreadable line is reported, and the other jobs still roll" with scenarios {
  with_notes(() => {
    write_file("notes", "# A\n- [x] Feed every 2 wekes\n- [ ] Water daily\n")
    expect run_command(roll) == CommandResult {
      exit_code: 1,
      stdout: "A: Water: due Thu 2027-01-07\n\nTo do on Thu 2027-01-07:\n  A: Water\n",
      stderr: "garden: line 2: expected days or weeks at 'wekes'\n",
    }

    expect read_file("notes")
      == "# A\n- [x] Feed every 2 wekes\n- [ ] Water, daily, due 2027-01-07\n"
  })
}

test "notes that can't be rolled are left alone" with scenarios {
  with_notes(() => {
    expect run_command("absent")
      == CommandResult { exit_code: 2, stderr: "garden: \"absent\": no such file or folder\n" }
    expect read_file("absent") is none

    expect run_command("notes --today 9999-12-31") == CommandResult {
      exit_code: 2,
      stderr: "garden: a job would fall due after the year 9999\n",
    }

    expect run_command("notes --today 7/1/27").exit_code == 2
    expect read_file("notes") == before

    write_file("notes", [0xff, '\n'])
    expect run_command(roll).exit_code == 2
    expect scenarios.read_file_bytes("notes") == [0xff, '\n']
  })
}

test "--done saves both rolls, and a second run only reports" with scenarios {
  with_notes(() => {
    write_file("notes", before.replace("[x]", "[ ]"))
    expect run_command("{roll} --done water")
      == CommandResult { stdout: "Tulsi: Water: due Thu 2027-01-07\n{changes}{to_do}" }
    expect read_file("notes") == after
    expect run_command("{roll} --done water") == CommandResult { stdout: to_do }
    expect read_file("notes") == after
  })
}

test "--done saves nothing in a dry run, or if no job has the name" with scenarios {
  text =
    "## Trough\n- [ ] Sow methi, due 2027-01-07\n- [ ] Harvest, 25 days after sowing, waiting\n"
  with_notes(() => {
    write_file("notes", text)
    expect run_command("{roll} --done 'Sow methi' -n") == CommandResult {
      stdout: """
        Trough: Sow methi: done Thu 2027-01-07
        Trough: Harvest: due Mon 2027-02-01

        Nothing to do on Thu 2027-01-07.
        This was a dry run, so nothing was saved.

        """,
    }

    expect run_command("{roll} --done Sow")
      == CommandResult { exit_code: 2, stderr: "garden: no job in the notes is named Sow\n" }
    expect run_command(roll)
      == CommandResult { stdout: "To do on Thu 2027-01-07:\n  Trough: Sow methi\n" }
    expect read_file("notes") == text
  })
}

test "an unknown name stops the first roll too, and is all that's reported" with scenarios {
  text = "{before}- [ ] Feed every 2 wekes\n"
  flag = each("", " -n")
  with_notes(() => {
    write_file("notes", text)
    expect run_command("{roll} --done 'Spray neem'{flag}") == CommandResult {
      exit_code: 2,
      stderr: "garden: no job in the notes is named \"Spray neem\"\n",
    }

    expect read_file("notes") == text
  })
}

test "a second --done is refused, and nothing is saved" with scenarios {
  text = "## Tulsi\n- [ ] Feed every 14 days\n- [ ] Water daily\n"
  second = each("--done Water", "--done Feed", "--done=Water", "-n --done Water")
  with_notes(() => {
    write_file("notes", text)
    result = run_command("{roll} --done Feed {second}")
    expect result.exit_code == 2 and result.stdout.is_empty()
    expect result.stderr.starts_with("garden: --done can only be given once")
    expect read_file("notes") == text
  })
}

test "--help shows --done" with scenarios {
  with_notes(() => { expect run_command("--help").stdout.contains("--done NAME") })
}

test "two rounds at once act as if one ran after the other" with scenarios {
  second = each(roll, "{roll} --done Water", "{roll} --done Repot")
  with_notes(() => check_concurrent("{roll} --done Repot", second))
}

test "whatever fails, the notes have both rolls or neither" with scenarios {
  with_notes(() => check_all_or_nothing("{roll} --done Repot"))
}

test "two runs at once act as if one ran after the other" with scenarios {
  second =
    each("notes --today 2027-01-07", "notes --today 2027-01-08", "notes -n --today 2027-01-07")
  with_notes(() => check_concurrent(roll, second))
}

test "whatever fails, the notes are the old ones or the new ones" with scenarios {
  with_notes(() => check_all_or_nothing(roll))
}

test "a problem's line number is the one that she'll find when she opens the notes" with scenarios {
  with_notes(() => {
    write_file("notes", "# A\n- [x] Sow\n# B\n- [ ] Feed every 2 wekes\n")
    expect run_command("{roll} -n").stderr == "garden: line 4: expected days or weeks at 'wekes'\n"
    expect run_command(roll).stderr == "garden: line 6: expected days or weeks at 'wekes'\n"
  })
}

// Runs the command on these notes, and expects all that it prints, reports and saves.
fn check_run(flags: Str, notes: Str, expected: CommandResult, saved: Str) {
  with_notes(() => {
    write_file("notes", notes)
    expect run_command("notes {flags}") == expected
    expect read_file("notes") == saved
  })
}

test "a dry day isn't rain, however it's logged" with scenarios {
  notes = """
    ## Rain
    - 2027-01-02 3 mm
    - 2027-01-03 nil
    - 2027-01-04 0
    - 2027-01-05 sunny, 0 mm
    - 2027-01-06 0,0 mm
    - 2027-01-07 cloudy but no rain
    - 2027-01-08 0.0000 cm
    ## Tulsi
    - [ ] Water, every 7 days, due 2027-01-05

    """
  stdout = """
    Tulsi: Water: postponed to Sat 2027-01-09 for rain

    Nothing to do on Fri 2027-01-08.

    """
  saved = notes.replace("due 2027-01-05", "due 2027-01-09 (2027-01-05 + 4 days for rain)")
  check_run("--today 2027-01-08", notes, CommandResult { stdout }, saved)
}

test "one heading can have a cover, a need or a pause, in loose words" with scenarios {
  notes = """
    # Rain
    - 2027-01-08 6 mm
    # Porch [covered] - needs 10 mm
    ## Fern
    - [ ] Water, every 3 days, due 2027-01-08
    ## Aloe | no longer under cover
    - [ ] Water, every 3 days, due 2027-01-08
    ## Mint (needs 5 mm uncovered)
    - [ ] Water, every 3 days, due 2027-01-08
    ## Touch-me-not paused Dec till 15 Jan
    - [ ] Water, every 3 days, due 2027-01-08

    """
  stdout = """
    Mint (needs 5 mm uncovered): Water: postponed to Mon 2027-01-11 for rain
    Touch-me-not paused Dec till 15 Jan: Water: postponed to Sat 2027-01-16 for pause

    To do on Fri 2027-01-08:
      Fern: Water
      Aloe | no longer under cover: Water (had 6 of 10 mm)

    """
  saved = """
    # Rain
    - 2027-01-08 6 mm
    # Porch [covered] - needs 10 mm
    ## Fern
    - [ ] Water, every 3 days, due 2027-01-08
    ## Aloe | no longer under cover
    - [ ] Water, every 3 days, due 2027-01-08
    ## Mint (needs 5 mm uncovered)
    - [ ] Water, every 3 days, due 2027-01-11 (2027-01-08 + 3 days for rain)
    ## Touch-me-not paused Dec till 15 Jan
    - [ ] Water, every 3 days, due 2027-01-16 (2027-01-08 + 8 days for pause)

    """
  check_run("--today 2027-01-08", notes, CommandResult { stdout }, saved)
}

test "a name that sounds like a schedule is reported, and a length of time isn't" with scenarios {
  notes = """
    ## Okra
    - [x] Feed monthly
    - [x] Mist twice a week
    - [x] Shade in the evenings
    - [x] Soak seeds for 2 days
    - [x] Transplant the 3 weeks old seedlings
    - [x] Monthly tonic, every 30 days
    - [x] Weed every Mon-Wed

    """
  stdout = """
    Okra: Soak seeds for 2 days: done Fri 2027-01-08
    Okra: Transplant the 3 weeks old seedlings: done Fri 2027-01-08
    Okra: Monthly tonic: done Fri 2027-01-08
    Okra: Monthly tonic: due Sun 2027-02-07
    Okra: Weed: done Fri 2027-01-08
    Okra: Weed: due Mon 2027-01-11

    Nothing to do on Fri 2027-01-08.

    """
  stderr = """
    garden: line 2: expected a name and a schedule, such as 'Water, every 3 days'
    garden: line 3: expected a name and a schedule, such as 'Water, every 3 days'
    garden: line 4: expected a name and a schedule, such as 'Water, every 3 days'

    """
  saved = """
    ## Okra
    - [x] Feed monthly
    - [x] Mist twice a week
    - [x] Shade in the evenings
    - [ ] Monthly tonic, every 30 days, due 2027-02-07
    - [ ] Weed, every Mon-Wed, due 2027-01-11

    ### History
    - 2027-01-08 Soak seeds for 2 days
    - 2027-01-08 Transplant the 3 weeks old seedlings
    - 2027-01-08 Monthly tonic
    - 2027-01-08 Weed

    """
  check_run("--today 2027-01-08", notes, CommandResult { exit_code: 1, stdout, stderr }, saved)
}

test "a tick that would merge two plants' jobs is refused, in a dry run too" with scenarios {
  notes = """
    # Tulsi
    - [x] Sow
    # Trough
    - [ ] Stake, due 2027-01-08
      - [ ] Feed, weekly, due 2027-01-10
    - [ ] Stake, due 2027-01-07
      - [ ] Feed, weekly, due 2027-01-11

    """
  stdout = """
    Tulsi: Sow: done Fri 2027-01-08
    Trough: Stake: done Fri 2027-01-08

    To do on Fri 2027-01-08:
      Trough: Stake (1 day late)

    """
  saved = """
    # Tulsi

    ## History
    - 2027-01-08 Sow
    # Trough
      - [ ] Feed, weekly, due 2027-01-10
    - [ ] Stake, due 2027-01-07
      - [ ] Feed, weekly, due 2027-01-11

    ## History
    - 2027-01-08 Stake

    """
  (flag, line, ending, left) =
    each(("", 7, "", saved), (" -n", 6, "This was a dry run, so nothing was saved.\n", notes))
  stderr = "garden: line {line}: this wasn't ticked, as two plants' jobs would merge. "
    + "Give each plant a heading\n"
    + "garden: line {line + 1}: this pot has that job already. "
    + "Another pot needs a heading such as '## Tulsi'\n"
  expected = CommandResult { exit_code: 1, stdout: stdout + ending, stderr }
  check_run("--today 2027-01-08 --done Stake{flag}", notes, expected, left)
}

test "copies are merged, and a postponement goes with its rain" with scenarios {
  notes = """
    ## Rose
    - [ ] Weed, every Mon, due 2027-01-18 -- edges
    - [ ] weed every Monday, due 2027-01-11 -- middle
    - [ ] Weed every Fri
    - [ ] Water, every 3 days, due 2027-01-10 (2027-01-07 + 3 days for rain)

    """
  stdout = """
    Rose: Weed: due Mon 2027-01-11
    Rose: weed: merged two open checkboxes
    Rose: Weed: due Fri 2027-01-08
    Rose: Water: due Thu 2027-01-07

    To do on Fri 2027-01-08:
      Rose: Weed
      Rose: Water (1 day late)

    """
  saved = """
    ## Rose
    - [ ] Weed, every Mon, due 2027-01-11 -- edges; middle
    - [ ] Weed, every Fri, due 2027-01-08
    - [ ] Water, every 3 days, due 2027-01-07

    """
  check_run("--today 2027-01-08", notes, CommandResult { stdout }, saved)
}

test "a job that was overdue before a pause is only late from the end of it" with scenarios {
  notes = """
    ## Lily (pause 15 Nov to 10 Feb)
    - [ ] Feed, every 14 days, due 2026-11-10
    - [ ] Weed, every Sun, due 2026-11-08
    - [ ] Repot, due 2027-02-01

    """
  stdout = """
    Lily (pause 15 Nov to 10 Feb): Feed: postponed to Thu 2027-02-11 for pause
    Lily (pause 15 Nov to 10 Feb): Weed: postponed to Sun 2027-02-14 for pause

    To do on Sat 2027-02-13:
      Lily (pause 15 Nov to 10 Feb): Feed (2 days late)
      Lily (pause 15 Nov to 10 Feb): Repot (12 days late)

    """
  saved = """
    ## Lily (pause 15 Nov to 10 Feb)
    - [ ] Feed, every 14 days, due 2027-02-11 (2026-11-10 + 93 days for pause)
    - [ ] Weed, every Sun, due 2027-02-14 (2026-11-08 + 98 days for pause)
    - [ ] Repot, due 2027-02-01

    """
  check_run("--today 2027-02-13", notes, CommandResult { stdout }, saved)
}

test "numbers, fences and Windows line endings are kept" with scenarios {
  notes = """
    ## Tulsi
    1. [✓] Water every other day, done yesterday
    2. [-] Feed weekly
    ```
    ## Example
    - [x] Sow daily
    ```
    * [X] Pinch every 2 weeks

    """.replace("\n", "\r\n")
  stdout = """
    Tulsi: Water: done Thu 2027-01-07
    Tulsi: Water: due Sat 2027-01-09
    Tulsi: Pinch: done Fri 2027-01-08
    Tulsi: Pinch: due Fri 2027-01-22

    Nothing to do on Fri 2027-01-08.

    """
  saved = """
    ## Tulsi
    1. [ ] Water, every other day, due 2027-01-09
    2. [-] Feed weekly
    ```
    ## Example
    - [x] Sow daily
    ```
    * [ ] Pinch, every 2 weeks, due 2027-01-22

    ### History
    - 2027-01-07 Water
    - 2027-01-08 Pinch

    """.replace("\n", "\r\n")
  check_run("--today 2027-01-08", notes, CommandResult { stdout }, saved)
}

test "the README's first run goes as shown" with scenarios {
  notes = """
    ## Rain
    - 2027-01-06 12 mm, evening storm

    ## Tulsi
    From the Lalbagh flower show.
    - [x] Water every 2 days, done 2027-01-05 -- leaves were drooping
    - [ ] Check for aphids every Mon and Thu

    ## Methi (covered)
    - [ ] Water daily
    - [x] Sow methi
      Used last year's seed.
    - [ ] Harvest 25 days after sowing

    """
  stdout = """
    Tulsi: Water: done Tue 2027-01-05
    Tulsi: Water: postponed to Fri 2027-01-08 for rain
    Tulsi: Check for aphids: due Thu 2027-01-07
    Methi (covered): Water: due Thu 2027-01-07
    Methi (covered): Sow methi: done Thu 2027-01-07
    Methi (covered): Harvest: due Mon 2027-02-01

    To do on Thu 2027-01-07:
      Tulsi: Check for aphids
      Methi (covered): Water

    """
  saved = """
    ## Rain
    - 2027-01-06 12 mm, evening storm

    ## Tulsi
    From the Lalbagh flower show.
    - [ ] Water, every 2 days, due 2027-01-08 (2027-01-07 + 1 day for rain)
    - [ ] Check for aphids, every Mon and Thu, due 2027-01-07

    ### History
    - 2027-01-05 Water -- leaves were drooping

    ## Methi (covered)
    - [ ] Water, daily, due 2027-01-07
    - [ ] Harvest, 25 days after sowing, due 2027-02-01

    ### History
    - 2027-01-07 Sow methi
      Used last year's seed.

    """
  check_run("--today 2027-01-07", notes, CommandResult { stdout }, saved)
}

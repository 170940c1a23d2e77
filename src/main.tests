// These tests run the real main on a simulated machine.
import server/scenarios {
  CommandResult, check_all_or_nothing, check_concurrent, read_file, run_command, write_file,
}

const before = "# Tulsi\n- [x] Water every 2 days\n- [ ] Repot, due 2027-01-04\n"
const after = """
  # Tulsi
  - [ ] Water, every 2 days, due 2027-01-09
  - [ ] Repot, due 2027-01-04

  ## History
  - 2027-01-07 Water

  """
const changes = "Tulsi: Water: done Thu 2027-01-07\nTulsi: Water: due Sat 2027-01-09\n\n"
const to_do = "To do on Thu 2027-01-07:\n  Tulsi: Repot (3 days late)\n"
const roll = "notes --today 2027-01-07"

fn with_notes(scene: fn()) {
  scenarios.run(main, autostart: false, files: [("notes", before)], scene)
}

test "a run saves the notes and reports, and a second one only reports" with scenarios {
  with_notes(() => {
    expect run_command(roll) == CommandResult { stdout: changes + to_do }
    expect read_file("notes") == after
    expect run_command(roll) == CommandResult { stdout: to_do }
    expect read_file("notes") == after
  })
}

test "a dry run saves nothing" with scenarios {
  with_notes(() => {
    expect run_command("{roll} --dry-run")
      == CommandResult { stdout: "{changes}{to_do}This was a dry run, so nothing was saved.\n" }
    expect read_file("notes") == before
  })
}

test "an unreadable line is reported, and the other jobs still roll" with scenarios {
  with_notes(() => {
    write_file("notes", "# A\n- [x] Feed every 2 wekes\n- [ ] Water daily\n")
    expect run_command(roll) == CommandResult {
      exit_code: 1,
      stdout: "A: Water: due Thu 2027-01-07\n\nTo do on Thu 2027-01-07:\n  A: Water\n",
      stderr: "garden: line 2: expected days or weeks at 'wekes'\n",
    }

    expect read_file("notes")
      == "# A\n- [x] Feed every 2 wekes\n- [ ] Water, daily, due 2027-01-07\n"
  })
}

test "notes that can't be rolled are left alone" with scenarios {
  with_notes(() => {
    expect run_command("absent")
      == CommandResult { exit_code: 2, stderr: "garden: \"absent\": no such file or folder\n" }
    expect read_file("absent") is none

    expect run_command("notes --today 9999-12-31") == CommandResult {
      exit_code: 2,
      stderr: "garden: a job would fall due after the year 9999\n",
    }

    expect run_command("notes --today 7/1/27").exit_code == 2
    expect read_file("notes") == before

    write_file("notes", [0xff, '\n'])
    expect run_command(roll).exit_code == 2
    expect scenarios.read_file_bytes("notes") == [0xff, '\n']
  })
}

test "--done saves both rolls, and a second run only reports" with scenarios {
  with_notes(() => {
    write_file("notes", before.replace("[x]", "[ ]"))
    expect run_command("{roll} --done water")
      == CommandResult { stdout: "Tulsi: Water: due Thu 2027-01-07\n{changes}{to_do}" }
    expect read_file("notes") == after
    expect run_command("{roll} --done water") == CommandResult { stdout: to_do }
    expect read_file("notes") == after
  })
}

test "--done saves nothing in a dry run, or if no job has the name" with scenarios {
  text =
    "## Trough\n- [ ] Sow methi, due 2027-01-07\n- [ ] Harvest, 25 days after sowing, waiting\n"
  with_notes(() => {
    write_file("notes", text)
    expect run_command("{roll} --done 'Sow methi' -n") == CommandResult {
      stdout: """
        Trough: Sow methi: done Thu 2027-01-07
        Trough: Harvest: due Mon 2027-02-01

        Nothing to do on Thu 2027-01-07.
        This was a dry run, so nothing was saved.

        """,
    }

    expect run_command("{roll} --done Sow")
      == CommandResult { exit_code: 2, stderr: "garden: no job in the notes is named Sow\n" }
    expect run_command(roll)
      == CommandResult { stdout: "To do on Thu 2027-01-07:\n  Trough: Sow methi\n" }
    expect read_file("notes") == text
  })
}

test "an unknown name stops the first roll too, and is all that's reported" with scenarios {
  text = "{before}- [ ] Feed every 2 wekes\n"
  flag = each("", " -n")
  with_notes(() => {
    write_file("notes", text)
    expect run_command("{roll} --done 'Spray neem'{flag}") == CommandResult {
      exit_code: 2,
      stderr: "garden: no job in the notes is named \"Spray neem\"\n",
    }

    expect read_file("notes") == text
  })
}

test "a second --done is refused, and nothing is saved" with scenarios {
  text = "## Tulsi\n- [ ] Feed every 14 days\n- [ ] Water daily\n"
  second = each("--done Water", "--done Feed", "--done=Water", "-n --done Water")
  with_notes(() => {
    write_file("notes", text)
    result = run_command("{roll} --done Feed {second}")
    expect result.exit_code == 2 and result.stdout.is_empty()
    expect result.stderr.starts_with("garden: --done can only be given once")
    expect read_file("notes") == text
  })
}

test "--help shows --done" with scenarios {
  with_notes(() => { expect run_command("--help").stdout.contains("--done NAME") })
}

test "two rounds at once act as if one ran after the other" with scenarios {
  second = each(roll, "{roll} --done Water", "{roll} --done Repot")
  with_notes(() => check_concurrent("{roll} --done Repot", second))
}

test "whatever fails, the notes have both rolls or neither" with scenarios {
  with_notes(() => check_all_or_nothing("{roll} --done Repot"))
}

test "two runs at once act as if one ran after the other" with scenarios {
  second =
    each("notes --today 2027-01-07", "notes --today 2027-01-08", "notes -n --today 2027-01-07")
  with_notes(() => check_concurrent(roll, second))
}

test "whatever fails, the notes are the old ones or the new ones" with scenarios {
  with_notes(() => check_all_or_nothing(roll))
}

test "a problem's line number is the one that she'll find when she opens the notes" with scenarios {
  with_notes(() => {
    write_file("notes", "# A\n- [x] Sow\n# B\n- [ ] Feed every 2 wekes\n")
    expect run_command("{roll} -n").stderr == "garden: line 4: expected days or weeks at 'wekes'\n"
    expect run_command(roll).stderr == "garden: line 6: expected days or weeks at 'wekes'\n"
  })
}

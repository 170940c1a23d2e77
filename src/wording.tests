// Tries schedules that she writes in a remark or a name, where they aren't read, on whole files.
import ./garden { Rolled }
import ./helpers { day }

fn reported_lines(rolled: Rolled) -> List<Int> { rolled.problems.map(it => it.line + 1) }

test "a one-off with a schedule in its remark is reported and left" {
  left = """
    ## Rose
    - [x] Feed — compost tea, every 14 days
    - [x] Mulch -- every two weeks
    - [x] Spray neem -- fortnightly
    - [x] Harvest — 25 days after sowing methi

    """
  rolled =
    garden.roll_forward("{left}- [x] Buy stakes -- bamboo, weekly market\n", day("2027-01-08"))
  expect rolled.text.starts_with(left) and reported_lines(rolled) == [2, 3, 4, 5]
  expect rolled.report
    == ["Rose: Buy stakes: done Fri 2027-01-08", "", "Nothing to do on Fri 2027-01-08."]
}

import ./helpers { day }

fn read(text: Str) -> Job { parse(text, day("2027-01-07")) }

fn complaint(text: Str) -> Text {
  _ = read(text) catch e { return e.message() }
  "no complaint"
}

expect read("Water every 3 days").rule == :interval(3)
expect read("Water: Daily.").rule == :interval(1)
expect read("Water, every other day").rule == :interval(2)
expect read("Feed (every 2 weeks)").rule == :interval(14)
expect read("Feed every week").rule == :interval(7)
expect read("Weed every Fri, Monday and wed, due 2027-01-08").rule == :weekly([0, 2, 4])
expect read("Sow done today").done == day("2027-01-07")
expect read("Sow done yesterday").done == day("2027-01-06")
expect read("Sow (done 2027-01-02) — old seed -- maybe").remark == "old seed -- maybe"

test "keywords may be part of a name" {
  expect read("Check every leaf, every Sun").name == "Check every leaf"
  expect read("Keep waiting, daily").name == "Keep waiting"
  expect read("Repot due to rot.")
    == Job { name: "Repot due to rot.", key: ["repot", "due", "to", "rot"] }
}

test "a job is written in her words, and reads back the same" {
  job = read("Water (2 litres): Every  Mon/Thu (due 2027-01-11) --in the evening")
  expect job.text() == "Water (2 litres), Every  Mon/Thu, due 2027-01-11 -- in the evening"
  expect read(job.text()) == job
}

test "a mistyped job is refused, and never taken for a one-off" {
  expect complaint("Water every 2 dyas") == "expected days or weeks at 'dyas'"
  expect complaint("Water every 2-3 days") == "expected a whole number at '2-3 days'"
  expect complaint("Water every 0 days") == "a job can't repeat every 0 days"
  expect complaint("Feed every 9000000000000000000 weeks") == "that's longer than the calendar"
  expect complaint("Feed every month")
    == "expected a name and a schedule, such as 'Water, every 3 days'"
  expect complaint("Water daily, every Mon") == "expected only one schedule at 'every Mon'"
  expect complaint("Sow due 2027-02-30")
    == "expected a real date such as 2027-01-31 at '2027-02-30'"
  expect complaint("Sow done 2027-01-08") == "it's marked as done on a day that hasn't come yet"
  expect complaint("Water daily if dry")
    == "expected a schedule, a date, or -- before a remark at 'if dry'"
  expect complaint("-- hello") == "the job has no name"
}

test "a postponed date that she has moved either way is the planned one" {
  moved = each("2027-01-08", "2027-01-10")
  expect read("Water due {moved} (2027-01-07 + 2 days for rain)").status == :due(day(moved))
}

test "a damaged postponement is refused" {
  start = "Water due 2027-01-09 (2027-01-07 +"
  expect complaint("{start} days for rain)") == "expected a number of days at 'days for rain)'"
  expect complaint("{start} 2 days for hail)") == "expected what postponed it at 'hail)'"
  expect complaint("{start} 2 days for rain") == "expected the end of the postponement at the end"
}

test "any text is read or refused" (text: Text) { _ = complaint(text) }

test "watering is known by its name" {
  expect read(each("Water", "WATER the seedlings daily", "Evening watering")).is_watering()
  expect not read(each("Check water level", "Watermelon", "Clean watering can")).is_watering()
  expect not read(each("Water-soluble feed", "Watering can, clean")).is_watering()
}

expect read("Thin 10 days after the sowing due 2027-01-09").rule == :after_job(10, ["sowing"])
expect read("Empty saucers, 0 days after rain, waiting").rule == :after_rain(0)
expect read(each("Feed 2 weeks after feeding", "Feed 14 days after done")).rule == :interval(14)
expect complaint("Thin 1 month after sowing") == "expected days or weeks at 'month after sowing'"

expect read(each("Thin ten days after sowing", "Thin 7-10 days after sowing")) fails Unreadable {
  ..,
}

test "a job follows the others whose names begin with its event" {
  expect read("Thin 9 days after sowing").follows(["sow", "methi"])
  expect read("Feed 9 days after pruning").follows(["prune"])
  expect read("Feed 9 days after repot").follows(["repotting"])
  expect not read("Thin 9 days after sowing methi").follows(["sow", "palak"])
  expect not read("Harvest seed 9 days after harvest").follows(["harvest", "seed"])
}

expect read(each("Weed on Mondays", "Weed each Monday")).rule == :weekly([0])
expect read("Weed every Sat-Mon and Wed").rule == :weekly([0, 2, 5, 6])
expect read("Buy seeds on Monday").rule == :once

expect read(each("Water twice a week", "Feed once a month", "Water: Mon, Thu")) fails Unreadable {
  ..,
}

expect not read("Water soluble NPK, weekly").is_watering()

test "a schedule that can't be read whole is refused" {
  expect read(
    each("Water each morning", "Water — every 3 days", "Feed bi-weekly")
  ) fails Unreadable { .. }
}

test "a date may follow `done on` or `due:`" {
  expect read("Sow, done on 2027-01-02").done == day("2027-01-02")
  expect read("Repot, due: 2027-01-02").status == :due(day("2027-01-02"))
}

test "a marker is a part of its own, after a comma" {
  name = each(
    "Check the drip is watering",
    "Water, not watering can",
    "Not watering",
    "Soak (is watering)",
  )
  job = read("{name}, daily")
  expect job.name == name and job.marker is none
  expect read(each("Soak, is watering daily", "Soak, is watering, is watering")).marker
    == :is_watering
  expect read(each("Soak daily is watering", "Soak, is watering: daily")) fails Unreadable { .. }
}

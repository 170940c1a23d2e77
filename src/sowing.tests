// Sowings that she ticks out of order. Each batch is owed its turn.
import ./calendar
import ./helpers { day, rolled }

// Days count from 2027-01-01, and the run is on the last of these.
type Past = Int where 0 <= it <= 12
type Gap = Int where 0 <= it <= 15
const today = 12

fn date(number: Int) -> Text { calendar.show(day("2027-01-01") + number) }

fn ticks(name: Str, days: [Past]) -> Text {
  days.map(it => "- [x] {name}, done {date(it)}\n").join("")
}

fn entries(name: Str, days: [Past]) -> Text { days.map(it => "- {date(it)} {name}\n").join("") }

test "every batch gets its turn in order, however late it's ticked" (
  logged: Past,
  late: List<Past>,
  gap: Gap,
) {
  (name, event) = each(("Sow methi", "sowing"), ("Prune", "pruning"))
  wait = today + gap  // No turn has passed yet.
  job = "Check, {wait} days after {event}"
  var text = rolled(
    "# A\n- [ ] {job}, due {date(logged + wait)}\n{ticks(name, late)}"
      + "## History\n{entries(name, [logged])}",
    date(today),
  )
  for sown in Set.of(late + [logged]).keys().sorted() {
    expect text.contains("{job}, due {date(sown + wait)}\n")
    text = rolled(text.replace("[ ]", "[x]"), date(sown + wait))
  }

  expect text.contains("{job}, waiting")
}

test "a date only moves for a ticked sowing whose turn is earlier, and still owed" (
  logged: [Past; 2],
  late: List<Past>,
  unrelated: List<Past>,
  thinned: Past?,
  gap: Gap,
) {
  planned = logged[0] + gap + each(0, 1, -1)  // She may have moved it.
  history = entries("Sow", logged) + if thinned is some(it) { entries("Thin", [it]) } else { "" }
  text = rolled(
    "# A\n- [ ] Thin, {gap} days after sowing, due {date(planned)}\n"
      + "- [ ] Drain, {gap} days after rain, due {date(planned)}\n"
      + "{ticks("Sow", late)}{ticks("Rain", unrelated)}## History\n{history}"
      + "# B\n{ticks("Sow", unrelated)}# Rain\n{entries("", logged)}{entries("", late)}",
    date(today),
  )

  var expected = planned
  if logged.any(it => it + gap == planned) or late.any(it => it + gap == planned) {
    for sown in late {
      if thinned is not some(done) or done < sown + gap { expected = min(expected, sown + gap) }
    }
  }

  expect text.contains("after sowing, due {date(expected)}\n")
  expect text.contains("after rain, due {date(planned)}\n")
}

test "a waiting job only takes a sowing that's later than the one that it last counted" (
  counted: Past,
  late: Past,
) {
  waiting = "waiting (last counted {date(counted)})"
  text = "# A\n- [ ] Thin, 20 days after sowing, {waiting}\n{ticks("Sow", [late])}"
    + "## History\n{entries("Sow", [counted])}"
  expect rolled(text, date(today))
    .contains(if late > counted { "due {date(late + 20)}" } else { waiting })
}

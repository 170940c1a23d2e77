// A pot may list its plants, with each one's jobs indented under it. No plant may lose a job.
import ./garden { UnknownJob }
import ./helpers { reported_lines, rolled, run, run_done }

test "ticking one plant's job leaves the next plant's, and reports it" {
  chilli = "- Chilli\n  - [ ] Feed every 14 days\n"
  text = rolled("## Trough\n- Tomato\n  - [x] Feed every 14 days\n{chilli}")
  expect text
    == "## Trough\n- Tomato\n  - [ ] Feed, every 14 days, due 2027-01-21\n{chilli}"
      + "\n### History\n- 2027-01-07 Feed\n"
  expect reported_lines(run(text)) == [5]
}

test "a checkbox is left if rolling it would put two plants' jobs together" {
  job = "- [ ] Feed, every 14 days, due 2027-01-21\n"
  water = "- [ ] Water, daily, due 2027-01-08\n"
  (lines, reported) = each(
    ("- [ ] Tomato\n  {job}- [x] Chilli\n  {job}", [4, 5]),
    ("- [x] Tomato\n  {job}{job}", [2, 4]),
    ("- [x] Inspect weekly\n  - Tomato\n    {job}  - Chilli\n    {job}", [2, 6]),
    ("{water}  {job}{water}  {job}", [4, 5]),
    ("{water}  {job}  - Chilli\n    {job}{water}  a remark that would move up\n", [2, 5]),
  )
  expect rolled("# Trough\n{lines}") == "# Trough\n{lines}"
  expect reported_lines(run("# Trough\n{lines}")) == reported
}

test "a checkbox that's only safe to roll after the others doesn't wait for a second run" {
  text = rolled("""
    # Trough
    - [x] Weed daily
        - [x] Feed weekly
    - [ ] Weed daily
      - [x] Feed weekly
      - Tomato
    - [ ] Weed daily
      A note.
    """)
  expect text.count("] Weed") == 1 and text.count("] Feed") == 2
}

table Label | text: Str {
  dash      | "-"
  dot       | "•"
  numbered  | "1."
  open      | "- [ ]"
  bare      | "[ ]"
  stopped   | "- [-]"
  ticked    | "- [x]"
}

data Plant { label: Label, is_fed: Bool }

const feed = "[ ] Feed, weekly, due 2027-01-09"

test "each plant keeps its job, and a plant's tick is left only if it parts two of them" (
  plants: List<Plant>,
) {
  indent = each("  ", "\t")
  var before = "# Trough\n", after = "# Trough\n", reports = 0
  var is_fed_above = false  // whether the last label that stays has the job under it
  for number, plant in plants {
    label = "{plant.label.text} Plant {number}\n"
    job = if plant.is_fed { "{indent}- {feed}\n" } else { "" }
    is_left = plant.label is :ticked and plant.is_fed and is_fed_above
    stays = plant.label is not :ticked or is_left
    if is_left { reports += 1 }
    if plant.is_fed and before.contains(feed) { reports += 1 }
    before += label + job
    after += if stays { label + job } else { job }
    is_fed_above = plant.is_fed or (is_fed_above and not stays)
  }

  result = run(before)
  expect result.text.cut_text("\n## History").0 == after
  expect result.problems.size == reports
}

table Kind | text: Str           | is_listed: Bool | job: Str? {
  plant    | "- Tomato"          | true            | none
  box      | "- [ ] Chilli"      | true            | none
  ticked   | "- [x] Chilli"      | true            | none
  note     | "A note."           | false           | none
  feeding  | "- [ ] Feed weekly" | true            | "Feed"
  fed      | "- [x] Feed weekly" | true            | "Feed"
  weeding  | "- [ ] Weed daily"  | true            | "Weed"
  weeded   | "- [x] Weed daily"  | true            | "Weed"
}

type Depth = Int where 0 <= it <= 3
data Row { depth: Depth, kind: Kind }

// The nearest list line that's indented less than every line from there to this one.
fn parent(rows: [Row], at: Int) -> Int? {
  for above in reverse 0..at {
    encloses = rows[above + 1..at + 1].all(row => row.depth > rows[above].depth)
    if encloses and rows[above].kind.is_listed { return above }
  }

  none
}

// Ticks a name with `--done`, if a job has it.
fn after_round(text: Str, name: Str) -> Text {
  result = run_done(text, name) catch UnknownJob(_) { return rolled(text) }
  for problem in result.old_problems { expect text.lines()[problem.line].contains("- [") }
  result.text
}

test "however the lists nest, just the copies under the first one's list line are merged" (
  rows: List<Row>,
) {
  lines = rows.map(row => "{"  ".repeat(row.depth)}{row.kind.text}\n")
  once = run("# Trough\n{lines.join("")}").text
  all_ticked = run(once.replace("[ ]", "[x]")).text
  rounds = ["Chilli", "Feed", "Weed"].map(name => after_round("# Trough\n{lines.join("")}", name))
  for job in ["Feed", "Weed"] {
    copies = List.filled_by(rows.size, at => at).filter(at => rows[at].kind.job == job)
    kept = copies.count(at => at == copies[0] or parent(rows, at) != parent(rows, copies[0]))

    // More stay if a checkbox is left because of the lines under it.
    has_lines_below = any at in copies {
      rows.get(at + 1) is some(row) and row.depth > rows[at].depth
    }

    for text in rounds + [once, all_ticked] {
      expect text.count("] {job}") >= kept
      expect text.count("] {job}") == kept or has_lines_below
    }
  }
}

// A model of where each line belongs after a run. It goes by the drawn lines, and parses no text.
import ./garden
import ./helpers { day }
import ./untidy { Indent, JobLine, Line, Tick, left_lines, without_status }

// A line is known by its index, and a pot by its lines, from its heading to the next pot's.
// `left` has the checkboxes that are reported and left.
data Layout { lines: List<Line>, left: List<Int> = [] }

fn Layout.is_fenced(self, at: Int) -> Bool {
  @lines[at] is :fence
    or (@lines[..at].count(line => line is :fence) % 2 == 1 and @lines[at..].has(:fence))
}

fn Layout.job(self, at: Int) -> JobLine? {
  if @lines[at] is :job(_, job) and not @is_fenced(at) and not @left.has(at) { job } else { none }
}

fn Layout.indent(self, at: Int) -> Indent {
  if @lines[at] is :job(indent, _) | :note(indent) | :stopped(indent) { indent } else { :flush }
}

// A note belongs to the nearest checkbox that's indented less than every line from there to it.
fn Layout.owner(self, note: Int) -> Int? {
  if @lines[note] is not :note(_) { return none }
  var least = Int(@indent(note))
  for at in reverse 0..note {
    if @lines[at] is :blank or Int(@indent(at)) >= least { continue }
    if @lines[at] is not :note(_) {
      return if @job(at) is none { none } else { at }
    }

    least = Int(@indent(at))
  }

  none
}

// The nearest list line that's indented less than every line from there to this one.
fn Layout.parent(self, line: Int) -> Int? {
  var least = Int(@indent(line))
  for at in reverse 0..line {
    if @lines[at] is :blank or Int(@indent(at)) >= least { continue }
    if @lines[at] is :job(_, _) | :entry(_, _) | :mistyped | :stopped(_) { return at }
    least = Int(@indent(at))
  }

  none
}

fn Layout.copies(self, pot: [Int], job: JobLine) -> List<Int> {
  pot.filter(at => @job(at) is some(it) and (it.name, it.schedule) == (job.name, job.schedule))
}

// A copy under another list line than the first's has to be reported. A checkbox that one of them
// is under may be too, and plants.tests says when. No other job may be.
fn Layout.check_reports(self, pot: [Int], reported: [Int]) {
  var strays = List<Int>(), parents = List<Int?>()
  for at in pot {
    if @job(at) is not some(job) or job.schedule is :once { continue }
    first = @copies(pot, job)[0]
    if @parent(at) == @parent(first) { continue }
    strays.push(at)
    parents += [@parent(at), @parent(first)]
  }

  expect strays.all(at => reported.has(at))
  for at in pot.filter(it => reported.has(it) and @job(it) is not none) {
    expect strays.has(at) or parents.has(at)
  }
}

// The remark lines of one job, as they stand below a line with the given indent.
fn Layout.remark_lines(self, pot: [Int], job: Int, below: Indent) -> List<Text> {
  pot.filter(at => @owner(at) == job).map(at => below.text + @lines[at].text(at))
}

// The open lines whose remarks this job's line gathers, or none if the line goes.
fn Layout.open_copies(self, pot: [Int], at: Int, job: JobLine) -> List<Int>? {
  if job.schedule is :once {
    return if job.tick is none { [at] } else { none }
  }

  copies = @copies(pot, job)
  if copies[0] == at { copies.filter(other => @job(other)?.tick is none) } else { none }
}

fn Layout.remarks(self, jobs: [Int]) -> Text {
  remarks = jobs.filter(at => @job(at)?.has_remark == true).map(at => "<{at}>")
  if remarks.is_empty() { "" } else { " -- " + remarks.join("; ") }
}

fn Layout.new_entries(self, pot: [Int]) -> List<Text> {
  var entries = List<Text>()
  for tick in Tick.all {
    for at in pot {
      if @job(at) is not some(job) or job.tick != tick { continue }
      entries.push("- {tick.date} {job.name.text}{@remarks([at])}")
      entries += @remark_lines(pot, at, :flush)
    }
  }

  entries
}

// The lines that stay out of the history, with no dates on the jobs.
fn Layout.kept_lines(self, pot: [Int]) -> List<Text> {
  var kept = List<Text>(), gathered = Map<Int, List<Text>>()
  for at in pot {
    if @job(at) is some(job) {
      copies = @open_copies(pot, at, job) else continue
      kept.push("{@indent(at).text}- [ ] {job.name.text}{job.schedule.text}{@remarks(copies)}")
      last_own = pot.last_where(note => job.tick is none and @owner(note) == at) else at
      gathered[last_own] = copies
        .filter(other => other != at)
        .flat_map(other => @remark_lines(pot, other, @indent(at)))
    } else if @owner(at) is not some(owner) or @stays_open(pot, owner) {
      kept.push(@lines[at].text(at))
    }

    if gathered.get(at) is some(lines) { kept.extend(lines) }
  }

  kept
}

fn Layout.stays_open(self, pot: [Int], at: Int) -> Bool {
  @job(at) is some(job) and job.tick is none and @open_copies(pot, at, job) is not none
}

fn Layout.rolled_pot(self, pot: [Int]) -> List<Text> {
  last = pot.find_last_where(at => @lines[at] is not :blank) else panic("it has a heading")
  var lines = @kept_lines(pot[..last + 1])
  entries = @new_entries(pot)
  has_history = pot.any(at => @lines[at] is :heading(:history) and not @is_fenced(at))
  if not (entries.is_empty() or has_history) {
    if lines.last() is not some("") { lines.push("") }
    lines.push(if @lines[pot[0]] is :heading(:terrace) { "## History" } else { "### History" })
  }

  lines + entries + pot[last + 1..].map(at => @lines[at].text(at))
}

fn Layout.pots(self) -> List<List<Int>> {
  var pots = List<List<Int>>()
  for at, line in @lines {
    if line is :heading(heading) and heading is not :history and not @is_fenced(at) {
      pots.push([])
    }

    pots[pots.size - 1].push(at)
  }

  pots
}

fn undated(line: Str) -> Text {
  if line.contains("[ ]") { without_status(line) } else { line }
}

fn check_layout(lines: [Line]) {
  var layout = Layout { lines: [Line.heading(:terrace)] + lines }
  before = List.filled_by(layout.lines.size, at => "{layout.lines[at].text(at)}\n").join("")
  after = garden.roll_forward(before, day("2031-01-06"))
  reported = left_lines(after.old_problems)
  for pot in layout.pots() { layout.check_reports(pot, reported) }

  layout.left = reported
  expected = layout.pots().flat_map(pot => layout.rolled_pot(pot))
  expect after.text.lines().map(line => undated(line)) == expected.map(line => undated(line))
}

test "each remark goes with its own job and pot, and her other lines keep their order" (
  lines: List<Line>,
) {
  check_layout(lines)
}

// Two drawn lines are seldom the same job, so here they all are.
test "the copies of a job keep their remarks apart from its ticks" (
  copies: List<(Indent, JobLine, List<Indent>)>,
) {
  check_layout(copies.flat_map(((indent, job, notes)) => {
    [Line.job(indent, JobLine { ..job, name: :water, schedule: :interval })]
      + notes.map(it => Line.note(it))
  }))
}

// Reads the notes, a line at a time.
import ./calendar { Day }
import ./cover
import ./headings
import ./job { Identity }
import ./lexer
import ./markup { Checkbox, Heading }
import ./need
import ./notes { Entry, Item, Notes, Place, Pot, Problem }
import ./outline { Outline }
import ./rainfall
import ./season
import ./words { Unreadable }

// What the last heading began. A pot or a history has its index into `Notes.pots`.
type Section = outside | rain_log(level: Size) | pot(Size) | history(Size, level: Size)

// A checkbox that owns the deeper lines below it. It has no item if it's stopped or unreadable.
data Owner { line: Size, indent_width: Int, item: Size? }

// A heading that only looks like a history or the rain log. It's reported if it has dated lines.
data Lookalike { level: Size, problem: Problem }

type Reader {
  notes: Notes,
  is_fenced: List<Bool>,
  today: Day,
  section: Section = :outside,
  enclosing_pots: List<Size> = [],
  lookalike: Lookalike? = none,
  owners: List<Owner> = [],
  lists: Outline = Outline(),
  last_title: Size? = none,  // the last line that she may have meant as a heading
  first_places: Map<(Size, Identity), Place> = Map(),  // where each pot first has each job
}

pub fn read(text: Str, today: Day) -> Notes {
  lines = text.split_inclusive('\n').map(line => Text(line))
  var reader = Reader { notes: Notes { lines }, is_fenced: markup.fenced(lines), today }
  for at, line in lines {
    if line.is_blank() { continue }
    reader.read_line(at, line)
    reader.extend_section(at)
  }

  reader.notes.rain.days.sort()
  reader.notes.problems += reader.notes.pots.flat_map(unknown_events)
  reader.notes.problems.sort_by(problem => problem.line)
  take reader.notes
}

// A job that follows a mistyped name would otherwise wait for ever, unnoticed.
fn unknown_events(pot: Pot) -> List<Problem> {
  var problems = List<Problem>()
  for item in pot.items {
    :after_job(_, event) = item.job.rule else continue
    is_known = pot.items.any(other => item.job.follows(other.job.key))
      or pot.history.any(entry => item.job.follows(entry.key))
    if is_known { continue }
    reason = "no other job in this pot, or in its history, begins with '{event.join(" ")}'"
    problems.push(Problem { line: item.line, reason })
  }

  problems
}

fn Reader.complain(edit self, line: Size, reason: Str) {
  @notes.problems.push(Problem { line, reason })
}

fn Reader.current_pot(self) -> Size? {
  match @section {
    :pot(pot) | :history(pot, _) => pot
    :outside | :rain_log(_) => none
  }
}

fn Reader.extend_section(edit self, at: Size) {
  if @current_pot() is some(pot) { @notes.pots[pot].last_line = at }
}

fn Reader.read_line(edit self, at: Size, line: Str) {
  is_fenced = @is_fenced[at]
  parent = @lists.add(at, line)
  indent_width = markup.indent_width(line)
  while @owners.last() is some(owner) and owner.indent_width >= indent_width { _ = @owners.pop() }

  if not is_fenced and markup.heading(line) is some(heading) {
    @read_heading(at, heading)
  } else if not is_fenced and markup.checkbox(line) is some(checkbox) {
    item = @read_checkbox(Place { line: at, parent, owner: @owners.last()?.line }, checkbox)
    @owners.push(Owner { line: at, indent_width, item })
  } else if @owners.last() is some(owner) {
    if owner.item is some(item) and @current_pot() is some(pot) {
      @notes.pots[pot].items[item].remark_lines.push(at)
    }
  } else if not is_fenced {
    @read_note(at, line)
  }
}

fn Reader.read_note(edit self, at: Size, line: Str) {
  if markup.looks_like_title(line) and dated(line) is none { @last_title = at }
  if @lookalike is some(heading) and dated(line) is not none {
    @notes.problems.push(heading.problem)
    @lookalike = none
  }

  match @section {
    :pot(pot) => @read_pot_note(at, line, pot)
    :history(pot, _) => if markup.indent(line).is_empty() { @read_entry(at, line, pot) }
    :rain_log(_) => @read_rain(at, line)
    :outside => {}
  }
}

fn Reader.read_heading(edit self, at: Size, heading: Heading) {
  kind = headings.kind_of(heading.title)
  @close_above(kind, heading.level)
  if @section.is_divided_by(kind, heading.level) { return }

  match kind {
    :rain_log => @section = :rain_log(heading.level)
    :history => @begin_history(at, heading)
    :period => {
      @deepen_new_history(heading.level)
      @begin_pot(at, heading)
    }
    :misnamed(proper_title) => {
      @mark_lookalike(at, heading, "It has to say just '{proper_title}'")
      @begin_pot(at, heading)
    }
    :pot => @begin_pot(at, heading)
  }
}

// Ends whatever a heading isn't inside.
fn Reader.close_above(edit self, kind: headings.Kind, level: Size) {
  @owners.clear()
  while @enclosing_pots.last() is some(pot) and @notes.pots[pot].level >= level {
    _ = @enclosing_pots.pop()
  }

  if @lookalike is some(above) and not (kind is :period and level > above.level) {
    @lookalike = none
  }
}

fn Section.is_divided_by(self, kind: headings.Kind, level: Size) -> Bool {
  match self {
    :rain_log(own_level) => level > own_level and kind is :period
    :history(_, own_level) => level > own_level and kind is :period | :history
    :outside | :pot(_) => false
  }
}

// A month or a year that begins a pot mustn't be deeper than a history that's added above it, or
// the next run would take it for a part of that history.
fn Reader.deepen_new_history(edit self, level: Size) {
  :pot(above) = @section else return
  edit pot = @notes.pots[above]
  pot.new_history_level = max(pot.level + 1, level)
}

fn Reader.mark_lookalike(edit self, at: Size, heading: Heading, remedy: Str) {
  reason = "the dated lines under this heading aren't counted. {remedy}"
  @lookalike = Lookalike { level: heading.level, problem: Problem { line: at, reason } }
}

const too_shallow = "It needs more # signs than its pot's"

// A history that's inside no pot is a pot itself.
fn Reader.begin_history(edit self, at: Size, heading: Heading) {
  pot = @enclosing_pots.last() else {
    @mark_lookalike(at, heading, too_shallow)
    return @begin_pot(at, heading)
  }

  if @is_only_a_group(pot) { @mark_lookalike(at, heading, too_shallow) }
  @notes.pots[pot].has_history_heading = true
  @section = :history(pot, heading.level)
}

// Whether the pots inside this one have jobs, while it has none that would count from a history.
fn Reader.is_only_a_group(self, pot: Size) -> Bool {
  not @notes.pots[pot].items.any(item => item.job.is_recurring())
    and @notes.pots[pot + 1..].any(inner => not inner.items.is_empty())
}

fn Reader.begin_pot(edit self, at: Size, heading: Heading) {
  var pot = Pot {
    name: heading.title,
    level: heading.level,
    new_history_level: heading.level + 1,
    first_line: at,
    last_line: at,
  }

  if @enclosing_pots.last() is some(outer) {
    pot.is_covered = @notes.pots[outer].is_covered
    pot.pauses = @notes.pots[outer].pauses
    pot.need = @notes.pots[outer].need
  }

  pot.pauses += season.pauses_in(heading.title) catch e {
    @complain(at, e.message())
    []
  }

  own_need = need.in_heading(heading.title) catch e {
    @complain(at, e.message())
    none
  }

  if own_need is some(enough) { pot.need = enough }

  said = cover.said_in(heading.title)
  if said is not :nothing { pot.is_covered = said is not :uncovered }
  if said is :both {
    @complain(at, "it says both covered and uncovered, so it counts as covered")
  }

  @section = :pot(@notes.pots.size)
  @enclosing_pots.push(@notes.pots.size)
  @notes.pots.push(pot)
}

// Most notes mean nothing to the program. But it mustn't pass over one that's plainly meant for it.
fn Reader.read_pot_note(edit self, at: Size, line: Str, pot: Size) {
  note = lexer.without_decoration(markup.without_bullet(line))
  if cover.said_alone(note) is some(is_covered) {
    @notes.pots[pot].is_covered = is_covered
    return
  }

  match words.key(note) {
    ["pause" | "paused", ..] if season.names_pause(note) => {
      @complain(at, "a pause only counts on a job's line, or in the pot's heading")
    }
    ["needs", ..] if need.is_alone(note) => {
      @complain(at, "a need only counts on a job's line, or in the pot's heading")
    }
    _ if not @notes.pots[pot].is_covered and cover.has_phrase(note) => {
      @complain(at, "a cover only counts in the pot's heading, or as 'Covered' on a line by itself")
    }
    else => {}
  }
}

// Returns the index of the item that it added to the current pot.
fn Reader.read_checkbox(edit self, place: Place, checkbox: Checkbox) -> Size? {
  // An empty box is one that she has yet to fill in.
  if checkbox.mark is :stopped or checkbox.text.is_empty() { return none }
  @add_item(place, checkbox) catch e {
    @complain(place.line, e.message())
    none
  }
}

fn Reader.add_item(edit self, place: Place, checkbox: Checkbox) -> Size {
  pot = @current_pot() else fail Unreadable(outside_pot)
  if checkbox.mark is :unknown { fail Unreadable(unknown_mark) }

  // If such a fence moved, it could pair with another, and change which lines are jobs.
  if markup.has_open_fence(@notes.lines, @is_fenced, place.line) { fail Unreadable(open_fence) }

  found = job.parse(checkbox.text, @today)
  is_ticked = checkbox.mark is :ticked
  if found.done is not none and not is_ticked { fail Unreadable(not_ticked) }
  if is_ticked and found.has_stray_done_date() { fail Unreadable(stray_date) }
  if season.pauses_all_year(@notes.pots[pot].pauses_for(found)) { fail Unreadable(always_paused) }
  if found.is_recurring() and not @admit_copy(pot, found.identity(), place) {
    fail Unreadable(copy_apart)
  }

  edit items = @notes.pots[pot].items
  items.push(Item { line: place.line, lead: checkbox.lead, is_ticked, job: found })
  items.size - 1
}

const outside_pot = "this checkbox isn't under a pot's heading, such as '## Tulsi'"
const unknown_mark = "expected [ ], [x] for a finished job, or [-] for a stopped one"
const open_fence = "the lines under it have a ``` or ~~~ that isn't closed"
const not_ticked = "it has a done date, but isn't ticked"
const stray_date = "say when you did it before any remark, as in 'done 2027-01-31' or 'done today'"
const always_paused = "it's paused all year. To stop a job, mark it [-]"
const copy_apart = "this pot has that job already. Another pot needs a heading such as '## Tulsi'"

// Merging deletes a line, so it mustn't happen if the two may belong to different pots or plants.
fn Reader.admit_copy(edit self, pot: Size, identity: Identity, place: Place) -> Bool {
  first: Place = @first_places.get_or_insert((pot, identity), place)
  is_below_title = @last_title is some(title) and first.line < title
  if place.parent == first.parent and not is_below_title { return true }

  edit places = @notes.pots[pot].copies_apart.get_or_insert((identity, @last_title), [])
  if places.is_empty() and not is_below_title { places.push(first) }
  places.push(place)
  false
}

// Splits `- 2027-01-07 some words` into the day and the words.
fn dated(line: Str) -> (Day, Str)? {
  text = markup.without_bullet(line)
  date = text.first_bytes(10)
  (try calendar.parse_day(date), text[date.size..])
}

const in_the_future = "this day hasn't come yet, so it isn't counted"

// A line of history that doesn't begin with a date is just a note.
fn Reader.read_entry(edit self, at: Size, line: Str, pot: Size) {
  (day, text) = dated(line) else return
  if day > @today { return @complain(at, in_the_future) }
  @notes.pots[pot].history.push(Entry { day, key: words.key(job.split_remark(text).0) })
}

fn Reader.read_rain(edit self, at: Size, line: Str) {
  (day, text) = dated(line) else {
    if rainfall.looks_like_entry(line) {
      @complain(at, "expected the day that it rained, such as 2027-01-31")
    }

    return
  }

  if day > @today { return @complain(at, in_the_future) }
  if rainfall.adds_date(text) {
    @complain(at, "only the first date counts, so give each a line")
  }

  reading = rainfall.read(text) catch e { return @complain(at, e.message()) }
  :rain(measured) = reading else return
  if not @notes.rain.add(day, measured) { @complain(at, "that's too much rain to add up") }
}

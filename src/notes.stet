// Finds the pots, jobs and histories in the notes, and remembers which lines they came from.
import ./calendar { Day }
import ./job { Job }
import ./markup { Checkbox, Heading }
import ./words

// Every `line` here is an index into `Notes.lines`, whose lines keep their endings.
pub data Notes { lines: List<Text>, pots: List<Pot> = [], problems: List<Problem> = [] }

pub data Problem { line: Size, reason: Text }

pub data Pot {
  name: Text,
  level: Size,
  items: List<Item> = [],
  history: List<Entry> = [],
  has_history_heading: Bool = false,
  last_line: Size,  // where its history ends, or else its own text
}

// A job, and where it stands in the notes.
pub data Item { line: Size, lead: Text, is_ticked: Bool, job: Job, remark_lines: List<Size> = [] }

// A tick with no date counts for the day of the run.
pub fn Item.done_on(self, today: Day) -> Day? {
  if @is_ticked { @job.done else today } else { none }
}

// A finished job, with the words of its name.
pub data Entry { day: Day, key: List<Text> }

// What the last heading began. A number is an index into `Notes.pots`.
type Section = outside | pot(Size) | history(Size)

// A checkbox that owns the deeper lines below it. It has no item if it's stopped or unreadable.
data Owner { indent_width: Int, item: Size? }

type Reader {
  notes: Notes,
  today: Day,
  section: Section = :outside,
  enclosing_pots: List<Size> = [],
  owners: List<Owner> = [],
}

pub fn read(text: Str, today: Day) -> Notes {
  lines = text.split_inclusive('\n').map(line => Text(line))
  is_fenced = markup.fenced(lines)
  var reader = Reader { notes: Notes { lines }, today }
  for at, line in lines {
    if line.is_blank() { continue }
    if is_fenced[at] { reader.owners.clear() } else { reader.read_line(at, line) }
    reader.extend_section(at)
  }

  take reader.notes
}

fn Reader.complain(edit self, line: Size, reason: Str) {
  @notes.problems.push(Problem { line, reason })
}

fn Reader.current_pot(self) -> Size? {
  match @section {
    :pot(pot) | :history(pot) => pot
    :outside => none
  }
}

fn Reader.extend_section(edit self, at: Size) {
  if @current_pot() is some(pot) { @notes.pots[pot].last_line = at }
}

fn Reader.read_line(edit self, at: Size, line: Str) {
  indent_width = markup.indent_width(line)
  while @owners.last() is some(owner) and owner.indent_width >= indent_width { _ = @owners.pop() }

  if markup.heading(line) is some(heading) {
    @read_heading(at, heading)
  } else if markup.checkbox(line) is some(checkbox) {
    item = @read_checkbox(at, checkbox)
    @owners.push(Owner { indent_width, item })
  } else if @owners.last() is some(owner) {
    if owner.item is some(item) and @current_pot() is some(pot) {
      @notes.pots[pot].items[item].remark_lines.push(at)
    }
  } else if @section is :history(pot) and indent_width == 0 {
    @read_entry(at, line, pot)
  }
}

fn Reader.read_heading(edit self, at: Size, heading: Heading) {
  while @enclosing_pots.last() is some(pot) and @notes.pots[pot].level >= heading.level {
    _ = @enclosing_pots.pop()
  }

  if words.key(heading.title) is ["history"] and @enclosing_pots.last() is some(pot) {
    @notes.pots[pot].has_history_heading = true
    @section = :history(pot)
    return
  }

  @section = :pot(@notes.pots.size)
  @enclosing_pots.push(@notes.pots.size)
  @notes.pots.push(Pot { name: heading.title, level: heading.level, last_line: at })
}

// Returns the index of the item that it added to the current pot.
fn Reader.read_checkbox(edit self, at: Size, checkbox: Checkbox) -> Size? {
  // An empty box is one that she has yet to fill in.
  if checkbox.mark is :stopped or checkbox.text.is_empty() { return none }
  pot = @current_pot() else {
    @complain(at, "this checkbox isn't under a pot's heading, such as '## Tulsi'")
    return none
  }

  found = job.parse(checkbox.text, @today) catch e {
    @complain(at, e.reason)
    return none
  }

  is_ticked = checkbox.mark is :ticked
  if found.done is not none and not is_ticked {
    @complain(at, "it has a done date, but isn't ticked")
    return none
  }

  edit items = @notes.pots[pot].items
  items.push(Item { line: at, lead: checkbox.lead, is_ticked, job: found })
  items.size - 1
}

// A line of history that doesn't begin with a date is just a note.
fn Reader.read_entry(edit self, at: Size, line: Str, pot: Size) {
  text = markup.without_bullet(line)
  date = text.first_bytes(10)
  day = calendar.parse_day(date) else return
  if day > @today {
    return @complain(at, "this day hasn't come yet, so it isn't counted")
  }

  (name, _) = job.split_remark(text[date.size..])
  @notes.pots[pot].history.push(Entry { day, key: words.key(name) })
}

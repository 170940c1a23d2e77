// Writes the outcomes into the notes. A line that nothing happens to stays exactly as it was.
import ./calendar { Day }
import ./job { Job }
import ./markup
import ./notes { Item, Pot }
import ./outline { Outline }
import ./roll { Outcome }
import ./status { Status }

// The text that goes where each line of the notes was. It may be empty, or several lines.
pub type Draft { lines: List<Text>, slots: List<Text>, newline: Text }

// Every line has to end with a newline.
pub fn Draft.new(lines: [Text], newline: Str) -> Draft { Draft { lines, slots: lines, newline } }

pub fn Draft.text(self) -> Text { @slots.join("") }

// For each line of the text, the line of the notes in whose place it goes.
pub fn Draft.origins(self) -> List<Size> {
  var origins = List<Size>()
  for at, slot in @slots { origins.grow_by(slot.count("\n"), at) }
  origins
}

pub fn Draft.apply(edit self, pot: Pot, outcomes: [Outcome], today: Day) {
  var extra_remarks = Map<Size, List<Text>>(), extra_lines = Map<Size, Text>()
  for at, item in pot.items {
    :merged(kept) = outcomes[at] else continue
    moved = @cut_remark_lines(item, markup.indent(pot.items[kept].lead))
    extra_lines.get_or_insert(kept, "").add(moved)
    if not item.job.remark.is_empty() {
      extra_remarks.get_or_insert(kept, []).push(item.job.remark)
    }
  }

  entries = @cut_entries(pot, today)
  for at, item in pot.items {
    if outcomes[at] is :open(status) {
      @write_open(item, status, extra_remarks.get(at) else [])
      if extra_lines.get(at) is some(lines) { @slots[last_kept_line(item)].add(lines) }
    } else {
      @slots[item.line].clear()
    }
  }

  if not entries.is_empty() { @add_history(pot, entries) }
}

pub fn Draft.undo(edit self, pot: Pot) {
  for at in pot.first_line..=pot.last_line { @slots[at] = @lines[at] }
}

// The parent that each of the pot's lines now has. Added lines are numbered after all the others.
pub fn Draft.parents(self, pot: Pot) -> Map<Size, Size> {
  var lists = Outline(), parents = Map<Size, Size>(), last_added = @lines.size
  for at in pot.first_line..=pot.last_line {
    for offset, line in @slots[at].lines() {
      if offset > 0 { last_added += 1 }
      number = if offset > 0 { last_added } else { at }
      if lists.add(number, line) is some(parent) { parents[number] = parent }
    }
  }

  parents
}

// A ticked job's remark lines go to the history, and an open one's stay.
fn last_kept_line(item: Item) -> Size {
  if item.is_ticked { item.line } else { item.remark_lines.last() else item.line }
}

fn Draft.write_open(edit self, item: Item, status: Status, extra_remarks: [Text]) {
  if not item.is_ticked and status == item.job.status and extra_remarks.is_empty() { return }

  // A ticked job's remark has gone to the history.
  var remarks = List<Text>()
  if not item.is_ticked and not item.job.remark.is_empty() { remarks.push(item.job.remark) }
  remarks.extend(extra_remarks)

  reopened = Job { ..item.job, status, remark: remarks.join("; ") }
  @slots[item.line] = "{item.lead}[ ] {reopened.text()}{@newline}"
}

// Takes an item's remark lines out of the notes, and returns them as they'd stand under a line
// with the given indent.
fn Draft.cut_remark_lines(edit self, item: Item, indent: Str) -> Text {
  // They lose the item's indent together or not at all, so that none of them changes its meaning.
  old_indent = markup.indent(item.lead)
  can_shift = item.remark_lines.all(line => {
    @lines[line].strip_prefix(old_indent) is some(rest) and markup.heading(rest) is none
  })

  var moved = ""
  for line in item.remark_lines {
    moved.add(indent + @lines[line].trim_prefix(if can_shift { old_indent } else { "" }))
    @slots[line].clear()
  }

  moved
}

// Returns the history entries for the pot's ticked jobs, oldest first.
fn Draft.cut_entries(edit self, pot: Pot, today: Day) -> Text {
  var entries = List<(Day, Text)>()
  for item in pot.items {
    day = item.done_on(today) else continue
    line = job.with_remark("- {calendar.show(day)} {item.job.name}", item.job.remark)
    remark_lines = @cut_remark_lines(item, "")
    entries.push((day, "{line}{@newline}{remark_lines}"))
  }

  entries.sort_by(entry => entry.0)
  entries.map(entry => entry.1).join("")
}

fn Draft.add_history(edit self, pot: Pot, entries: Str) {
  if not pot.has_history_heading {
    if not @ends_with_blank_line(pot.last_line) { @slots[pot.last_line].add(@newline) }
    @slots[pot.last_line].add("{"#".repeat(pot.new_history_level)} History{@newline}")
  }

  @slots[pot.last_line].add(entries)
}

// Whether the draft, as far as this line, ends with a blank one.
fn Draft.ends_with_blank_line(self, line: Size) -> Bool {
  @slots[..line + 1].last_where(slot => not slot.is_empty()) is some(slot) and slot.is_blank()
}

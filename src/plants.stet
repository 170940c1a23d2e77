// Two plants' copies of a job are only told apart by the list lines that they're under. Rolling a
// checkbox can take such a line away, and then the next run would merge them.
import ./calendar { Day }
import ./notes { Notes, Place, Pot, Problem }
import ./reader
import ./rewrite { Draft }
import ./roll
import ./round

// How a checkbox that would do that is held back.
table Remedy | reason: Str {
  leave_line | "rolling this would let two plants' jobs merge. Give each plant a heading"
  undo_tick  | "this wasn't ticked, as two plants' jobs would merge. Give each plant a heading"
}

// Reads the notes, and reports and leaves each checkbox that would let two plants' jobs merge.
pub fn read_apart(text: Str, today: Day) -> Notes {
  var found = reader.read(text, today)
  left = hold_back(edit found, :leave_line, today)
  found.problems += left
  found.problems.sort_by(problem => problem.line)
  found
}

// Ticks the named job in notes that have been rolled. A checkbox stays open if a trial shows that
// its tick would let two plants' jobs merge, and the result reports those.
pub fn tick_apart(edit found: Notes, name: [Text], today: Day) -> List<Problem> {
  // A job with another name is left just as it was.
  claim found.pots.size == (old found).pots.size
  claim every number, pot in (old found).pots {
    found.pots[number].items.size == pot.items.size and every at, item in pot.items {
      if item.job.key != name and not item.is_ticked { found.pots[number].items[at] == item }
    }
  }

  for edit pot in found.pots { round.tick(edit pot, name, today) }
  hold_back(edit found, :undo_tick, today)
}

// Rolls each pot as a trial, and holds back the checkboxes that bring two plants' jobs together.
// The result reports those.
fn hold_back(edit found: Notes, remedy: Remedy, today: Day) -> List<Problem> {
  // Undoing ticks leaves an open job just as it was.
  claim found.pots.size == (old found).pots.size
  claim if remedy is :undo_tick {
    every number, pot in (old found).pots {
      found.pots[number].items.size == pot.items.size and every at, item in pot.items {
        if not item.is_ticked { found.pots[number].items[at] == item }
      }
    }
  }

  if not found.has_copies_apart() { return [] }

  var trial = Draft(found.lines, "\n"), problems = List<Problem>()
  for edit pot in found.pots {
    while not pot.copies_apart.is_empty() {
      trial.apply(pot, roll.roll(pot, found.rain, today), today)
      lines = joining_checkboxes(pot, trial.parents(pot))
      if lines.is_empty() { break }

      // A line that stays can become a parent too, so the rest need another trial.
      trial.undo(pot)
      remedy.apply(edit pot, lines)
      for line in lines { problems.push(Problem { line, reason: remedy.reason }) }
    }
  }

  problems
}

fn Remedy.apply(self, edit pot: Pot, lines: Set<Size>) {
  match self {
    :leave_line => pot.items.retain(item => not lines.has(item.line))
    :undo_tick => for edit item in pot.items {
      if lines.has(item.line) { item.is_ticked = false }
    }
  }
}

// The lines of the checkboxes that have brought two plants' copies under one parent.
fn joining_checkboxes(pot: Pot, new_parents: Map<Size, Size>) -> Set<Size> {
  var lines = Set<Size>()
  for _, places in pot.copies_apart {
    var first_under = Map<Size?, Place>()
    for place in places {
      parent = new_parents.get(place.line)
      first: Place = first_under.get_or_insert(parent, place)
      if first.parent == place.parent { continue }
      moved = if parent == place.parent { first } else { place }
      lines.add(moved.owner else panic("only the checkbox above a job can change its parent"))
    }
  }

  lines
}

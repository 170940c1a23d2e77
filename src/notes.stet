// The pots, jobs, histories and rain in the notes, and which lines they came from.
import ./amount { Amount }
import ./calendar { Day }
import ./job { Identity, Job }
import ./season { Season }
import ./weather { Rain }

// Every `line` here is an index into `Notes.lines`, whose lines keep their endings.
pub data Notes {
  lines: List<Text>,
  pots: List<Pot> = [],
  rain: Rain = Rain {},
  problems: List<Problem> = [],
}

pub fn Notes.has_copies_apart(self) -> Bool { @pots.any(pot => not pot.copies_apart.is_empty()) }

pub data Problem { line: Size, reason: Text }

pub data Pot {
  name: Text,
  level: Size,
  is_covered: Bool = false,
  pauses: List<Season> = [],
  need: Amount = 0,
  items: List<Item> = [],
  copies_apart: Map<(Identity, Size?), List<Place>> = Map(),  // unmerged, by job and title line
  history: List<Entry> = [],
  has_history_heading: Bool = false,
  new_history_level: Size,
  first_line: Size,
  last_line: Size,  // where its history ends, or else its own text
}

// A pot's pauses apply to its recurring jobs. A one-off job was dated on purpose.
pub fn Pot.pauses_for(self, job: Job) -> List<Season> {
  if job.is_recurring() { job.pauses + @pauses } else { job.pauses }
}

// A pot's need is only for its watering. The result is 0 if any rain counts for the job.
pub fn Pot.need_for(self, job: Job) -> Amount {
  job.need else if @need > 0 and job.is_watering() { @need } else { 0 }
}

// A job, and where it stands in the notes.
pub data Item { line: Size, lead: Text, is_ticked: Bool, job: Job, remark_lines: List<Size> = [] }

// A tick with no date counts for the day of the run.
pub fn Item.done_on(self, today: Day) -> Day? {
  if @is_ticked { @job.done else today } else { none }
}

// A job's line, with those of the nearest list line and the nearest checkbox that it's under.
pub data Place { line: Size, parent: Size?, owner: Size? }

// A finished job, with the words of its name.
pub data Entry { day: Day, key: List<Text> }

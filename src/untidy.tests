// The untidy lines that drawn notes are put together from.
import ./notes { Problem }

pub table Heading | text: Str {
  terrace         | "# Terrace"
  open            | "## Tulsi"
  covered         | "## Fern (covered)"
  paused          | "## Rose (pause 5 Jan-20 Jan)"
  thirsty         | "## Lemon (needs 10 mm)"
  history         | "### History"
}

pub table Name | text: Str {
  water        | "Water"
  feed         | "Feed"
  sow          | "Sow"
  awkward      | "Keep waiting"
  mention      | "Mulch after Watering"
}

pub table Schedule | text: Str {
  once             | ""
  interval         | " every 3 days"
  weekly           | " every Mon and Thu"
  seasonal         | " every 5 days, pause Dec-9 Jan"
  after_sowing     | " 4 days after sowing"
  after_rain       | " 2 days after rain"
  after_downpour   | " 1 day after rain, needs 14 mm"
}

pub table Indent | text: Str {
  flush          | ""
  spaces         | "  "
  tab            | "\t"
}

pub type January = Int where 1 <= it <= 15

pub fn date(in_january: January) -> Text { "2027-01-{in_january.zero_pad(2)}" }

// `date` is its date in a run on 2031-01-06.
pub table Tick | text: Str          | date: Str {
  yesterday    | ", done yesterday" | "2031-01-05"
  today        | ""                 | "2031-01-06"
}

pub data JobLine { name: Name, schedule: Schedule, tick: Tick?, due: January?, has_remark: Bool }

pub type Line =
  | heading(Heading)
  | job(Indent, JobLine)
  | note(Indent)
  | entry(Name, January)
  | mistyped
  | stopped(Indent)
  | fence
  | blank

// Every remark and note has its own number, so that a test can look for it afterwards.
pub fn Line.text(self, at: Int) -> Text {
  match self {
    :heading(heading) => heading.text
    :job(indent, job) => {
      (box, done) = if job.tick is some(tick) { ("[x]", tick.text) } else { ("[ ]", "") }
      due = if job.due is some(when) { ", due {date(when)}" } else { "" }
      remark = if job.has_remark { " -- <{at}>" } else { "" }
      "{indent.text}- {box} {job.name.text}{job.schedule.text}{due}{done}{remark}"
    }
    :note(indent) => "{indent.text}<{at}>"
    :entry(name, when) => "- {date(when)} {name.text} -- <{at}>"
    :mistyped => "- [x] Prune every 2 wekes -- <{at}>"
    :stopped(indent) => "{indent.text}- [-] Stake,  daily -- <{at}> "
    :fence => "```"
    :blank => ""
  }
}

// The lines that are reported and left. A job that follows an unknown name still rolls.
pub fn left_lines(problems: [Problem]) -> List<Int> {
  problems.filter(it => not it.reason.starts_with("no other job")).map(it => Int(it.line))
}

// A job's line apart from its date, and from the commas that a rewrite adds.
pub fn without_status(line: Str) -> Text {
  (job, remark) = line.cut_text(" -- ")
  job.cut_text(", due").0.cut_text(", waiting").0.replace(",", "") + (remark else "")
}

// garden FILE [--today DATE] [--done NAME] [--dry-run]
//
// Exits with 1 if some lines need her attention but the rest were rolled, and with 2 if the notes
// couldn't be rolled at all.
import cli
import io
import system
import time
import zone
import ./calendar { Day, PastCalendar }
import ./garden { Rolled, UnknownJob }

// Rolls the ticked jobs in your garden notes forward, and lists what there is to do.
data Options {
  file: cli.File,
  today: time.Date?,  // act as if this were today's date
  done: Text?,        // tick the job with this name in every pot, for today
  dry_run: Bool,      // say what would change, and leave the file alone
}

Options is cli.Cli {
  file as "FILE", today as "--today DATE", done as "--done NAME", dry_run as "-n --dry-run"
}

fn today_for(options: Options) -> Day {
  if options.today is some(date) { return date.day_number() }
  zone.local(system.time_zone()).to_local(Clock.now()).date.day_number()
}

// The file is replaced in one step, and other runs wait their turn.
fn roll_file(path: Path, today: Day, done: Str?) -> Rolled {
  var latest: Rolled? = none
  io.update(path, contents => {
    bytes = contents else fail io.error(path, :missing)
    text = bytes.utf8() else fail io.error(path, :not_utf8)
    rolled = garden.roll_forward(text, today, done)
    latest = rolled
    copy rolled.text.bytes
  })

  latest else panic("an update that succeeds has called its closure")
}

fn run(options: Options) -> Rolled {
  // A dry run only reads.
  claim if options.dry_run { roll_file never called }
  claim never uses files except [files.read, roll_file]

  today = today_for(options)
  path = options.file.path()
  if options.dry_run {
    garden.roll_forward(io.read_text(path), today, options.done)
  } else {
    roll_file(path, today, options.done)
  }
}

// cli would keep only the last one. It can refuse a repeat, but only of every option alike.
fn is_done_repeated() -> Bool {
  args = Env.args()
  end = args.find_where(arg => arg == "--") else args.size
  args[..end].count(arg => arg == "--done" or arg.starts_with("--done=")) > 1
}

fn main() -> u8 {
  options = cli.read<Options>("garden") catch e { return cli.report(e) }
  if is_done_repeated() {
    return cli.report(cli.invalid("garden", "--done can only be given once"))
  }

  rolled = run(options) catch e {
    return match e {
      io.Error(error) => io.report(2, "garden: {error}")
      zone.UnknownZone(error) => io.report(2, "garden: {error}")
      PastCalendar(_) => io.report(2, "garden: a job would fall due after the year 9999")
      UnknownJob(job) => io.report(2, "garden: no job in the notes is named {job.name}")
    }
  }

  for line in rolled.report { Console.print(line) }
  if options.dry_run { Console.print("This was a dry run, so nothing was saved.") }
  problems = if options.dry_run { rolled.old_problems } else { rolled.problems }
  for problem in problems {
    io.print_error("garden: line {problem.line + 1}: {problem.reason}")
  }

  if problems.is_empty() { 0 } else { 1 }
}

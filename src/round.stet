// A round of the terrace, in which she does one job in every pot. A `name` here is a job's key.
import ./calendar { Day }
import ./job { Job }
import ./notes { Notes, Pot }
import ./season { is_paused }

pub fn has_job(found: Notes, name: [Text]) -> Bool {
  found.pots.any(pot => pot.items.any(item => item.job.key == name))
}

// Ticks the jobs with this name for today, in a pot that has been rolled.
pub fn tick(edit pot: Pot, name: [Text], today: Day) {
  for at in 0..pot.items.size {
    job = pot.items[at].job
    if job.key == name and can_be_done(job, pot, today) { pot.items[at].is_ticked = true }
  }
}

fn can_be_done(job: Job, pot: Pot, today: Day) -> Bool {
  job.status is not :waiting(_) and not is_paused(pot.pauses_for(job), today)
}

// A round of the terrace, in which she does one job in every pot. A `name` here is a job's key.
import ./calendar { Day }
import ./job { Job }
import ./notes { Item, Notes, Pot }
import ./schedule { Rule }
import ./season { is_paused }
import ./status { Status }

pub fn has_job(found: Notes, name: [Text]) -> Bool {
  found.pots.any(pot => pot.items.any(item => item.job.key == name))
}

// Ticks the jobs with this name for today, in a pot that has been rolled.
pub fn tick(edit pot: Pot, name: [Text], today: Day) {
  claim identical(pot, Pot { ..old pot, items: pot.items })
  claim pot.items.size == (old pot).items.size
  claim every at, item in (old pot).items {
    pot.items[at]
      == Item { ..item, is_ticked: item.is_ticked or is_in_round(item.job, old pot, name, today) }
  }

  was_done_today = pot.history.any(entry => entry.day == today and entry.key == name)
  for at in 0..pot.items.size {
    job = pot.items[at].job
    if job.key != name or not can_be_done(job, pot, today) { continue }

    // Otherwise a second run on the same day would tick it again.
    if was_done_today and has_come_back(job.rule, job.status, today) { continue }
    pot.items[at].is_ticked = true
  }
}

spec fn is_in_round(job: Job, pot: Pot, name: [Text], today: Day) -> Bool {
  job.key == name
    and job.status is not :waiting(_)
    and not is_paused(job.pauses, today)
    and (job.rule is :once or not is_paused(pot.pauses, today))
    and not (is_back(job.rule, job.status, today)
      and any entry in pot.history { entry.key == name and entry.day == today })
}

pub spec fn is_back(rule: Rule, status: Status, today: Day) -> Bool {
  rule is not :once
    and status.planned_day() is some(next)
    and next > today
    and (rule is not :interval(interval) or next - today == interval)
}

fn can_be_done(job: Job, pot: Pot, today: Day) -> Bool {
  job.status is not :waiting(_) and not is_paused(pot.pauses_for(job), today)
}

// Whether a tick today could have given this date. The history can't say, as namesakes share it.
fn has_come_back(rule: Rule, status: Status, today: Day) -> Bool {
  planned = status.planned_day() else return false
  match rule {
    :once => false
    :interval(interval) => planned == today + interval
    :weekly(_) | :after_job(_, _) | :after_rain(_) => planned > today
  }
}

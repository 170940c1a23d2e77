// The rain that she has logged.
import ./amount { Amount }
import ./calendar { Day }

pub data Rain {
  days: List<Day> = [],               // oldest first, whether measured or not
  amounts: Map<Day, Amount> = Map(),  // the total of each day's lines
}

// Unmeasured rain adds nothing.
pub fn Rain.amount_on(self, day: Day) -> Amount { @amounts.get(day) else 0 }

// Returns false, and adds nothing, if the day's total would be too large to hold.
pub fn Rain.add(edit self, day: Day, measured: Amount?) -> Bool {
  if measured is some(more) {
    total = @amount_on(day).checked_add(more) else return false
    @amounts[day] = total
  }

  @days.push(day)
  true
}

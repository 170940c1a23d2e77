// The rain that she has logged, and which days of it are enough for a need.
import ./amount { Amount }
import ./calendar { Day }

pub data Rain {
  days: List<Day> = [],               // oldest first, whether measured or not
  amounts: Map<Day, Amount> = Map(),  // the total of each day's lines
}

// Unmeasured rain adds nothing.
pub fn Rain.amount_on(self, day: Day) -> Amount { @amounts.get(day) else 0 }

// Returns false, and adds nothing, if the day's total would be too large to hold.
pub fn Rain.add(edit self, day: Day, measured: Amount?) -> Bool {
  if measured is some(more) {
    total = @amount_on(day).checked_add(more) else return false
    @amounts[day] = total
  }

  @days.push(day)
  true
}

// The days that are rain for a job with this need, oldest first. A need of 0 is no need.
pub fn Rain.days_for(self, need: Amount) -> List<Day> {
  if need == 0 { return @days }

  // Subtracting can't overflow, as adding could.
  @days.filter(day => @amount_on(day) > 0 and @amount_before(day) >= need - @amount_on(day))
}

fn Rain.amount_before(self, day: Day) -> Amount {
  if Day.of(day - 1) is some(previous) { @amount_on(previous) } else { 0 }
}

// The total of today's and yesterday's amounts, if there was some but not enough.
pub fn Rain.short_of(self, need: Amount, today: Day) -> Amount? {
  total = try @amount_on(today).checked_add(@amount_before(today))  // Too much to hold is enough.
  if 0 < total < need { total } else { none }
}

// The rain that she has logged, and which days of it are enough for a need.
import ./amount { Amount }
import ./calendar { Day }

pub data Rain {
  days: List<Day> = [],               // oldest first, whether measured or not
  amounts: Map<Day, Amount> = Map(),  // the total of each day's lines
}

// Unmeasured rain adds nothing.
pub fn Rain.amount_on(self, day: Day) -> Amount { @amounts.get(day) else 0 }

// Returns false, and adds nothing, if the day's total would be too large to hold.
pub fn Rain.add(edit self, day: Day, measured: Amount?) -> Bool {
  if measured is some(more) {
    total = @amount_on(day).checked_add(more) else return false
    @amounts[day] = total
  }

  @days.push(day)
  true
}

// Whether a day is rain for a job with this need.
pub spec fn counts(rain: Rain, day: Day, need: Amount) -> Bool {
  rain.days.has(day)
    and (need == 0 or (fell(rain, day) > 0 and fell(rain, day) + fell(rain, day - 1) >= need.units))
}

// In thousandths of a millimetre.
pub spec fn fell(rain: Rain, day: Int) -> Int {
  if Day.of(day) is some(known) and rain.amounts.get(known) is some(total) {
    total.units
  } else {
    0
  }
}

// The days that are rain for a job with this need, oldest first. A need of 0 is no need.
pub fn Rain.days_for(self, need: Amount) -> List<Day> {
  claim every day: Day { result.has(day) == counts(self, day, need) }
  claim if @days.is_sorted() { result.is_sorted() }

  if need == 0 { return @days }

  // Subtracting can't overflow, as adding could.
  @days.filter(day => @amount_on(day) > 0 and @amount_before(day) >= need - @amount_on(day))
}

fn Rain.amount_before(self, day: Day) -> Amount {
  if Day.of(day - 1) is some(previous) { @amount_on(previous) } else { 0 }
}

// The total of today's and yesterday's amounts, if there was some but not enough.
pub fn Rain.short_of(self, need: Amount, today: Day) -> Amount? {
  spec had = fell(self, today) + fell(self, today - 1)
  claim if 0 < had < need.units {
    result is some(shown) and shown.units == had
  } else {
    result is none
  }

  total = try @amount_on(today).checked_add(@amount_before(today))  // Too much to hold is enough.
  if 0 < total < need { total } else { none }
}

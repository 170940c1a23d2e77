// Refuses a line that has been read to its end, but probably not as she meant it.
part of job

// `text` is the whole line, and `phrase` is what's before its remark.
fn Job.check(self, text: Str, phrase: Str) {
  if @is_recurring() { @check_recurring() } else { @check_one_off() }
  @check_need()
  if not @clauses.is_empty() and wording.splits_range(text, phrase, @remark) {
    fail Unreadable(split_range)
  }
}

const unclear = "expected a name and a schedule, such as 'Water, every 3 days'"

const half_read =
  "only the end of its schedule can be read. Write just one, such as 'every 14 days'"

const in_remark = "a dash begins a remark, so put the schedule before it"
const split_range = "a long dash begins a remark, so write a range with one hyphen"

// A schedule that begins in the name mustn't pass for its own end, as in `twice weekly`.
fn Job.check_recurring(self) {
  is_multiplied = @key.last() is some(word) and timing.is_multiplier(word)
  if is_multiplied and @rule is :interval(days) and days > 1 { fail Unreadable(unclear) }
  if wording.ends_in_schedule(@key) { fail Unreadable(half_read) }
}

// A schedule that's mistyped or misplaced mustn't pass for a one-off.
fn Job.check_one_off(self) {
  if wording.sounds_recurring(@key) { fail Unreadable(unclear) }
  if @remark.split(',').any(part => wording.is_schedule(opening_words(part))) {
    fail Unreadable(in_remark)
  }
}

// The words of a part of a remark, as far as any pause, date or aside.
fn opening_words(part: Str) -> List<Text> {
  var input = Words(part.replace("—", " "))
  input.skip()
  while not input.is_at_break() and clause_at(input) is not some(:pause | :status | :done) {
    input.skip()
  }

  words.key(input.typed_since(0))
}

fn Job.check_need(self) {
  if @need is some(enough) and enough > 0 and not @can_have_need() {
    fail Unreadable("only watering, or a job that follows rain, can have a need")
  }

  phrase = @name.split(',').first_where(need.lacks_unit) else return

  // A long dash, as in `needs 5—10 mm`, has made a remark of the rest.
  if need.begins_length(@remark) or @can_have_need() { fail need.unreadable(phrase) }
}

fn Job.can_have_need(self) -> Bool { @rule is :after_rain(_) or @is_watering() }

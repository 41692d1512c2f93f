// A stretch of time that includes `from`, and stops just before `until`.
pub data Period { from: Moment, until: Moment } where from <= until

pub fn Period.length(self) -> Duration { @until - @from }

pub fn Period.is_empty(self) -> Bool { @from == @until }

// Whether the periods are in order, and don't overlap.
pub fn are_successive(periods: [Period]) -> Bool {
  every i in 1..periods.size { periods[i - 1].until <= periods[i].from }
}

// Returns parts of the periods that cover each of their moments once, oldest first.
//
// Parts that touch aren't joined, so a question about them never has to read a batch that asking
// about each period would have skipped.
pub fn without_overlaps(periods: [Period]) -> List<Period> {
  var parts = List<Period>()
  for period in periods.sorted_by(listed => listed.from) {
    from = max(period.from, parts.last()?.until else period.from)
    if from < period.until { parts.push(Period { ..period, from }) }
  }

  parts
}

pub spec fn Period.has(self, time: Moment) -> Bool { @from <= time < @until }

// Whether the periods are in order, with gaps between them, and none is empty.
pub spec fn are_apart(periods: [Period]) -> Bool {
  every j, period in periods {
    period.from < period.until and every i in 0..j { periods[i].until < period.from }
  }
}

pub spec fn covers(periods: [Period], time: Moment) -> Bool {
  any period in periods { period.has(time) }
}

// Periods with gaps between them can only cover a whole one by being it.
pub proof fn one_covers_all(periods: [Period], whole: Period) {
  require are_apart(periods), not whole.is_empty()
  require every time: Moment { covers(periods, time) == whole.has(time) }
  claim periods == [whole]
}

// A stretch of time that includes `from`, and stops just before `until`.
pub data Period { from: Moment, until: Moment } where from <= until

// A Moment stops this many microseconds either side of the epoch.
const epoch_to_end_micros = 1 << 59

pub const end_of_time = Moment.epoch() + epoch_to_end_micros * 1us

pub fn Period.length(self) -> Duration { @until - @from }

pub fn Period.is_empty(self) -> Bool { @from == @until }

// Whether the periods are in order, and don't overlap.
pub fn are_successive(periods: [Period]) -> Bool {
  every i in 1..periods.size { periods[i - 1].until <= periods[i].from }
}

// Returns parts of the periods that cover each of their moments once, oldest first.
//
// Parts that touch aren't joined, so a question about them never has to read a batch that asking
// about each period would have skipped.
pub fn without_overlaps(periods: [Period]) -> List<Period> {
  claim are_parts_of(result, periods)
  claim if periods is [only] and not only.is_empty() { result == [only] }

  sorted = periods.sorted_by(listed => listed.from)
  var parts = List<Period>()
  for done, period in sorted {
    invariant are_parts_of(parts, sorted[..done]) and every piece in parts { not piece.is_empty() }

    from = max(period.from, parts.last()?.until else period.from)
    if from < period.until { parts.push(Period { ..period, from }) }
  }

  parts
}

pub fn total_length(parts: [Period]) -> Duration {
  claim if are_disjoint(parts) {
    result.micros() == parts.sum(period => period.length().micros())
  }

  var total = 0s
  for done, period in parts {
    invariant if are_disjoint(parts) {
      total.micros()
        == parts[..done].sum(earlier => earlier.length().micros())
        <= if done == 0 { 0 } else { micros_before(parts[done - 1].until) }
    }

    total += period.length()
  }

  total
}

pub spec fn Period.has(self, time: Moment) -> Bool { @from <= time < @until }

// Whether the periods are in order, with gaps between them, and none is empty.
pub spec fn are_apart(periods: [Period]) -> Bool {
  every j, period in periods {
    period.from < period.until and every i in 0..j { periods[i].until < period.from }
  }
}

pub spec fn covers(periods: [Period], time: Moment) -> Bool {
  any period in periods { period.has(time) }
}

pub spec fn has_any_time(periods: [Period]) -> Bool {
  any period in periods { not period.is_empty() }
}

// Whether the parts are in order, don't overlap, and cover the same moments as the periods.
pub spec fn are_parts_of(parts: [Period], periods: [Period]) -> Bool {
  are_disjoint(parts) and every time: Moment { covers(parts, time) == covers(periods, time) }
}

pub spec fn are_disjoint(periods: [Period]) -> Bool {
  every j, period in periods {
    every i in 0..j { periods[i].until <= period.from }
  }
}

// Counts from the start of time. Periods that don't overlap can't add up to more than this by a
// moment, so their total fits in a Duration.
pub spec fn micros_before(time: Moment) -> Int { time.micros() + epoch_to_end_micros }

// Lists each moment that any of the periods covers, once. Moments are a microsecond apart.
pub spec fn moments_of(periods: [Period]) -> [Moment] { moments_before(periods, end_of_time) }

pub spec fn moments_before(periods: [Period], end: Moment) -> [Moment] {
  decreases micros_before(end)
  claim every time: Moment { result.has(time) == (time < end and covers(periods, time)) }

  last = end - 1us
  if last == end { return [] }
  earlier = moments_before(periods, last)
  if covers(periods, last) { earlier + [last] } else { earlier }
}

// Periods with gaps between them can only cover a whole one by being it.
pub proof fn one_covers_all(periods: [Period], whole: Period) {
  require are_apart(periods), not whole.is_empty()
  require every time: Moment { covers(periods, time) == whole.has(time) }
  claim periods == [whole]
}

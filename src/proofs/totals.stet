// The terms and lemmas of the proofs about time in the top.

part of totals

spec fn are_in_order<S: Owned + Copy + Ordered>(spans: [Span<S>]) -> Bool {
  every j, span in spans {
    every i in 0..j { spans[i].period.until <= span.period.from }
  }
}

spec fn Span.admits(self, timeline: Timeline<S>, id: Id) -> Bool {
  timeline.entry_if_any(id, @period.from) is some(entry)
    and not precedes(timeline.order(), @cutoff, entry)
}

spec fn micros_admitted<S: Owned + Copy + Ordered>(
  spans: [Span<S>],
  timeline: Timeline<S>,
  id: Id,
) -> Int {
  claim result >= 0

  spans.sum(span => if span.admits(timeline, id) { span.period.length().micros() } else { 0 })
}

spec fn micros_waiting<S: Owned + Copy + Ordered>(
  runs: [MapEntry<Int, List<Span<S>>>],
  timeline: Timeline<S>,
  id: Id,
) -> Int {
  claim result >= 0

  runs.sum(run => micros_admitted(run.value, timeline, id))
}

// A key's time so far, whether it has been credited or is still waiting.
spec fn Tally.micros(self, timeline: Timeline<S>, id: Id) -> Int {
  credited(@times, id) + micros_waiting(@runs.entry_list(), timeline, id)
}

// Whether each run is in order, and nobody has been credited with less than nothing.
spec fn Tally.is_sound(self) -> Bool {
  (every _, run in @runs { are_in_order(run) }) and every id: Id { credited(@times, id) >= 0 }
}

// Whether all the spans that are waiting are over by a moment.
spec fn Tally.ends_by(self, end: Moment) -> Bool {
  every _, run in @runs {
    every span in run { span.period.until <= end }
  }
}

// Adds up a key's time in the top during each of the periods.
pub spec fn total_micros<S: Owned + Copy + Ordered>(
  timeline: Timeline<S>,
  id: Id,
  periods: [Period],
  top: Int,
) -> Int {
  claim result >= 0
  claim result == 0 or any time: Moment { timeline.entry_if_any(id, time) is not none }

  periods.sum(period => timeline.micros_in_top(id, period.from, period.until, top))
}

spec fn are_longest_first(times: [(Id, Duration)]) -> Bool {
  every j, (id, time) in times {
    every i in 0..j {
      times[i].1 > time or (times[i].1 == time and times[i].0 < id)
    }
  }
}

spec fn credited(times: Map<Id, Duration>, id: Id) -> Int { (times.get(id) else 0s).micros() }

// A key that neither joins nor leaves the top after `middle` gets all of that time, or none of it.
proof fn steady_time_adds_up<S: Owned + Copy + Ordered>(
  timeline: Timeline<S>,
  id: Id,
  from: Moment,
  middle: Moment,
  until: Moment,
  top: Int,
) {
  decreases (until - middle).micros()
  require from <= middle <= until
  require every time: Moment {
    if middle <= time < until {
      timeline.is_in_top(id, time, top) == timeline.is_in_top(id, middle, top)
    }
  }

  claim timeline.micros_in_top(id, from, until, top)
    == timeline.micros_in_top(id, from, middle, top)
      + if timeline.is_in_top(id, middle, top) { (until - middle).micros() } else { 0 }

  if middle < until {
    steady_time_adds_up(timeline, id, from, middle, until - 1us, top)
  }
}

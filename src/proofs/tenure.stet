// The terms and lemmas of the proofs about time in the top.

part of tenure

spec fn are_in_order<S: Owned + Copy + Ordered>(spans: [Span<S>]) -> Bool {
  every j, span in spans {
    every i in 0..j { spans[i].period.until <= span.period.from }
  }
}

spec fn Span.admits(self, timeline: Timeline<S>, id: Id) -> Bool {
  timeline.entry_if_any(id, @period.from) is some(entry)
    and not precedes(timeline.order(), @cutoff, entry)
}

spec fn micros_admitted<S: Owned + Copy + Ordered>(
  spans: [Span<S>],
  timeline: Timeline<S>,
  id: Id,
) -> Int {
  claim result >= 0

  spans.sum(span => if span.admits(timeline, id) { span.period.length().micros() } else { 0 })
}

spec fn micros_waiting<S: Owned + Copy + Ordered>(
  runs: [MapEntry<Int, List<Span<S>>>],
  timeline: Timeline<S>,
  id: Id,
) -> Int {
  claim result >= 0

  runs.sum(run => micros_admitted(run.value, timeline, id))
}

// Adds up a key's time in the top during each of the periods.
pub spec fn total_micros<S: Owned + Copy + Ordered>(
  timeline: Timeline<S>,
  id: Id,
  periods: [Period],
  top: Int,
) -> Int {
  claim result >= 0
  claim result == 0 or any time: Moment { timeline.entry_if_any(id, time) is not none }

  periods.sum(period => timeline.micros_in_top(id, period.from, period.until, top))
}

spec fn credited(times: Map<Id, Duration>, id: Id) -> Int { (times.get(id) else 0s).micros() }

// A key that neither joins nor leaves the top after `middle` gets all of that time, or none of it.
proof fn steady_time_adds_up<S: Owned + Copy + Ordered>(
  timeline: Timeline<S>,
  id: Id,
  from: Moment,
  middle: Moment,
  until: Moment,
  top: Int,
) {
  decreases (until - middle).micros()
  require from <= middle <= until
  require every time: Moment {
    if middle <= time < until {
      timeline.is_in_top(id, time, top) == timeline.is_in_top(id, middle, top)
    }
  }

  claim timeline.micros_in_top(id, from, until, top)
    == timeline.micros_in_top(id, from, middle, top)
      + if timeline.is_in_top(id, middle, top) { (until - middle).micros() } else { 0 }

  if middle < until {
    steady_time_adds_up(timeline, id, from, middle, until - 1us, top)
  }
}

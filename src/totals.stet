// Works out who was in the top during some periods, and for how long. It splits each period into
// spans in which the top didn't change, and tally.stet credits those to the keys.

part proofs/totals, tally

import ./meter { Meter }
import ./period { Period, are_successive, micros_before }
import ./prefix_sums { longest_micros }
import ./rules { Rank }
import ./standings { Entry, Id, equal_entries_rank_alike, precedes }
import ./timeline { Timeline, replayed }

// Returns the total time in the top of each key that was ever there, longest first.
pub fn times_in_top<S: Owned + Copy + Ordered>(
  timeline: Timeline<S>,
  periods: [Period],
  top: Rank,
) -> List<(Id, Duration)> {
  require are_successive(periods)
  claim every (id, time) in result {
    id < timeline.careers.size and 0 < time.micros() == total_micros(timeline, id, periods, top)
  }

  claim every id: Id {
    if total_micros(timeline, id, periods, top) > 0 {
      any (listed, _) in result { listed == id }
    }
  }

  claim are_longest_first(result)

  var tally = Tally<S> {}
  for done, period in periods {
    invariant tally.is_sound() and (done == periods.size or tally.ends_by(periods[done].from))
    invariant every id: Id {
      tally.micros(timeline, id)
        == total_micros(timeline, id, periods[..done], top)
        <= if done == 0 { 0 } else { micros_before(periods[done - 1].until) }
    }

    tally.add(timeline, cutoff_spans(timeline, period, top))
  }

  longest_first(tally.finish(timeline))
}

// Leaves out the keys that have no time, and lists those with equal times by seniority.
fn longest_first(take times: Map<Id, Duration>) -> List<(Id, Duration)> {
  claim every (id, time) in result { 0 < time.micros() == credited(old times, id) }
  claim every id: Id {
    if credited(old times, id) > 0 {
      any (listed, _) in result { listed == id }
    }
  }

  claim are_longest_first(result)

  times.retain((_, time) => time > 0s)
  times.map((id, time) => (id, time)).sorted_by(((id, time)) => (-time, id))
}

// A period in which the top didn't change, the last entry that was in it, and how many there were.
data Span<S: Owned + Copy + Ordered> { period: Period, cutoff: Entry<S>, size: Size }

// Splits a period into spans, and leaves out those when the top was empty.
fn cutoff_spans<S: Owned + Copy + Ordered>(
  timeline: Timeline<S>,
  period: Period,
  top: Rank,
) -> List<Span<S>> {
  claim are_in_order(result) and every span in result {
    period.from <= span.period.from and span.period.until <= period.until
  }

  claim every id: Id {
    micros_admitted(result, timeline, id)
      == timeline.micros_in_top(id, period.from, period.until, top)
  }

  var spans = List<Span<S>>(), rest = period
  while not rest.is_empty() {
    decreases rest.length().micros()
    invariant period.from <= rest.from and rest.until == period.until
    invariant are_in_order(spans) and every span in spans {
      period.from <= span.period.from and span.period.until <= rest.from
    }

    invariant every id: Id {
      micros_admitted(spans, timeline, id)
        == timeline.micros_in_top(id, period.from, rest.from, top)
    }

    (steady, standings, edge) = timeline.steady_top(rest, top)
    prove every id: Id {
      timeline.micros_in_top(id, period.from, steady.until, top)
        == timeline.micros_in_top(id, period.from, rest.from, top)
          + if timeline.is_in_top(id, rest.from, top) { steady.length().micros() } else { 0 }
    } by {
      steady_time_adds_up(timeline, id, period.from, rest.from, steady.until, top)
    }

    proof equal_entries_rank_alike(standings)
    if edge > 0 {
      span = Span { period: steady, cutoff: standings.entries.item_at(edge - 1), size: edge }
      prove every id: Id {
        span.admits(timeline, id) == timeline.is_in_top(id, rest.from, top)
      }

      spans.push(span)
    }

    rest.from = steady.until
  }

  spans
}

// Works out who was in the top during some periods, and for how long.

part proofs/tenure

import ./meter { Meter }
import ./period { Period, are_successive, micros_before }
import ./prefix_sums { longest_micros }
import ./rules { Rank }
import ./standings { Entry, Id, equal_entries_rank_alike, precedes }
import ./timeline { Timeline, replayed }

// Returns the total time in the top of each key that was ever there, longest first.
pub fn totals<S: Owned + Copy + Ordered>(
  timeline: Timeline<S>,
  periods: [Period],
  top: Rank,
) -> List<(Id, Duration)> {
  require are_successive(periods)
  claim every (id, time) in result {
    id < timeline.careers.size and 0 < time.micros() == total_micros(timeline, id, periods, top)
  }

  claim every id: Id {
    if total_micros(timeline, id, periods, top) > 0 {
      any (listed, _) in result { listed == id }
    }
  }

  claim every j, (id, time) in result {
    every i in 0..j {
      result[i].1 > time or (result[i].1 == time and result[i].0 < id)
    }
  }

  // A meter visits the whole top once, and every move from its first span to its last. So periods
  // share one where that's less work. They wait for it in runs, by the size of their tops, so that
  // a period with a small top neither interrupts the run of a huge tie nor is slowed by it.
  var times = Map<Id, Duration>(), runs = Map<Int, List<Span<S>>>()
  for done, period in periods {
    invariant every _, run in runs {
      are_in_order(run)
        and every span in run { done > 0 and span.period.until <= periods[done - 1].until }
    }

    invariant every id: Id {
      credited(times, id) >= 0
        and credited(times, id) + micros_waiting(runs.entry_list(), timeline, id)
          == total_micros(timeline, id, periods[..done], top)
          <= if done == 0 { 0 } else { micros_before(periods[done - 1].until) }
    }

    spans = cutoff_spans(timeline, period, top)
    size = spans.max_by(span => span.size)?.size else continue
    edit run = runs.get_or_insert(size.bit_width(), [])
    if not is_worth_joining(timeline, run, spans, size) {
      add_up(edit times, timeline, run)
      run.clear()
    }

    run.append(spans)
  }

  for _, run in runs {
    invariant every id: Id {
      credited(times, id) >= 0
        and credited(times, id) + micros_waiting(_rest.entry_list(), timeline, id)
          == total_micros(timeline, id, periods, top)
    }

    add_up(edit times, timeline, run)
  }

  times.retain((_, time) => time > 0s)
  times.map((id, time) => (id, time)).sorted_by(((id, time)) => (-time, id))
}

// A period in which the top didn't change, the last entry that was in it, and how many there were.
data Span<S: Owned + Copy + Ordered> { period: Period, cutoff: Entry<S>, size: Size }

// A top of this size takes about as long to visit as the moves do to count.
const small_top = 32

// At worst, crediting a move takes about as long as visiting this many entries of the top.
const entries_per_move = 4

// Whether following the moves from a run to the end of a period's spans is quicker than visiting
// that period's top, of `size` entries. Those inside the period count too, since the run's lower
// cutoffs may make them slower to credit.
fn is_worth_joining<S: Owned + Copy + Ordered>(
  timeline: Timeline<S>,
  run: [Span<S>],
  spans: [Span<S>],
  size: Size,
) -> Bool {
  proved require are_in_order(run + spans)

  if size <= small_top { return false }

  earlier = run.last()?.period.from else return false
  later = spans.last()?.period.from else return false
  timeline.moves_between(earlier, later).size <= size / entries_per_move
}

// Splits a period into spans, and leaves out those when the top was empty.
fn cutoff_spans<S: Owned + Copy + Ordered>(
  timeline: Timeline<S>,
  period: Period,
  top: Rank,
) -> List<Span<S>> {
  claim are_in_order(result) and every span in result {
    period.from <= span.period.from and span.period.until <= period.until
  }

  claim every id: Id {
    micros_admitted(result, timeline, id)
      == timeline.micros_in_top(id, period.from, period.until, top)
  }

  var spans = List<Span<S>>(), rest = period
  while not rest.is_empty() {
    decreases rest.length().micros()
    invariant period.from <= rest.from and rest.until == period.until
    invariant are_in_order(spans) and every span in spans {
      period.from <= span.period.from and span.period.until <= rest.from
    }

    invariant every id: Id {
      micros_admitted(spans, timeline, id)
        == timeline.micros_in_top(id, period.from, rest.from, top)
    }

    (steady, standings, edge) = timeline.steady_top(rest, top)
    prove every id: Id {
      timeline.micros_in_top(id, period.from, steady.until, top)
        == timeline.micros_in_top(id, period.from, rest.from, top)
          + if timeline.is_in_top(id, rest.from, top) { steady.length().micros() } else { 0 }
    } by {
      steady_time_adds_up(timeline, id, period.from, rest.from, steady.until, top)
    }

    proof equal_entries_rank_alike(standings)
    if edge > 0 {
      span = Span { period: steady, cutoff: standings.entries.item_at(edge - 1), size: edge }
      prove every id: Id {
        span.admits(timeline, id) == timeline.is_in_top(id, rest.from, top)
      }

      spans.push(span)
    }

    rest.from = steady.until
  }

  spans
}

// Credits each key with the spans in which it was no lower than the cutoff.
//
// A tie can take any number of keys in and out of the top at each batch, so this doesn't follow
// their stays. It reads a meter when an entry is added and again when it's removed, and credits its
// key with the difference.
fn add_up<S: Owned + Copy + Ordered>(
  edit times: Map<Id, Duration>,
  timeline: Timeline<S>,
  spans: [Span<S>],
) {
  proved require are_in_order(spans)
  proved require every id: Id {
    0 <= credited(times, id) <= longest_micros - micros_admitted(spans, timeline, id)
  }

  claim every id: Id {
    credited(times, id) == credited(old times, id) + micros_admitted(spans, timeline, id)
  }

  start = spans.first()?.period.from else return
  var meter = Meter.new(timeline.standings_at(start).order, spans.map(span => span.cutoff))
  var now = start
  for done, span in spans {
    invariant meter.order == timeline.order()
      and every later in spans { meter.cutoffs.has(later.cutoff) }
    invariant every i in done..spans.size {
      now <= spans[i].period.from
        and meter.elapsed_micros() <= (spans[i].period.from - start).micros()
    }

    // A key's time so far is what it has been credited with, and the reading of its present entry.
    invariant every id: Id {
      credited(times, id) + meter.micros(timeline.entry_if_any(id, now))
        == credited(old times, id) + micros_admitted(spans[..done], timeline, id)
        <= credited(old times, id) + meter.elapsed_micros()
    }

    credit_moves(edit times, meter, timeline, now, span.period.from)
    meter.run(span.cutoff, span.period.length())
    now = span.period.from
  }

  credit_remaining(edit times, meter, timeline, now)
}

// Credits the entries that were removed between two moments, and debits those that were added.
fn credit_moves<S: Owned + Copy + Ordered>(
  edit times: Map<Id, Duration>,
  meter: Meter<S>,
  timeline: Timeline<S>,
  earlier: Moment,
  later: Moment,
) {
  proved require earlier <= later
  proved require every id: Id {
    0 <= credited(times, id) + meter.micros(timeline.entry_if_any(id, earlier)) <= longest_micros
  }

  claim every id: Id {
    credited(times, id) + meter.micros(timeline.entry_if_any(id, later))
      == credited(old times, id) + meter.micros(timeline.entry_if_any(id, earlier))
  }

  moves = timeline.moves_between(earlier, later)
  for done, move in moves {
    invariant every id: Id {
      before = timeline.entry_if_any(id, earlier)
      credited(times, id) + meter.micros(replayed(moves[..done], id, before))
        == credited(old times, id) + meter.micros(before)
    }

    if move.removed is some(entry) { credit(edit times, entry.id, meter.reading(entry)) }
    if move.added is some(entry) { credit(edit times, entry.id, -meter.reading(entry)) }
  }
}

// Credits the entries that are present at a moment. Those below the lowest cutoff have no time.
fn credit_remaining<S: Owned + Copy + Ordered>(
  edit times: Map<Id, Duration>,
  meter: Meter<S>,
  timeline: Timeline<S>,
  now: Moment,
) {
  proved require meter.order == timeline.order()
  proved require every id: Id {
    credited(times, id) + meter.micros(timeline.entry_if_any(id, now)) <= longest_micros
  }

  claim every id: Id {
    credited(times, id) == credited(old times, id) + meter.micros(timeline.entry_if_any(id, now))
  }

  lowest_cutoff = meter.cutoffs.first() else return
  standings = timeline.standings_at(now)
  entries = standings.entries.slice(0, standings.count_through(lowest_cutoff))
  for done, entry in entries {
    invariant every id: Id {
      credited(times, id)
        == credited(old times, id)
          + if timeline.entry_if_any(id, now) is some(present) and entries[..done].has(present) {
            meter.micros(present)
          } else {
            0
          }
    }

    credit(edit times, entry.id, meter.reading(entry))
  }
}

fn credit(edit times: Map<Id, Duration>, id: Id, time: Duration) {
  if time != 0s { times.get_or_insert(id, 0s) += time }
}

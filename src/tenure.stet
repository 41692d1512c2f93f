// Works out who was in the top during a period, and for how long.

import ./meter { Meter }
import ./period { Period, are_apart, covers }
import ./rules { Rank }
import ./standings { Entry, Id, Positions, Standings, same_rows_have_same_top }
import ./timeline { Timeline }

// Returns a key's unbroken stays in the top, oldest first.
pub fn stays<S: Owned + Copy + Ordered>(
  timeline: Timeline<S>,
  id: Id,
  period: Period,
  top: Rank,
) -> List<Period> {
  proved require id < timeline.careers.size
  claim are_stays(result, timeline, id, period.from, period.until, top)

  var found = List<Period>(), rest = period
  while not rest.is_empty() {
    decreases rest.length().micros()
    invariant period.from <= rest.from and rest.until == period.until
    invariant are_stays(found, timeline, id, period.from, rest.from, top)

    (span, standings, _) = steady_top(timeline, rest, top)
    if timeline.entry_at(id, span.from) is some(entry) and standings.rank_of(entry) <= top {
      add_stay(edit found, span)
    }

    rest.from = span.until
  }

  found
}

// Whether these periods cover just the moments between two others when a key was in the top.
spec fn are_stays<S: Owned + Copy + Ordered>(
  found: [Period],
  timeline: Timeline<S>,
  id: Id,
  from: Moment,
  until: Moment,
  top: Rank,
) -> Bool {
  are_apart(found) and (every stay in found { stay.until <= until }) and every time: Moment {
    covers(found, time) == (from <= time < until and timeline.is_in_top(id, time, top))
  }
}

// Adds a stay, or lengthens the last one if this only continues it.
fn add_stay(edit found: List<Period>, next: Period) {
  proved require are_apart(found) and not next.is_empty()
  proved require every stay in found { stay.until <= next.from }
  claim are_apart(found) and every stay in found { stay.until <= next.until }
  claim every time: Moment {
    covers(found, time) == (covers(old found, time) or next.has(time))
  }

  if edit found.last() is some(last) and last.until == next.from {
    last.until = next.until
  } else {
    found.push(next)
  }
}

// Returns the total time in the top of each key that was ever there, longest first.
//
// A tie can take any number of keys in and out of the top at each batch, so this doesn't follow
// their stays. It reads a meter when an entry is added and again when it's removed, and credits its
// key with the difference.
pub fn totals<S: Owned + Copy + Ordered>(
  timeline: Timeline<S>,
  period: Period,
  top: Rank,
) -> List<(Id, Duration)> {
  var spans = List<(Period, Entry<S>)>(), rest = period
  while not rest.is_empty() {
    (span, standings, edge) = steady_top(timeline, rest, top)
    if edge > 0 { spans.push((span, standings.entries.item_at(edge - 1))) }
    rest.from = span.until
  }

  var meter =
    Meter.new(timeline.standings_at(period.from).order, spans.map(((_, cutoff)) => cutoff))
  lowest_cutoff = meter.cutoffs.first() else return []

  var times = Map<Id, Duration>(), now = period.from
  for (span, cutoff) in spans {
    // A move partway through the span before was outside the top, so none of that span's time is in
    // its readings.
    for move in timeline.moves_between(now, span.from) {
      if move.removed is some(entry) { credit(edit times, entry.id, meter.reading(entry)) }
      if move.added is some(entry) { credit(edit times, entry.id, -meter.reading(entry)) }
    }

    meter.run(cutoff, span.length())
    now = span.from
  }

  last = timeline.standings_at(now)
  for entry in last.entries.slice(0, last.count_through(lowest_cutoff)) {
    credit(edit times, entry.id, meter.reading(entry))
  }

  times.retain((_, time) => time > 0s)
  times.map((id, time) => (id, time)).sorted_by(((id, time)) => (-time, id))
}

fn credit(edit times: Map<Id, Duration>, id: Id, time: Duration) {
  if time != 0s { times.get_or_insert(id, 0s) += time }
}

// Returns the start of a period, up to the first move that may have changed who is in the top. With
// it come the standings at its start, and the number of entries in the top.
fn steady_top<S: Owned + Copy + Ordered>(
  timeline: Timeline<S>,
  period: Period,
  top: Rank,
) -> (Period, read Standings<S>, Size) {
  claim result.0.from == period.from and result.0.until <= period.until
  claim result.0.is_empty() == period.is_empty()
  claim every time: Moment {
    every id: Id {
      if result.0.has(time) {
        timeline.is_in_top(id, time, top) == timeline.is_in_top(id, period.from, top)
      }
    }
  }

  claim identical(result.1, timeline.standings_at(period.from)) and result.1.is_edge(result.2, top)

  standings = timeline.standings_at(period.from)
  edge = standings.count_in_top(top)

  // The first row outside the top is watched too, since nobody can join unless it or one above
  // changes.
  span = timeline.quiet_start(period, Positions { first: 0, end: edge + 1 })
  prove every time: Moment {
    if span.has(time) { standings.has_same_top(timeline.standings_at(time), top) }
  } by {
    same_rows_have_same_top(standings, timeline.standings_at(time), edge, top)
  }

  (span, standings, edge)
}

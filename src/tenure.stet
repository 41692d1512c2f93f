// Works out who was in the top during a period, and for how long.

import ./period { Period }
import ./rules { Rank }
import ./standings { Entry, Id, Positions, Standings, precedes }
import ./timeline { Timeline }

// Returns a key's unbroken stays in the top, oldest first.
pub fn stays<S: Owned + Copy + Ordered>(
  timeline: Timeline<S>,
  id: Id,
  period: Period,
  top: Rank,
) -> List<Period> {
  var found = List<Period>()
  each_top(timeline, period, top, (span, standings, _) => {
    entry = timeline.entry_at(id, span.from) else return
    if standings.rank_of(entry) <= top { add_stay(edit found, span) }
  })

  found
}

// Adds a stay, or lengthens the last one if this only continues it.
fn add_stay(edit found: List<Period>, next: Period) {
  if edit found.last() is some(last) and last.until == next.from {
    last.until = next.until
  } else {
    found.push(next)
  }
}

// Returns the total time in the top of each key that was ever there, longest first.
//
// Ties can put any number of keys in the top, so it isn't read again for each version. It's all the
// entries up to some cutoff, and so a key enters or leaves only if it moves or the cutoff passes
// it.
pub fn totals<S: Owned + Copy + Ordered>(
  timeline: Timeline<S>,
  period: Period,
  top: Rank,
) -> List<(Id, Duration)> {
  var watches = Stopwatches {}, cutoff: Entry<S>? = none
  each_top(timeline, period, top, (span, standings, edge) => {
    now = span.from
    old_edge = cutoff.map(last => standings.count_through(last)) else 0
    cutoff = if edge > 0 { standings.entries.item_at(edge - 1) } else { none }

    for passed in standings.entries.slice(min(old_edge, edge), max(old_edge, edge)) {
      watches.set_running(passed.id, now, edge > old_edge)
    }

    for move in timeline.moves_at(now) {
      is_in_top = timeline.entry_at(move.id, now) is some(entry)
        and cutoff is some(last)
        and not precedes(standings.order, last, entry)
      watches.set_running(move.id, now, is_in_top)
    }
  })

  watches.totals_at(period.until).sorted_by(((id, time)) => (-time, id))
}

// Splits a period into spans in which the top didn't change. Visits each in order, with the
// standings at its start and the number of entries in the top.
fn each_top<S: Owned + Copy + Ordered>(
  timeline: Timeline<S>,
  period: Period,
  top: Rank,
  visit: fn(Period, Standings<S>, Size),
) {
  var rest = period
  while not rest.is_empty() {
    standings = timeline.standings_at(rest.from)
    edge = standings.count_in_top(top)

    // The first row outside the top is watched too, since nobody can join unless it or one above
    // changes.
    span = timeline.quiet_start(rest, Positions { first: 0, end: edge + 1 })
    visit(span, standings, edge)
    rest.from = span.until
  }
}

// A stopwatch for each key. `elapsed` leaves out a run that's still going.
type Stopwatches { started: Map<Id, Moment> = Map(), elapsed: Map<Id, Duration> = Map() }

fn Stopwatches.set_running(edit self, id: Id, now: Moment, is_running: Bool) {
  if is_running {
    if not @started.has(id) { @started[id] = now }
  } else if @started.swap_remove(id) is some(start) {
    @elapsed.get_or_insert(id, 0s) += now - start
  }
}

fn Stopwatches.totals_at(take self, end: Moment) -> List<(Id, Duration)> {
  for id, start in @started { @elapsed.get_or_insert(id, 0s) += end - start }
  @elapsed.map((id, time) => (id, time))
}

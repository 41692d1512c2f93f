// Follows one key through a period. Its ranks aren't stored, since one change can move every other
// key. They're read from each version in which its row may have changed.

import ./period { Period }
import ./standings { Id, Positions }
import ./timeline { Timeline }

// A period in which a key kept one rank and one score.
pub data Stint<S = Int> { period: Period, rank: Int, score: S }

pub fn stints<S: Owned + Copy + Ordered>(
  timeline: Timeline<S>,
  id: Id,
  period: Period,
) -> List<Stint<S>> {
  var found = List<Stint<S>>(), rest = period
  while not rest.is_empty() {
    entry = timeline.entry_at(id, rest.from) else {
      next_step = timeline.careers[id].next_step_after(rest.from) else break
      rest.from = min(next_step, rest.until)
      continue
    }

    standings = timeline.standings_at(rest.from)
    end = standings.count_through(entry)
    span = timeline.quiet_start(rest, Positions { first: end - 1, end })
    rank = standings.rank_of(entry)
    add_stint(edit found, Stint { period: span, rank, score: entry.score })
    rest.from = span.until
  }

  found
}

// Adds a stint, or lengthens the last one if this only continues it.
fn add_stint<S: Owned + Equal>(edit found: List<Stint<S>>, take next: Stint<S>) {
  if edit found.last() is some(last)
      and last.period.until == next.period.from
      and last.rank == next.rank
      and last.score == next.score {
    last.period.until = next.period.until
  } else {
    found.push(next)
  }
}

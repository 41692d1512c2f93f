// Follows one key through a period. Its ranks aren't stored, since one change can move every other
// key. They're read from each version in turn.

import ./period { Period }
import ./standings { Id }
import ./timeline { Timeline }

// A period in which a key kept one rank and one score.
pub data Stint<S = Int> { period: Period, rank: Int, score: S }

pub fn stints<S: Owned + Copy + Ordered>(
  timeline: Timeline<S>,
  id: Id,
  period: Period,
) -> List<Stint<S>> {
  var found = List<Stint<S>>()
  timeline.versions.each_during(period, (span, standings) => {
    entry = timeline.entry_at(id, span.from) else return
    add_stint(edit found, Stint {
      period: span,
      rank: standings.rank_of(entry),
      score: entry.score,
    })
  })

  found
}

// Adds a stint, or lengthens the last one if this only continues it.
fn add_stint<S: Owned + Equal>(edit found: List<Stint<S>>, take next: Stint<S>) {
  if edit found.last() is some(last)
      and last.period.until == next.period.from
      and last.rank == next.rank
      and last.score == next.score {
    last.period.until = next.period.until
  } else {
    found.push(next)
  }
}

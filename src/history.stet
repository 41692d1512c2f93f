// Follows one key through a period. Its ranks aren't stored, since one change can move every other
// key. They're read from each version in which its row may have changed.

import ./period { Period }
import ./standings { Id, Positions, equal_entries_rank_alike }
import ./timeline { Timeline }

// A period in which a key kept one rank and one score.
pub data Stint<S = Int> { period: Period, rank: Int, score: S }

pub fn stints<S: Owned + Copy + Ordered>(
  timeline: Timeline<S>,
  id: Id,
  period: Period,
) -> List<Stint<S>> {
  require id < timeline.careers.size
  claim is_history(result, timeline, id, period.from, period.until) and are_separate(result)

  var found = List<Stint<S>>(), rest = period
  while not rest.is_empty() {
    decreases rest.length().micros()
    invariant period.from <= rest.from and rest.until == period.until
    invariant is_history(found, timeline, id, period.from, rest.from) and are_separate(found)

    entry = timeline.entry_at(id, rest.from) else {
      next_step = timeline.careers[id].next_step_after(rest.from) else break
      rest.from = min(next_step, rest.until)
      continue
    }

    standings = timeline.standings_at(rest.from)
    end = standings.count_through(entry)
    span = timeline.quiet_start(rest, Positions { first: end - 1, end })
    rank = standings.rank_of(entry)
    prove standings.row_at(end - 1)?.entry == entry
    prove every time: Moment {
      if span.has(time) {
        timeline.entry_at(id, time) == entry and timeline.counted_rank(id, time) == rank
      }
    } by {
      // With floats, the search is very long without these.
      equal_entries_rank_alike(standings)
      equal_entries_rank_alike(timeline.standings_at(time))
    }

    add_stint(edit found, Stint { period: span, rank, score: entry.score })
    rest.from = span.until
  }

  found
}

// Adds a stint, or lengthens the last one if this only continues it.
fn add_stint<S: Owned + Equal>(edit found: List<Stint<S>>, take next: Stint<S>) {
  if edit found.last() is some(last)
      and last.period.until == next.period.from
      and last.rank == next.rank
      and last.score == next.score {
    last.period.until = next.period.until
  } else {
    found.push(next)
  }
}

// Whether these stints have a key's rank and score at every moment between two others, and leave
// out only those when it was absent.
spec fn is_history<S: Owned + Copy + Ordered>(
  found: [Stint<S>],
  timeline: Timeline<S>,
  id: Id,
  from: Moment,
  until: Moment,
) -> Bool {
  require id < timeline.careers.size

  (every stint in found {
    from <= stint.period.from < stint.period.until <= until and every time: Moment {
      if stint.period.has(time) {
        timeline.counted_rank(id, time) == stint.rank and timeline.score_at(id, time) == stint.score
      }
    }
  })
    and every time: Moment {
      if from <= time < until and timeline.entry_at(id, time) is not none {
        any stint in found { stint.period.has(time) }
      }
    }
}

// Whether the stints are in order, and none only continues the one before.
pub spec fn are_separate<S: Equal>(found: [Stint<S>]) -> Bool {
  every i in 1..found.size {
    (last, next) = (found[i - 1], found[i])
    last.period.until < next.period.from
      or (last.period.until == next.period.from
        and (last.rank != next.rank or last.score != next.score))
  }
}

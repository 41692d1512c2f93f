// Follows one key through a period, to find its stints or its stays in the top. Its ranks aren't
// stored, since one change can move every other key. They're read from each version in which its
// row or the top may have changed.

import ./period { Period, are_apart, covers }
import ./rules { Rank }
import ./standings { Id, Positions, equal_entries_rank_alike }
import ./timeline { Timeline }

// A period in which a key kept one rank and one score.
pub data Stint<S = Int> { period: Period, rank: Int, score: S }

pub fn stints<S: Owned + Copy + Ordered>(
  timeline: Timeline<S>,
  id: Id,
  period: Period,
) -> List<Stint<S>> {
  require id < timeline.careers.size
  claim is_history(result, timeline, id, period.from, period.until) and are_separate(result)

  var found = List<Stint<S>>(), rest = period
  while timeline.skip_absence(id, rest) is some((ahead, entry)) {
    decreases rest.length().micros()
    invariant period.from <= rest.from and rest.until == period.until
    invariant is_history(found, timeline, id, period.from, rest.from) and are_separate(found)

    standings = timeline.standings_at(ahead.from)
    end = standings.count_through(entry)
    span = timeline.quiet_start(ahead, Positions { first: end - 1, end })
    rank = standings.rank_of(entry)
    prove standings.row_at(end - 1)?.entry == entry
    prove every time: Moment {
      if span.has(time) {
        timeline.entry_at(id, time) == entry and timeline.counted_rank(id, time) == rank
      }
    } by {
      // With floats, the search is very long without these.
      equal_entries_rank_alike(standings)
      equal_entries_rank_alike(timeline.standings_at(time))
    }

    add_stint(edit found, Stint { period: span, rank, score: entry.score })
    rest.from = span.until
  }

  found
}

// Adds a stint, or lengthens the last one if this only continues it.
fn add_stint<S: Owned + Equal>(edit found: List<Stint<S>>, take next: Stint<S>) {
  if edit found.last() is some(last)
      and last.period.until == next.period.from
      and last.rank == next.rank
      and last.score == next.score {
    last.period.until = next.period.until
  } else {
    found.push(next)
  }
}

// Returns a key's unbroken stays in the top, oldest first.
pub fn stays<S: Owned + Copy + Ordered>(
  timeline: Timeline<S>,
  id: Id,
  period: Period,
  top: Rank,
) -> List<Period> {
  require id < timeline.careers.size
  claim are_stays(result, timeline, id, period.from, period.until, top)

  // A key can leave without disturbing the top, and a scan of the top would then run on through its
  // absence. So this scans a stretch at a time, and each ends soon after the key leaves.
  var found = List<Period>(), rest = period
  while not rest.is_empty() {
    decreases rest.length().micros()
    invariant period.from <= rest.from and rest.until == period.until
    invariant are_stays(found, timeline, id, period.from, rest.from, top)

    stretch = timeline.until_soon_after_leaving(id, rest)
    add_stays_in(edit found, timeline, id, stretch, top)
    rest.from = stretch.until
  }

  found
}

fn add_stays_in<S: Owned + Copy + Ordered>(
  edit found: List<Period>,
  timeline: Timeline<S>,
  id: Id,
  stretch: Period,
  top: Rank,
) {
  proved require id < timeline.careers.size
  proved require are_apart(found) and every stay in found { stay.until <= stretch.from }
  claim adds_stays(found, old found, timeline, id, stretch.from, stretch.until, top)

  var rest = stretch
  while timeline.skip_absence(id, rest) is some((ahead, entry)) {
    decreases rest.length().micros()
    invariant stretch.from <= rest.from and rest.until == stretch.until
    invariant adds_stays(found, old found, timeline, id, stretch.from, rest.from, top)

    (span, standings, _) = timeline.steady_top(ahead, top)
    if standings.rank_of(entry) <= top { add_stay(edit found, span) }
    rest.from = span.until
  }
}

// Adds a stay, or lengthens the last one if this only continues it.
fn add_stay(edit found: List<Period>, next: Period) {
  proved require are_apart(found) and not next.is_empty()
  proved require every stay in found { stay.until <= next.from }
  claim are_apart(found) and every stay in found { stay.until <= next.until }
  claim every time: Moment {
    covers(found, time) == (covers(old found, time) or next.has(time))
  }

  if edit found.last() is some(last) and last.until == next.from {
    last.until = next.until
  } else {
    found.push(next)
  }
}

// Whether these stints have a key's rank and score at every moment between two others, and leave
// out only those when it was absent.
spec fn is_history<S: Owned + Copy + Ordered>(
  found: [Stint<S>],
  timeline: Timeline<S>,
  id: Id,
  from: Moment,
  until: Moment,
) -> Bool {
  require id < timeline.careers.size

  (every stint in found {
    from <= stint.period.from < stint.period.until <= until and every time: Moment {
      if stint.period.has(time) {
        timeline.counted_rank(id, time) == stint.rank and timeline.score_at(id, time) == stint.score
      }
    }
  })
    and every time: Moment {
      if from <= time < until and timeline.entry_at(id, time) is not none {
        any stint in found { stint.period.has(time) }
      }
    }
}

// Whether the stints are in order, and none only continues the one before.
pub spec fn are_separate<S: Equal>(found: [Stint<S>]) -> Bool {
  every i in 1..found.size {
    (last, next) = (found[i - 1], found[i])
    last.period.until < next.period.from
      or (last.period.until == next.period.from
        and (last.rank != next.rank or last.score != next.score))
  }
}

// Whether these periods cover just the moments between two others when a key was in the top.
spec fn are_stays<S: Owned + Copy + Ordered>(
  found: [Period],
  timeline: Timeline<S>,
  id: Id,
  from: Moment,
  until: Moment,
  top: Rank,
) -> Bool {
  are_apart(found) and (every stay in found { stay.until <= until }) and every time: Moment {
    covers(found, time) == (from <= time < until and timeline.is_in_top(id, time, top))
  }
}

// Whether they cover those moments and the ones that some earlier stays did, and no others.
spec fn adds_stays<S: Owned + Copy + Ordered>(
  found: [Period],
  earlier: [Period],
  timeline: Timeline<S>,
  id: Id,
  from: Moment,
  until: Moment,
  top: Rank,
) -> Bool {
  are_apart(found) and (every stay in found { stay.until <= until }) and every time: Moment {
    covers(found, time)
      == (covers(earlier, time) or (from <= time < until and timeline.is_in_top(id, time, top)))
  }
}

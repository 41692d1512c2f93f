// The terms of a timeline's claims, which tie its moves and dates to its versions.

part of timeline

spec fn is_truly_dated<S: Owned + Copy + Ordered>(career: Series<Entry<S>?>) -> Bool {
  every time: Moment {
    if career.at(time) is some(entry) {
      entry.since <= time
        and career.just_before(entry.since)?.score != entry.score
        and every earlier: Moment {
          if entry.since <= earlier <= time { career.at(earlier) == entry }
        }
    }
  }
}

spec fn account_for_rows<S: Owned + Copy + Ordered>(
  moves: [Move<S>],
  versions: Series<Standings<S>>,
) -> Bool {
  every earlier: Moment {
    every later: Moment {
      every position: Int {
        if earlier <= later
            and versions.at(earlier).row_at(position) != versions.at(later).row_at(position) {
          any move in moves {
            earlier < move.time <= later and move.disturbed.has(position)
          }
        }
      }
    }
  }
}

spec fn entry_in<S: Owned + Copy + Ordered>(
  careers: [Series<Entry<S>?>],
  id: Int,
  time: Moment,
) -> Entry<S>? {
  (try careers.get(id)).at(time)
}

// Whether the moves that were made by a moment are just the first `count`.
spec fn are_first_by<S: Owned + Copy + Ordered>(
  moves: [Move<S>],
  count: Int,
  time: Moment,
) -> Bool {
  every i, move in moves { (i < count) == (move.time <= time) }
}

// A key's entry after some moves, given the one that it had before them.
pub spec fn replayed<S: Owned + Copy + Ordered>(
  moves: [Move<S>],
  id: Int,
  before: Entry<S>?,
) -> Entry<S>? {
  last = moves.last() else return before
  if last.is_about(id) { last.added } else { replayed(moves[..moves.size - 1], id, before) }
}

spec fn replay_to<S: Owned + Copy + Ordered>(
  moves: [Move<S>],
  careers: [Series<Entry<S>?>],
) -> Bool {
  every time: Moment {
    every count in 0..=moves.size {
      if are_first_by(moves, count, time) {
        every id: Id {
          replayed(moves[..count], id, none) == entry_in(careers, id, time)
        }
      }
    }
  }
}

proof fn replay_follows_move<S: Owned + Copy + Ordered>(
  moves: [Move<S>],
  move: Move<S>,
  before: [Series<Entry<S>?>],
  after: [Series<Entry<S>?>],
  moved: Id,
) {
  require replay_to(moves, before), every earlier in moves { earlier.time <= move.time }
  require every id: Id { move.is_about(id) == (id == moved) }
  require every id: Id {
    every time: Moment {
      entry_in(after, id, time)
        == if id == moved and time >= move.time { move.added } else { entry_in(before, id, time) }
    }
  }

  claim replay_to(moves + [move], after)
}

// Whether each move of a key removes the entry that it had, and involves no other key.
pub spec fn is_chain<S: Owned + Copy + Ordered>(
  moves: [Move<S>],
  id: Int,
  before: Entry<S>?,
) -> Bool {
  every i, move in moves {
    if move.is_about(id) {
      move.removed == replayed(moves[..i], id, before)
        and (move.removed?.id else id) == id
        and (move.added?.id else id) == id
    }
  }
}

spec fn Move.is_about(self, id: Int) -> Bool { @removed?.id == id or @added?.id == id }

proof fn chain_splits<S: Owned + Copy + Ordered>(
  moves: [Move<S>],
  first: Int,
  end: Int,
  id: Id,
  before: Entry<S>?,
) {
  require 0 <= first <= end <= moves.size, is_chain(moves, id, none)
  require before == replayed(moves[..first], id, none)
  claim is_chain(moves[first..end], id, before)
  claim replayed(moves[first..end], id, before) == replayed(moves[..end], id, none)

  if first < end { chain_splits(moves, first, end - 1, id, before) }
}

// A change to one career from now on keeps the order, unless it brings in a key ahead of one that
// has already arrived.
pub proof fn arrivals_stay_in_order<S: Owned + Copy + Ordered>(
  before: [Series<Entry<S>?>],
  after: [Series<Entry<S>?>],
  id: Id,
  now: Moment,
) {
  require id < before.size == after.size, are_in_order_of_arrival(before)
  require every career in before { career.is_settled_by(now) }
  require every career in after { career.initial is none and career.is_settled_by(now) }
  require every other in 0..before.size {
    every time: Moment {
      if other != id or time < now {
        (after[other].at(time) is none) == (before[other].at(time) is none)
      }
    }
  }

  require (every later in id..before.size {
    every time: Moment { now <= time or before[later].at(time) is none }
  })
    or (any time: Moment { time < now and before[id].at(time) is not none })
    or (every time: Moment { time < now or after[id].at(time) is none })
  claim are_in_order_of_arrival(after)

  prove every other in 0..before.size {
    other == id or arrival(after[other]) == arrival(before[other])
  }
}

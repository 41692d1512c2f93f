// Why a timeline's claims still hold when it's cut off at a moment.
//
// The first two terms are opaque, and share a claim. With more of a timeline's facts in view, an
// importer's `never panics` isn't proved for tuple scores (slow/importer_claims.sh).

part of timeline

// Whether each move is of a key whose career has begun, and each step of a career has a move.
spec fn account_for_steps<S: Owned + Copy + Ordered>(
  moves: [Move<S>],
  careers: [Series<Entry<S>?>],
) -> Bool {
  opaque

  (every move in moves {
    move.id() is some(id)
      and id < careers.size
      and careers[id].steps.first() is some(first)
      and first.since <= move.time
  })
    and every id, career in careers {
      every step in career.steps {
        any move in moves { move.id() == id and move.time == step.since }
      }
    }
}

// Whether the batches are in order, and the standings start empty and change only at a batch.
spec fn come_from_batches<S: Owned + Copy + Ordered>(
  moves: [Move<S>],
  versions: Series<Standings<S>>,
  batch_times: [Moment],
) -> Bool {
  opaque

  versions.initial.entries.items().is_empty()
    and (every j in 0..batch_times.size {
      every i in 0..j { batch_times[i] < batch_times[j] }
    })
    and (every move in moves { batch_times.has(move.time) })
    and every step in versions.steps { batch_times.has(step.since) }
}

spec fn are_cut_from<S: Owned + Copy + Ordered>(
  careers: [Series<Entry<S>?>],
  whole: [Series<Entry<S>?>],
  from: Moment,
) -> Bool {
  careers.size == whole.size and every id, career in careers { career.is_cut_from(whole[id], from) }
}

// Whether the moves that were made before a moment are just the first `count`.
spec fn are_first_before<S: Owned + Copy + Ordered>(
  moves: [Move<S>],
  count: Size,
  time: Moment,
) -> Bool {
  count <= moves.size and every i, move in moves { (i < count) == (move.time < time) }
}

proof fn steps_follow_move<S: Owned + Copy + Ordered>(
  moves: [Move<S>],
  move: Move<S>,
  before: [Series<Entry<S>?>],
  after: [Series<Entry<S>?>],
  moved: Id,
) {
  require account_for_steps(moves, before), move.id() == moved, moved < before.size == after.size
  require before[moved].is_settled_by(move.time),
    after[moved].adds_step_to(before[moved], move.time)
  require every id, career in after { id == moved or identical(career, before[id]) }
  claim account_for_steps(moves + [move], after)
}

proof fn cut_keeps_steps<S: Owned + Copy + Ordered>(
  moves: [Move<S>],
  kept: Size,
  before: [Series<Entry<S>?>],
  after: [Series<Entry<S>?>],
  from: Moment,
) {
  require are_first_before(moves, kept, from), are_cut_from(after, before, from)
  require account_for_steps(moves, before)
  claim account_for_steps(moves[..kept], after)
}

proof fn cut_keeps_replay<S: Owned + Copy + Ordered>(
  moves: [Move<S>],
  kept: Size,
  before: [Series<Entry<S>?>],
  after: [Series<Entry<S>?>],
  from: Moment,
) {
  require are_first_before(moves, kept, from), are_cut_from(after, before, from)
  require replay_to(moves, before), every career in before { career.initial is none }
  claim replay_to(moves[..kept], after)

  prove if from - 1us < from { are_first_by(moves, kept, from - 1us) } else { kept == 0 }
}

proof fn cut_keeps_rows<S: Owned + Copy + Ordered>(
  moves: [Move<S>],
  kept: Size,
  before: Series<Standings<S>>,
  after: Series<Standings<S>>,
  from: Moment,
) {
  require are_first_before(moves, kept, from), after.is_cut_from(before, from)
  require account_for_rows(moves, before)
  claim account_for_rows(moves[..kept], after)
}

proof fn cut_keeps_entries<S: Owned + Copy + Ordered>(
  whole: Timeline<S>,
  versions: Series<Standings<S>>,
  careers: [Series<Entry<S>?>],
  from: Moment,
) {
  require versions.is_cut_from(whole.versions, from), are_cut_from(careers, whole.careers, from)
  claim every time: Moment {
    every entry: Entry<S> {
      versions.at(time).entries.items().has(entry)
        == (entry.id < careers.size and careers[entry.id].at(time) == entry)
    }
  }
}

pub proof fn cut_keeps_arrivals<S: Owned + Copy + Ordered>(
  before: [Series<Entry<S>?>],
  after: [Series<Entry<S>?>],
  from: Moment,
) {
  require after.size <= before.size, are_in_order_of_arrival(before)
  require every id, career in after { career.is_cut_from(before[id], from) }
  claim are_in_order_of_arrival(after)

  // If a key still arrives at all, it does so when it did before.
  prove every id, career in after {
    if arrival(career) is some(first) { first < from and arrival(before[id]) == first }
  }
}

// Why applying just the changes that decide something has the effect of applying them all, and why
// recording a moment again changes no answer.

part of rankings

// Whether no id from this one on had a score before now.
spec fn Ranking.are_new_from(self, first: Int, now: Moment) -> Bool {
  every id, career in @timeline.careers {
    every time: Moment { id < first or now <= time or career.at(time) is none }
  }
}

// Whether this change gives a newcomer a score.
spec fn Ranking.is_debut(self, change: Change<K, S>, now: Moment) -> Bool {
  change is :set(key, _) and @is_newcomer(key, now)
}

spec fn Ranking.are_turns(self, turns: Map<K, Turn>, changes: [Change<K, S>], now: Moment) -> Bool {
  every key: K {
    before = @score_at(key, now)
    if turns.get(key) is some(turn) {
      turn_of(changes, key, before) == turn.index
        and turn.id == @ids.get(key)
        and changes[turn.index].score() == score_after(changes, key, before)
    } else {
      turn_of(changes, key, before) is none and score_after(changes, key, before) == before
    }
  }
}

// Whether these indexes are turns, in order, and leave out none that makes a difference.
spec fn Ranking.are_deciding(self, indexes: [Size], changes: [Change<K, S>], now: Moment) -> Bool {
  (every j, index in indexes {
    index < changes.size
      and turn_of(changes, changes[index].key(), @score_at(changes[index].key(), now)) == index
      and every i in 0..j { indexes[i] < index }
  })
    and every key: K {
      before = @score_at(key, now)
      turn = turn_of(changes, key, before)
      if turn is some(found) and any index in indexes { index == found } {
        changes[found].score() == score_after(changes, key, before)
      } else {
        score_after(changes, key, before) == before and (turn is none or not @is_newcomer(key, now))
      }
    }
}

// Whether the changes at these indexes have been applied to an earlier ranking, and no others.
spec fn Ranking.has_scores_of(
  self,
  indexes: [Size],
  changes: [Change<K, S>],
  earlier: Ranking<K, S>,
  now: Moment,
) -> Bool {
  (every index in indexes {
    index < changes.size and every time: Moment {
      time < now or @score_at(changes[index].key(), time) == changes[index].score()
    }
  })
    and every key: K {
      every time: Moment {
        @score_at(key, time) == earlier.score_at(key, time)
          or (now <= time and any index in indexes { changes[index].key() == key })
      }
    }
}

// Whether the newcomers that got scores at these indexes have rising ids, from `first` until `end`,
// and the other keys have kept theirs.
spec fn Ranking.has_ids_of(
  self,
  indexes: [Size],
  changes: [Change<K, S>],
  earlier: Ranking<K, S>,
  now: Moment,
  first: Int,
  end: Int,
) -> Bool {
  opaque

  (every index in indexes {
    index < changes.size
      and if earlier.is_debut(changes[index], now) {
        @ids.get(changes[index].key()) is some(id) and first <= id < end
      }
  })
    and (every j, index in indexes {
      every i in 0..j {
        if earlier.is_debut(changes[indexes[i]], now) and earlier.is_debut(changes[index], now) {
          @scored_before(changes[indexes[i]].key(), changes[index].key())
        }
      }
    })
    and every key: K {
      @ids.get(key) == earlier.ids.get(key) or any index in indexes {
        changes[index].key() == key and earlier.is_debut(changes[index], now)
      }
    }
}

// Whether a change gave a newcomer an id from `first` until `end`, and left the others alone.
spec fn Ranking.has_ids_after(
  self,
  change: Change<K, S>,
  earlier: Ranking<K, S>,
  now: Moment,
  first: Int,
  end: Int,
) -> Bool {
  first <= end and every key: K {
    if key == change.key() and earlier.is_debut(change, now) {
      @ids.get(key) is some(id) and first <= id < end
    } else {
      @ids.get(key) == earlier.ids.get(key)
    }
  }
}

proof fn turns_are_deciding<K: Key + Owned + Copy, S: Owned + Copy + Ordered>(
  ranking: Ranking<K, S>,
  turns: Map<K, Turn>,
  indexes: [Size],
  changes: [Change<K, S>],
  now: Moment,
) {
  require ranking.are_turns(turns, changes, now)
  require every j, index in indexes {
    index < changes.size
      and turns.get(changes[index].key())?.index == index
      and every i in 0..j { indexes[i] < index }
  }

  require every key: K {
    if turns.get(key) is some(turn) {
      indexes.has(turn.index) or ranking.only_restores(turn, changes, now)
    }
  }

  claim ranking.are_deciding(indexes, changes, now)
}

proof fn ids_follow_change<K: Key + Owned + Copy, S: Owned + Copy + Ordered>(
  start: Ranking<K, S>,
  before: Ranking<K, S>,
  after: Ranking<K, S>,
  changes: [Change<K, S>],
  indexes: [Size],
  done: Size,
  now: Moment,
  first: Int,
  middle: Int,
  end: Int,
) {
  require done < indexes.size, first <= middle, start.are_deciding(indexes, changes, now)
  require before.has_scores_of(indexes[..done], changes, start, now)
  require before.has_ids_of(indexes[..done], changes, start, now, first, middle)
  require after.has_ids_after(changes[indexes[done]], before, now, middle, end)
  claim after.has_ids_of(indexes[..done + 1], changes, start, now, first, end)

  change = changes[indexes[done]]
  prove before.is_debut(change, now) == start.is_debut(change, now)
  prove every i in 0..done {
    key = changes[indexes[i]].key()
    key != change.key() and after.ids.get(key) == before.ids.get(key)
  }
}

proof fn deciding_gives_scores<K: Key + Owned + Copy, S: Owned + Copy + Ordered>(
  before: Ranking<K, S>,
  after: Ranking<K, S>,
  changes: [Change<K, S>],
  indexes: [Size],
  now: Moment,
) {
  require timeline.is_open(before.latest(), now), before.are_deciding(indexes, changes, now)
  require after.has_scores_of(indexes, changes, before, now)
  claim after.has_scores_after(changes, before, now)

  prove every key: K {
    every time: Moment {
      time < now or identical(before.score_at(key, time), before.score_at(key, now))
    }
  }
}

proof fn deciding_gives_seniority<K: Key + Owned + Copy, S: Owned + Copy + Ordered>(
  before: Ranking<K, S>,
  after: Ranking<K, S>,
  changes: [Change<K, S>],
  indexes: [Size],
  now: Moment,
  first: Int,
  end: Int,
) {
  require before.are_deciding(indexes, changes, now)
  require after.has_scores_of(indexes, changes, before, now)
  require after.has_ids_of(indexes, changes, before, now, first, end)
  require before.are_new_from(first, now),
    every id, key in before.keys {
      id < first or turn_of(changes, key, before.score_at(key, now)) is not none
    }

  claim after.has_seniority_after(changes, before, now)

  prove every key: K {
    if after.has_scored(key) {
      seniority = before.seniority_after(changes, now, key)
      after.ids.get(key) is some(id)
        and if seniority < before.keys.size {
          id == seniority and id < first
        } else {
          first <= id and any index in indexes {
            before.keys.size + index == seniority
              and changes[index].key() == key
              and before.is_debut(changes[index], now)
          }
        }
    }
  }

  // An importer needs this step if its scores are tuples with a float.
  prove every a: K {
    every b: K {
      (ours, theirs) =
        (before.seniority_after(changes, now, a), before.seniority_after(changes, now, b))
      if after.has_scored(a) and after.has_scored(b) {
        after.scored_before(a, b) == (ours < theirs)
      }
    }
  } by {
    (ours, theirs) =
      (before.seniority_after(changes, now, a), before.seniority_after(changes, now, b))
    (turn, other) = (ours - before.keys.size, theirs - before.keys.size)
    debuts_go_by_turn(before, after, changes, indexes, now, first, end, turn, other)
    debuts_go_by_turn(before, after, changes, indexes, now, first, end, other, turn)
  }
}

proof fn debuts_go_by_turn<K: Key + Owned + Copy, S: Owned + Copy + Ordered>(
  before: Ranking<K, S>,
  after: Ranking<K, S>,
  changes: [Change<K, S>],
  indexes: [Size],
  now: Moment,
  first: Int,
  end: Int,
  turn: Int,
  later: Int,
) {
  require before.are_deciding(indexes, changes, now)
  require after.has_ids_of(indexes, changes, before, now, first, end)
  claim if turn < later
      and (any index in indexes { index == turn and before.is_debut(changes[index], now) })
      and (any index in indexes { index == later and before.is_debut(changes[index], now) }) {
    after.scored_before(changes[turn].key(), changes[later].key())
  }
}

// Whether two rankings have the same batches, rules and scores, and their keys the same seniority.
spec fn Ranking.is_renumbering_of(self, other: Ranking<K, S>) -> Bool {
  @latest() == other.latest()
    and (every time: Moment {
      @has_batch_at(time) == other.has_batch_at(time) and @has_rules_of(other, time)
    })
    and @has_scores_in(other)
    and @has_seniority_in(other)
}

spec fn Ranking.has_scores_in(self, other: Ranking<K, S>) -> Bool {
  every key: K {
    every time: Moment { @score_at(key, time) == other.score_at(key, time) }
  }
}

spec fn Ranking.has_seniority_in(self, other: Ranking<K, S>) -> Bool {
  every a: K {
    every b: K {
      if @has_scored(a) and @has_scored(b) { @scored_before(a, b) == other.scored_before(a, b) }
    }
  }
}

// Whether these name just the keys whose scores changed at a moment, once each, and the newcomers
// in their order.
spec fn Ranking.are_real_changes(self, changes: [Change<K, S>], now: Moment) -> Bool {
  (every change in changes {
    change.score() == @score_at(change.key(), now)
      and change.score() != @score_left(now, change.key(), now)
  })
    and (every key: K {
      @score_at(key, now) == @score_left(now, key, now)
        or any change in changes { change.key() == key }
    })
    and every j, change in changes {
      every i in 0..j {
        earlier = changes[i].key()
        earlier != change.key()
          and if @is_newcomer(earlier, now) and @is_newcomer(change.key(), now) {
            @scored_before(earlier, change.key())
          }
      }
    }
}

proof fn changed_ids_give_real_changes<K: Key + Owned + Copy, S: Owned + Copy + Ordered>(
  ranking: Ranking<K, S>,
  ids: [Id],
  changes: [Change<K, S>],
  now: Moment,
) {
  spec past = ranking.timeline

  require every id: Id {
    ids.has(id) == (id < ranking.keys.size and past.has_changed_at(id, now))
  }

  require every j, id in ids {
    every i in 0..j {
      ids[i] != id
        and (ids[i] < id
          or past.has_arrived_before(ids[i], now)
          or past.has_arrived_before(id, now))
    }
  }

  require changes.size == ids.size,
    every i, id in ids {
      changes[i].key() == ranking.keys[id] and changes[i].score() == past.score_at(id, now)
    }

  claim ranking.are_real_changes(changes, now)

  prove every i, id in ids { ranking.ids.get(changes[i].key()) == id }
  prove every i, id in ids {
    ranking.is_newcomer(changes[i].key(), now) == not past.has_arrived_before(id, now)
  }
}

proof fn real_changes_give_scores<K: Key + Owned + Copy, S: Owned + Copy + Ordered>(
  whole: Ranking<K, S>,
  cut: Ranking<K, S>,
  again: Ranking<K, S>,
  changes: [Change<K, S>],
  now: Moment,
) {
  require whole.latest() == now, whole.are_real_changes(changes, now)
  require cut.is_cut_from(whole, now), again.has_scores_after(changes, cut, now)
  claim again.has_scores_in(whole)

  prove every key: K {
    every time: Moment { again.score_at(key, time) == whole.score_at(key, time) }
  } by {
    last_change_counts(changes, key, cut.score_at(key, time))
  }
}

proof fn real_changes_give_seniority<K: Key + Owned + Copy, S: Owned + Copy + Ordered>(
  whole: Ranking<K, S>,
  cut: Ranking<K, S>,
  again: Ranking<K, S>,
  changes: [Change<K, S>],
  now: Moment,
) {
  require whole.latest() == now, whole.are_real_changes(changes, now)
  require cut.is_cut_from(whole, now), whole.continues(cut, now)
  require again.has_scores_in(whole), again.has_seniority_after(changes, cut, now)
  claim again.has_seniority_in(whole)

  prove every key: K {
    if whole.has_scored(key) {
      seniority = cut.seniority_after(changes, now, key)
      if whole.is_newcomer(key, now) {
        changes.get(seniority - cut.keys.size) is some(change) and change.key() == key
      } else {
        whole.ids.get(key) == seniority and seniority < cut.keys.size
      }
    }
  } by {
    no_turn_means_no_change(changes, key, cut.score_at(key, now))
    prove cut.is_newcomer(key, now) == whole.is_newcomer(key, now)
    if whole.has_scored(key) and whole.is_newcomer(key, now) {
      prove whole.score_at(key, now) is not none and cut.score_at(key, now) is none
      prove turn_of(changes, key, cut.score_at(key, now)) is not none
    }
  }

  prove every a: K {
    every b: K {
      if not whole.is_newcomer(a, now) and whole.is_newcomer(b, now) and whole.has_scored(b) {
        whole.scored_before(a, b)
      }
    }
  } by {
    newcomer_comes_later(whole, a, b, now)
  }
}

proof fn newcomer_comes_later<K: Key + Owned + Copy, S: Owned + Copy + Ordered>(
  ranking: Ranking<K, S>,
  veteran: K,
  newcomer: K,
  now: Moment,
) {
  require not ranking.is_newcomer(veteran, now)
  require ranking.is_newcomer(newcomer, now), ranking.has_scored(newcomer)
  claim ranking.scored_before(veteran, newcomer)

  if ranking.ids.get(veteran) is some(first) and ranking.ids.get(newcomer) is some(second) {
    prove arrival(ranking.timeline.careers[second]) is some(time) and now <= time
  }
}

proof fn no_turn_means_no_change<K: Key + Owned + Copy, S: Owned + Copy + Ordered>(
  changes: [Change<K, S>],
  key: K,
  before: S?,
) {
  require before == before
  claim if turn_of(changes, key, before) is none {
    score_after(changes, key, before) == before
      and every change in changes { change.key() != key or change.score() == before }
  }

  if not changes.is_empty() {
    no_turn_means_no_change(changes[..changes.size - 1], key, before)
  }
}

// Equal scores needn't be identical, since a float's two zeros are equal.
proof fn equal_scores_turn_alike<K: Key + Owned + Copy, S: Owned + Copy + Ordered>(
  changes: [Change<K, S>],
  key: K,
  a: S?,
  b: S?,
) {
  require a == b, every change in changes { not has_nan(change) }
  claim turn_of(changes, key, a) == turn_of(changes, key, b)
  claim score_after(changes, key, a) == score_after(changes, key, b)

  if not changes.is_empty() {
    equal_scores_turn_alike(changes[..changes.size - 1], key, a, b)
  }
}

// A batch has the same outcome whether or not the ids were renumbered before it.
proof fn renumbering_keeps_outcome<K: Key + Owned + Copy, S: Owned + Copy + Ordered>(
  original: Ranking<K, S>,
  before: Ranking<K, S>,
  after: Ranking<K, S>,
  changes: [Change<K, S>],
  now: Moment,
) {
  require before.has_scores_in(original), before.has_seniority_in(original)
  require every change in changes { not has_nan(change) }
  require after.has_scores_after(changes, before, now)
  require after.has_seniority_after(changes, before, now)
  claim after.has_scores_after(changes, original, now)
  claim after.has_seniority_after(changes, original, now)

  prove every key: K {
    every time: Moment {
      (ours, theirs) = (before.score_at(key, time), original.score_at(key, time))
      turn_of(changes, key, ours) == turn_of(changes, key, theirs)
        and score_after(changes, key, ours) == score_after(changes, key, theirs)
    }
  } by {
    equal_scores_turn_alike(changes, key, before.score_at(key, time), original.score_at(key, time))
  }

  prove every key: K {
    if after.has_scored(key) {
      (ours, theirs) =
        (before.seniority_after(changes, now, key), original.seniority_after(changes, now, key))
      if ours < before.keys.size {
        before.has_scored(key) and before.ids.get(key) == ours and original.ids.get(key) == theirs
      } else {
        ours - before.keys.size == theirs - original.keys.size
      }
    }
  } by {
    no_turn_means_no_change(changes, key, before.score_at(key, now))
  }
}

// Whether two rankings have the same rules, scores and seniority up to a moment.
spec fn Ranking.shares_past(self, other: Ranking<K, S>, time: Moment) -> Bool {
  @has_rules_of(other, time)
    and (every key: K {
      every earlier: Moment {
        time < earlier or @score_at(key, earlier) == other.score_at(key, earlier)
      }
    })
    and every a: K {
      every b: K {
        if @score_at(a, time) is not none and @score_at(b, time) is not none {
          @scored_before(a, b) == other.scored_before(a, b)
        }
      }
    }
}

proof fn same_past_lists_alike<K: Key + Owned + Copy, S: Owned + Copy + Ordered>(
  ours: Ranking<K, S>,
  theirs: Ranking<K, S>,
  time: Moment,
) {
  require ours.shares_past(theirs, time)
  claim ours.lists_alike(theirs, time)

  (a, b) = (ours.timeline.standings_at(time), theirs.timeline.standings_at(time))
  positions_match(ours, theirs, time, max(a.entries.items().size, b.entries.items().size))
  prove a.entries.items().size == b.entries.items().size by {
    prove ours.key_at(time, b.entries.items().size) is none
    prove theirs.key_at(time, a.entries.items().size) is none
  }

  prove every i, entry in a.entries.items() { entry.score == b.entries.items()[i].score } by {
    position_has_key(ours, i, time)
    position_has_key(theirs, i, time)
    prove ours.key_at(time, i) == theirs.key_at(time, i)
  }

  standings.same_scores_rank_alike(a, b)
  prove every key: K {
    ours.counted_rank(key, time) == theirs.counted_rank(key, time)
  } by {
    standings.equal_entries_rank_alike(a)
    standings.equal_entries_rank_alike(b)
    key_has_position(ours, key, time)
    if ours.position_of(key, time) is some(i) {
      prove ours.key_at(time, i) == key and theirs.key_at(time, i) == key
      position_has_key(ours, i, time)
      position_has_key(theirs, i, time)
    }
  }
}

spec fn Ranking.position_of(self, key: K, time: Moment) -> Int? {
  @timeline.standings_at(time).entries.items().find(try @entry_at(key, time))
}

proof fn position_has_key<K: Key + Owned + Copy, S: Owned + Copy + Ordered>(
  ranking: Ranking<K, S>,
  position: Int,
  time: Moment,
) {
  claim if ranking.timeline.standings_at(time).entries.items().get(position) is some(entry) {
    ranking.key_at(time, position) is some(key)
      and ranking.entry_at(key, time) == entry
      and ranking.score_at(key, time) == entry.score
  }
}

proof fn key_has_position<K: Key + Owned + Copy, S: Owned + Copy + Ordered>(
  ranking: Ranking<K, S>,
  key: K,
  time: Moment,
) {
  claim (ranking.position_of(key, time) is none) == (ranking.score_at(key, time) is none)
  claim every i: Int {
    (ranking.key_at(time, i) == key) == (ranking.position_of(key, time) == i)
  }
}

// If two lists had the same keys so far and then differed, each would have the other's key lower.
proof fn positions_match<K: Key + Owned + Copy, S: Owned + Copy + Ordered>(
  ours: Ranking<K, S>,
  theirs: Ranking<K, S>,
  time: Moment,
  count: Int,
) {
  decreases count
  require ours.shares_past(theirs, time), count >= 0
  claim every i in 0..count { ours.key_at(time, i) == theirs.key_at(time, i) }

  if count > 0 {
    last = count - 1
    positions_match(ours, theirs, time, last)
    if ours.key_at(time, last) is some(a) {
      key_has_position(ours, a, time)
      key_has_position(theirs, a, time)
      prove theirs.position_of(a, time) is some(at) and at >= last
    }

    if theirs.key_at(time, last) is some(b) {
      key_has_position(ours, b, time)
      key_has_position(theirs, b, time)
      prove ours.position_of(b, time) is some(at) and at >= last
      if ours.key_at(time, last) is some(a) {
        holds_began_together(ours, theirs, a, time)
        holds_began_together(ours, theirs, b, time)
        prove a == b
      }
    }
  }
}

proof fn holds_began_together<K: Key + Owned + Copy, S: Owned + Copy + Ordered>(
  ours: Ranking<K, S>,
  theirs: Ranking<K, S>,
  key: K,
  time: Moment,
) {
  require every earlier: Moment {
    time < earlier or ours.score_at(key, earlier) == theirs.score_at(key, earlier)
  }

  claim ours.entry_at(key, time)?.since == theirs.entry_at(key, time)?.since

  if ours.entry_at(key, time) is some(a) and theirs.entry_at(key, time) is some(b) {
    moment = max(a.since, b.since) - 1us
    prove ours.score_at(key, moment) == theirs.score_at(key, moment)
  }
}

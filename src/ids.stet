// Gives keys their ids. The timeline only knows a key by its id, and a lower id wins a tie that
// nothing else settles. So ids have to follow seniority, which is the order in which keys first got
// a score that took effect. These rules keep them in that order:
//
// - A key that had a score before the latest moment keeps its id, even if it has left since.
// - Any other key is a newcomer, whose score may still be overridden. Whenever its score changes,
//   it goes after all the others. It may need a new id for that, and then its old one is abandoned.
// - Taking batches back frees the ids that only they used. Recording the past again starts with
//   that, so it frees the abandoned ones too, and gives the newcomers new ids in their order.
// - If a correction makes keys first appear together, those that had already appeared by then keep
//   their order, and the others follow in the list's.

part of rankings

fn Ranking.has_arrived_before(self, key: K, now: Moment) -> Bool {
  claim result == not @is_newcomer(key, now)

  @ids.get(key) is some(id) and @timeline.has_arrived_before(id, now)
}

// Returns an id from which all are held by newcomers that have a turn.
fn Ranking.first_reusable_id(self, turns: Map<K, Turn>, now: Moment) -> Id {
  claim result <= @keys.size and @are_new_from(result, now)
  claim every id in result..@keys.size { turns.has(@keys[id]) }

  for id, key in reverse @keys {
    if arrival(@timeline.careers[id]) != now or not turns.has(key) { return id + 1 }
  }

  0
}

// Applies one change of a batch. A newcomer goes after the others, so that a score which never
// takes effect can't win it a tie. That takes a new id, unless the one that it holds is at least
// `least_id`.
fn Ranking.apply(edit self, now: Moment, change: Change<K, S>, edit least_id: Id) {
  proved require @latest() == now and not has_nan(change)
  proved require least_id <= @keys.size and @are_new_from(least_id, now)
  claim @latest() == now and @continues(old self, now)
  claim @timeline.batch_times == old @timeline.batch_times
  claim least_id <= @keys.size and @are_new_from(least_id, now)
  claim @has_ids_after(change, old self, now, old least_id, least_id)
  claim every key: K {
    every time: Moment {
      before = (old self).score_at(key, time)
      @score_at(key, time) == if time >= now { change.outcome(key, before) } else { before }
    }
  }

  if change is :set(key, _) and not @has_arrived_before(key, now) {
    if @ids.get(key) is some(id) and id >= least_id {
      least_id = id + 1
    } else {
      @set_score(key, now, none)
      @give_new_id(key)
      least_id = @keys.size
    }
  }

  @set_score(change.key(), now, change.new_score())
}

fn Ranking.set_score(edit self, key: K, now: Moment, score: S?) {
  proved require @latest() == now and score == score
  proved require score is none
    or not @is_newcomer(key, now)
    or (@ids.get(key) is some(id) and @are_new_from(id, now))
  claim @latest() == now and @continues(old self, now) and @keys == old @keys
  claim identical(@ids, old @ids)
  claim @timeline.batch_times == old @timeline.batch_times
  claim every other: K {
    every time: Moment {
      @score_at(other, time)
        == if other == key and time >= now { score } else { (old self).score_at(other, time) }
    }
  }

  id = @ids.get(key) else return
  spec before = @timeline.careers
  @timeline.set_score(id, now, score)
  proof timeline.arrivals_stay_in_order(before, @timeline.careers, id, now)
}

fn Ranking.give_new_id(edit self, key: K) {
  proved require every time: Moment { @score_at(key, time) is none }
  claim @keys == old @keys + [key] and @ids.get(key) == @keys.size - 1
  claim every other: K { other == key or @ids.get(other) == (old @ids).get(other) }
  claim @latest() == (old self).latest() and every now: Moment { @continues(old self, now) }
  claim @timeline.batch_times == old @timeline.batch_times
  claim every other: K {
    every time: Moment { @score_at(other, time) == (old self).score_at(other, time) }
  }

  @ids[key] = @timeline.add_id()
  @keys.push(key)
}

// This changes no answer. It frees the keys that only came in batches that were taken back.
fn Ranking.drop_unused_ids(edit self) {
  claim every now: Moment { (old self).continues(self, now) }
  claim @timeline.batch_times == old @timeline.batch_times
  claim every key: K {
    every time: Moment { @score_at(key, time) == (old self).score_at(key, time) }
  }

  @timeline.drop_unused_ids()

  kept = @timeline.careers.size
  for key in @keys[kept..] { @ids.swap_remove(key) }
  @keys.truncate(kept)
}

// Returns a number that orders a key among those that first appear at a moment of the corrected
// past. `debut` is the index of the correction that first gives it a score.
fn Ranking.corrected_seniority(self, key: K, time: Moment, debut: Size) -> Int {
  if @ids.get(key) is some(id) and arrival(@timeline.careers[id]) is some(first) and first <= time {
    id
  } else {
    @keys.size + debut
  }
}

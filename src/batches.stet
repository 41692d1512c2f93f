// Records a batch, and leaves out the changes that are overridden at its moment.

part of rankings

// The index of the last change in a batch that alters a key's score, and the id that the key had.
data Turn { index: Size, id: Id? }

// Applies just the changes that decide something, in the order in which they're listed.
fn Ranking.add_batch(edit self, now: Moment, changes: [Change<K, S>]) {
  proved require timeline.is_open(@latest(), now) and not changes.any(has_nan)
  claim @latest() == now and @continues(old self, now)
  claim @has_scores_after(changes, old self, now) and @has_seniority_after(changes, old self, now)
  claim every time: Moment {
    @has_batch_at(time) == (time == now or (old self).has_batch_at(time))
  }

  turns = @turns_in(changes, now)
  indexes = @deciding(turns, changes, now)
  first_id = @first_reusable_id(turns, now)
  @timeline.advance_to(now)

  var least_id = first_id
  for done, index in indexes {
    invariant @latest() == now and @continues(old self, now)
    invariant @has_scores_of(indexes[..done], changes, old self, now)

    // The newcomers so far have rising ids below `least_id`, and only newcomers have the rest.
    invariant @has_ids_of(indexes[..done], changes, old self, now, first_id, least_id)
      and first_id <= least_id <= @keys.size
      and @are_new_from(least_id, now)

    spec before = self
    spec least_before = least_id
    @apply(now, changes[index], edit least_id)
    proof ids_follow_change(
      old self,
      before,
      self,
      changes,
      indexes,
      done,
      now,
      first_id,
      least_before,
      least_id,
    )
  }

  proof deciding_gives_scores(old self, self, changes, indexes, now)
  proof deciding_gives_seniority(old self, self, changes, indexes, now, first_id, least_id)
}

// Returns the turn of each key, unless its changes only repeat the score that it has.
fn Ranking.turns_in(self, changes: [Change<K, S>], now: Moment) -> Map<K, Turn> {
  proved require not changes.any(has_nan)
  claim @are_turns(result, changes, now)
  claim never panics

  var turns = Map<K, Turn>()
  turns.reserve(changes.size / 2)  // A batch that replaces the whole chart names each key twice.
  for index, change in changes {
    invariant @are_turns(turns, changes[..index], now)

    if edit turns.get(change.key()) is some(turn) {
      if changes[turn.index].new_score() != change.new_score() { turn.index = index }
    } else {
      id = @ids.get(change.key())
      before = if id is some(known) { @timeline.score_at(known, now) } else { none }
      if before != change.new_score() { turns[change.key()] = Turn { index, id } }
    }
  }

  turns
}

// Returns the turns' indexes in order, apart from those that only restore a key's score.
fn Ranking.deciding(self, turns: Map<K, Turn>, changes: [Change<K, S>], now: Moment) -> List<Size> {
  proved require @are_turns(turns, changes, now)
  claim @are_deciding(result, changes, now)
  claim never panics

  var indexes = List<Size>()
  for key, turn in turns {
    invariant indexes.all_distinct(index => index) and every index in indexes {
      index < changes.size
        and turns.get(changes[index].key())?.index == index
        and not _rest.has(changes[index].key())
    }

    invariant every other, done in turns {
      _rest.has(other) or indexes.has(done.index) or @only_restores(done, changes, now)
    }

    prove turn.id == @ids.get(key)
      and turn.index < changes.size
      and changes[turn.index].key() == key
    if not @only_restores(turn, changes, now) { indexes.push(turn.index) }
  }

  indexes.sort()
  proof turns_are_deciding(self, turns, indexes, changes, now)
  indexes
}

// A newcomer's turn always does more, since it decides the key's place among the others.
fn Ranking.only_restores(self, turn: Turn, changes: [Change<K, S>], now: Moment) -> Bool {
  turn.id is some(id)
    and @timeline.score_at(id, now) == changes[turn.index].new_score()
    and @timeline.has_arrived_before(id, now)
}

// Records the latest moment again, with just the changes that counted. Its order then shares all
// that it can with the one before. This changes no answer, though it may renumber the newcomers.
fn Ranking.drop_overridden(edit self) {
  claim @is_renumbering_of(old self)

  latest = @latest() else return
  changes = @real_changes(latest)
  @clear_from(latest, count: @timeline.overridden)
  spec cut = self
  @add_batch(latest, changes)

  proof real_changes_give_scores(old self, cut, self, changes, latest)
  proof real_changes_give_seniority(old self, cut, self, changes, latest)
}

// Returns a change for each key whose score changed at the latest moment.
fn Ranking.real_changes(self, latest: Moment) -> List<Change<K, S>> {
  claim @are_real_changes(result, latest)
  claim never panics

  ids = newcomers_last(
    @timeline.changed_at(latest),
    is_newcomer: id => not @timeline.has_arrived_before(id, latest),
    seniority_of: id => id,
  )

  prove every id in ids { id < @keys.size and @timeline.has_changed_at(id, latest) }
  changes = ids.map(id => change_to(@keys[id], @timeline.score_at(id, latest)))
  proof changed_ids_give_real_changes(self, ids, changes, latest)
  changes
}

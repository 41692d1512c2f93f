// Records a batch, and leaves out the changes that are overridden at its moment.

part of rankings

// The index of the last change in a batch that alters a key's score, and the id that the key had.
data Turn { index: Size, id: Id? }

// Applies just the changes that decide something, in the order in which they're listed.
fn Ranking.add_batch(edit self, now: Moment, changes: [Change<K, S>]) {
  @timeline.advance_to(now)
  turns = @turns_in(changes, now)
  var least_id = @first_reusable_id(turns, now)
  for index in @deciding(turns, changes, now) { @apply(now, changes[index], edit least_id) }
}

// Returns the turn of each key, unless its changes only repeat the score that it has.
fn Ranking.turns_in(self, changes: [Change<K, S>], now: Moment) -> Map<K, Turn> {
  var turns = Map<K, Turn>()
  turns.reserve(changes.size / 2)  // A batch that replaces the whole chart names each key twice.
  for index, change in changes {
    if edit turns.get(change.key()) is some(turn) {
      if changes[turn.index].score() != change.score() { turn.index = index }
    } else {
      id = @ids.get(change.key())
      before = if id is some(known) { @timeline.score_at(known, now) } else { none }
      if before != change.score() { turns[change.key()] = Turn { index, id } }
    }
  }

  turns
}

// Returns the turns' indexes in order, apart from those that only restore a key's score. A
// newcomer's turn always counts, since it decides the key's place among the others.
fn Ranking.deciding(self, turns: Map<K, Turn>, changes: [Change<K, S>], now: Moment) -> List<Size> {
  turns
    .filter_map((_, turn) => {
      is_restored = turn.id is some(id)
        and @timeline.score_at(id, now) == changes[turn.index].score()
        and @timeline.has_arrived_before(id, now)
      if is_restored { none } else { some(turn.index) }
    })
    .sorted()
}

// Returns an id from which all are held by newcomers that have a turn.
fn Ranking.first_reusable_id(self, turns: Map<K, Turn>, now: Moment) -> Id {
  for id, key in reverse @keys {
    if arrival(@timeline.careers[id]) != now or not turns.has(key) { return id + 1 }
  }

  0
}

// A newcomer goes after the others, so that a score which never takes effect can't win it a tie.
// That takes a new id, unless the one that it holds is at least `least_id`.
fn Ranking.apply(edit self, now: Moment, change: Change<K, S>, edit least_id: Id) {
  if change is :set(key, _) and not @has_arrived_before(key, now) {
    if @ids.get(key) is some(id) and id >= least_id {
      least_id = id + 1
    } else {
      @set_score(key, now, none)
      @give_new_id(key)
      least_id = @keys.size
    }
  }

  @set_score(change.key(), now, change.score())
}

// Records the latest moment again, with just the changes that counted. Its order then shares all
// that it can with the one before. This changes no answer, though it may renumber the newcomers.
fn Ranking.drop_overridden(edit self) {
  latest = @latest() else return
  dropped = @timeline.overridden

  // The newcomers go last, and keep their order.
  changes = @timeline.changed_at(latest)
    .sorted_by(id => if @timeline.has_arrived_before(id, latest) { -1 } else { id })
    .map(id => change_to(@keys[id], @timeline.score_at(id, latest)))

  @take_back(latest)
  @free_room_of(dropped)
  @add_batch(latest, changes)
}

fn change_to<K: Copy, S: Copy>(key: K, score: S?) -> Change<K, S> {
  if score is some(value) { :set(key, value) } else { :remove(key) }
}

fn Change.key(self) -> read K {
  match self {
    :set(key, _) | :remove(key) => key
  }
}

fn Change.score<K, S: Copy>(self) -> S? {
  if self is :set(_, score) { score } else { none }
}

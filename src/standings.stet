// The order of the keys at one moment, and their ranks. Copies share their structure.

part proofs/disturbed, proofs/standings

import ./rules { Order, Rank, Ties }
import ./sequence { Sequence }

// Stands for a key. Keys are numbered by seniority, as ids.stet explains.
pub type Id = Size

// A key's score, and the moment from which it has held that score without a break. It's never a
// NaN, which would have no place in the order.
pub data EntryData<S: Owned + Copy + Ordered> { id: Id, score: S, since: Moment }
  where score == score

// Each edit copies many nodes, so they point to an entry's data rather than containing it.
pub type Entry<S: Owned + Copy + Ordered> = Frozen<EntryData<S>>

// A range of positions in the list, counted from 0. It stops just before `end`.
pub data Positions { first: Int, end: Int }

pub spec fn Positions.has(self, position: Int) -> Bool { @first <= position < @end }

pub fn Positions.overlaps(self, other: Positions) -> Bool {
  @first < other.end and other.first < @end
}

pub type Standings<S: Owned + Copy + Ordered> {
  pub readonly order: Order,
  pub readonly ties: Ties,
  pub readonly entries: Sequence<Entry<S>>,
  // One entry for each distinct score. Only its score counts, since its key may have moved on.
  // Dense ranks need these, and under the other tie rules there are none.
  levels: Sequence<Entry<S>>,
}
  claim is_sorted(@order, @entries.items())
  claim if @ties == :dense { are_levels_of(@order, @levels.items(), @entries.items()) }

pub fn Standings.new(order: Order, ties: Ties) -> Standings<S> {
  claim result.order == order and result.ties == ties and result.entries.items().is_empty()

  Standings { order, ties, entries: Sequence.new(), levels: Sequence.new() }
}

internal fn Standings.add(edit self, entry: Entry<S>) {
  proved require not @entries.items().has(entry)
  claim @order == old @order and @ties == old @ties
  claim every other: Entry<S> {
    @entries.items().has(other) == (other == entry or (old self).entries.items().has(other))
  }

  if @ties == :dense and not has_score(@order, @entries, entry.score) {
    @levels.insert(count_better(@order, @levels, entry.score), entry)
  }

  @entries.insert(count_before(@order, @entries, entry), entry)
}

internal fn Standings.remove(edit self, entry: Entry<S>) {
  proved require @entries.items().has(entry)
  claim @order == old @order and @ties == old @ties
  claim every other: Entry<S> {
    @entries.items().has(other) == (other != entry and (old self).entries.items().has(other))
  }

  @entries.remove(count_before(@order, @entries, entry))
  if @ties == :dense and not has_score(@order, @entries, entry.score) {
    @levels.remove(count_better(@order, @levels, entry.score))
  }
}

pub spec fn Standings.has_rules(self, order: Order, ties: Ties) -> Bool {
  @order == order and @ties == ties
}

// What each tie rule means, said by counting.
pub spec fn Standings.counted_rank(self, entry: Entry<S>) -> Int {
  all = @entries.items()
  match @ties {
    :competition => 1 + all.count(other => @order.beats(other.score, entry.score))
    :modified_competition => all.count(other => not @order.beats(entry.score, other.score))
    :dense => 1 + @levels.items().count(level => @order.beats(level.score, entry.score))
    :first_to_score => 1 + all.count(other => precedes(@order, other, entry))
  }
}

pub spec data Ranked<S: Owned + Copy + Ordered> { entry: Entry<S>, rank: Int }

// The entry and the rank at a position, or none if the list doesn't reach it.
pub spec fn Standings.row_at(self, position: Int) -> Ranked<S>? {
  entry = try @entries.items().get(position)
  Ranked { entry, rank: @counted_rank(entry) }
}

// Returns the rank of one of the entries.
pub fn Standings.rank_of(self, entry: Entry<S>) -> Int {
  claim result == @counted_rank(entry)

  match @ties {
    :competition => 1 + count_better(@order, @entries, entry.score)
    :modified_competition => count_as_good(@order, @entries, entry.score)
    :dense => 1 + count_better(@order, @levels, entry.score)
    :first_to_score => 1 + count_before(@order, @entries, entry)
  }
}

// Counts the entries whose rank is `top` or better, which are the first ones. Ties can make that
// more or fewer than `top`.
pub fn Standings.count_in_top(self, top: Rank) -> Size {
  claim @is_edge(result, top)

  prove every entry in @entries.items() {
    counts_are_positions(@order, @entries.items(), entry)
  } by {
    counting_finds_positions(@order, @entries.items(), entry)
  }

  prove every entry in @entries.items() {
    if @ties == :dense { counts_are_positions(@order, @levels.items(), entry) }
  } by {
    counting_finds_positions(@order, @levels.items(), entry)
  }

  if top >= @place_count() { return @entries.size() }
  match @ties {
    :competition => count_as_good(@order, @entries, @entries.item_at(top - 1).score)
    :modified_competition => count_better(@order, @entries, @entries.item_at(top).score)
    :dense => count_better(@order, @entries, @levels.item_at(top).score)
    :first_to_score => top
  }
}

// Whether the entries whose rank is `top` or better are just those before this position.
pub spec fn Standings.is_edge(self, edge: Int, top: Int) -> Bool {
  0 <= edge <= @entries.items().size
    and every i, entry in @entries.items() { (i < edge) == (@counted_rank(entry) <= top) }
}

pub spec fn Standings.has_same_top(self, other: Standings<S>, top: Int) -> Bool {
  every entry: Entry<S> {
    (@entries.items().has(entry) and @counted_rank(entry) <= top)
      == (other.entries.items().has(entry) and other.counted_rank(entry) <= top)
  }
}

// Counts the things that take up a rank.
fn Standings.place_count(self) -> Size {
  if @ties == :dense { @levels.size() } else { @entries.size() }
}

// Returns the positions whose entry or rank may differ from the standings before one key moved.
// `from` and `to` are its old and new scores, or are both its one score if it arrived or left.
internal fn Standings.disturbed_since(self, before: Standings<S>, from: S, to: S) -> Positions {
  proved require @differs_only_between(before, from, to)
  claim every position: Int {
    result.has(position) or @row_at(position) == before.row_at(position)
  }

  (best, worst) = if @order.beats(from, to) { (from, to) } else { (to, from) }
  prove every position, entry in @entries.items() {
    if @order.beats(entry.score, best)
        or (@order.beats(worst, entry.score) and @has_same_sizes(before)) {
      @row_at(position) == before.row_at(position)
    }
  } by {
    row_outside_stays(self, before, best, worst, position, entry)
  }

  has_shifted_rest =
    @entries.size() != before.entries.size() or @place_count() != before.place_count()
  Positions {
    first: count_better(@order, @entries, best),
    end: if has_shifted_rest { Int.max_value() } else { count_as_good(@order, @entries, worst) },
  }
}

// Whether two standings have the same rules, and the same entries above and below these two scores.
pub spec fn Standings.differs_only_between(self, other: Standings<S>, from: S, to: S) -> Bool {
  @has_rules(other.order, other.ties) and every entry: Entry<S> {
    from <= entry.score <= to
      or to <= entry.score <= from
      or @entries.items().has(entry) == other.entries.items().has(entry)
  }
}

// Counts the entries that are listed no later than this one, which needn't be present itself.
pub fn Standings.count_through(self, entry: Entry<S>) -> Size {
  claim result <= @entries.items().size
  claim every i, other in @entries.items() { (i < result) == not precedes(@order, entry, other) }

  @entries.count_leading(other => not precedes(@order, entry, other))
}

// The order in which entries are listed, under every tie rule.
pub fn precedes<S: Owned + Copy + Ordered>(order: Order, a: Entry<S>, b: Entry<S>) -> Bool {
  if a.score == b.score { (a.since, a.id) < (b.since, b.id) } else { order.beats(a.score, b.score) }
}

spec fn is_sorted<S: Owned + Copy + Ordered>(order: Order, entries: [Entry<S>]) -> Bool {
  every j in 0..entries.size {
    every i in 0..j { precedes(order, entries[i], entries[j]) }
  }
}

// Whether the levels have each of the entries' scores once, best first, and no other score.
spec fn are_levels_of<S: Owned + Copy + Ordered>(
  order: Order,
  levels: [Entry<S>],
  entries: [Entry<S>],
) -> Bool {
  (every j in 0..levels.size {
    every i in 0..j { order.beats(levels[i].score, levels[j].score) }
  })
    and (every entry in entries {
      any level in levels { level.score == entry.score }
    })
    and (every level in levels {
      any entry in entries { level.score == entry.score }
    })
}

fn count_before<S: Owned + Copy + Ordered>(
  order: Order,
  sorted: Sequence<Entry<S>>,
  entry: Entry<S>,
) -> Size {
  proved require is_sorted(order, sorted.items())
  claim result == sorted.items().count(other => precedes(order, other, entry))
  claim every i, other in sorted.items() { (i < result) == precedes(order, other, entry) }

  sorted.count_leading(other => precedes(order, other, entry))
}

fn count_better<S: Owned + Copy + Ordered>(
  order: Order,
  sorted: Sequence<Entry<S>>,
  score: S,
) -> Size {
  proved require is_sorted(order, sorted.items())
  claim result == sorted.items().count(other => order.beats(other.score, score))
  claim every i, other in sorted.items() { (i < result) == order.beats(other.score, score) }

  sorted.count_leading(other => order.beats(other.score, score))
}

fn count_as_good<S: Owned + Copy + Ordered>(
  order: Order,
  sorted: Sequence<Entry<S>>,
  score: S,
) -> Size {
  proved require is_sorted(order, sorted.items())
  claim result == sorted.items().count(other => not order.beats(score, other.score))
  claim every i, other in sorted.items() { (i < result) == not order.beats(score, other.score) }

  sorted.count_leading(other => not order.beats(score, other.score))
}

fn has_score<S: Owned + Copy + Ordered>(
  order: Order,
  sorted: Sequence<Entry<S>>,
  score: S,
) -> Bool {
  proved require is_sorted(order, sorted.items())
  claim result == any entry in sorted.items() { entry.score == score }

  position = count_better(order, sorted, score)
  position < sorted.size() and sorted.item_at(position).score == score
}

// Whatever the tie rule, ranks start at 1, and a worse score never has a rank that's as good. This
// compares the scores itself, so that it doesn't depend on `beats` being right.
pub proof fn better_score_ranks_higher(
  standings: Standings<Int>,
  high: Entry<Int>,
  low: Entry<Int>,
) {
  require standings.entries.items().has(high), standings.entries.items().has(low)
  require high.score > low.score
  claim match standings.order {
    :highest_first => 1 <= standings.counted_rank(high) < standings.counted_rank(low)
    :lowest_first => 1 <= standings.counted_rank(low) < standings.counted_rank(high)
  }

  counted = if standings.ties == :dense {
    standings.levels.items()
  } else {
    standings.entries.items()
  }

  counting_finds_positions(standings.order, counted, high)
  counting_finds_positions(standings.order, counted, low)
}

// This spells out who wins a tie, so that it doesn't depend on `precedes` being right.
pub proof fn longer_hold_ranks_higher(
  standings: Standings<Int>,
  first: Entry<Int>,
  second: Entry<Int>,
) {
  require standings.ties == :first_to_score, standings.entries.items().has(first)
  require first.score == second.score
  require first.since < second.since or (first.since == second.since and first.id < second.id)
  claim standings.counted_rank(first) < standings.counted_rank(second)
}

pub proof fn best_score_ranks_first(standings: Standings<Int>, best: Entry<Int>) {
  require standings.entries.items().has(best)
  require every other in standings.entries.items() {
    other == best or standings.order.beats(best.score, other.score)
  }

  claim standings.counted_rank(best) == 1
}

// Lemmas that connect counting the better scores with positions in the sorted list.

part of standings

// Whether the entries that each tie rule counts are the first ones in the list.
spec fn counts_are_positions<S: Owned + Copy + Ordered>(
  order: Order,
  entries: [Entry<S>],
  entry: Entry<S>,
) -> Bool {
  before = entries.count(other => precedes(order, other, entry))
  better = entries.count(other => order.beats(other.score, entry.score))
  as_good = entries.count(other => not order.beats(entry.score, other.score))
  every i, other in entries {
    (i < before) == precedes(order, other, entry)
      and (i < better) == order.beats(other.score, entry.score)
      and (i < as_good) == not order.beats(entry.score, other.score)
  }
}

proof fn counting_finds_positions<S: Owned + Copy + Ordered>(
  order: Order,
  entries: [Entry<S>],
  entry: Entry<S>,
) {
  claim if is_sorted(order, entries) { counts_are_positions(order, entries, entry) }

  if is_sorted(order, entries) {
    count_is_boundary(entries, other => precedes(order, other, entry))
    count_is_boundary(entries, other => order.beats(other.score, entry.score))
    count_is_boundary(entries, other => not order.beats(entry.score, other.score))
  }
}

// Nobody joins or leaves the top while its rows, and the one after them, stay the same.
pub proof fn same_rows_have_same_top<S: Owned + Copy + Ordered>(
  a: Standings<S>,
  b: Standings<S>,
  edge: Int,
  top: Int,
) {
  require a.is_edge(edge, top),
    every position in 0..=edge { a.row_at(position) == b.row_at(position) }
  claim a.has_same_top(b, top)

  // An importer needs these two steps if its scores are tuples with a float.
  equal_entries_rank_alike(a)
  equal_entries_rank_alike(b)

  prove every i, entry in b.entries.items() {
    if i >= edge { b.counted_rank(entry) > top }
  } by {
    ranks_are_in_order(b, b.entries.items()[edge], entry)
  }
}

proof fn ranks_are_in_order<S: Owned + Copy + Ordered>(
  standings: Standings<S>,
  first: Entry<S>,
  second: Entry<S>,
) {
  require not precedes(standings.order, second, first)
  claim standings.counted_rank(first) <= standings.counted_rank(second)
}

// Equal entries needn't be identical, since a float's two zeros are equal.
pub proof fn equal_entries_rank_alike<S: Owned + Copy + Ordered>(standings: Standings<S>) {
  claim every a: Entry<S> {
    every b: Entry<S> {
      if a == b { standings.counted_rank(a) == standings.counted_rank(b) }
    }
  }
}

proof fn count_is_boundary<T: Exact>(items: [T], passes: fn(T) -> Bool) {
  require every j in 0..items.size {
    every i in 0..j {
      if passes(items[j]) { passes(items[i]) }
    }
  }

  claim every i, item in items { (i < items.count(passes)) == passes(item) }

  if items.size > 0 { count_is_boundary(items[..items.size - 1], passes) }
}

// A rank only depends on a position, and on the list's scores.
pub proof fn same_scores_rank_alike<S: Owned + Copy + Ordered>(a: Standings<S>, b: Standings<S>) {
  spec ours = a.entries.items()
  spec theirs = b.entries.items()

  require a.has_rules(b.order, b.ties), ours.size == theirs.size
  require every i, entry in ours { entry.score == theirs[i].score }

  claim every i, entry in ours { a.counted_rank(entry) == b.counted_rank(theirs[i]) }

  prove every i, entry in ours { a.counted_rank(entry) == b.counted_rank(theirs[i]) } by {
    same_position_ranks_alike(a, b, i)
  }
}

proof fn same_position_ranks_alike<S: Owned + Copy + Ordered>(
  a: Standings<S>,
  b: Standings<S>,
  position: Int,
) {
  spec ours = a.entries.items()
  spec theirs = b.entries.items()

  require a.has_rules(b.order, b.ties), 0 <= position < ours.size == theirs.size
  require every i, entry in ours { entry.score == theirs[i].score }

  claim a.counted_rank(ours[position]) == b.counted_rank(theirs[position])

  (first, second) = (ours[position], theirs[position])
  counting_finds_positions(a.order, ours, first)
  counting_finds_positions(a.order, theirs, second)
  if a.ties == :dense {
    counts_agree(
      a.levels.items(),
      b.levels.items(),
      level => level.score,
      level => a.order.beats(level.score, first.score),
    )

    count_same(
      b.levels.items(),
      level => a.order.beats(level.score, first.score),
      level => a.order.beats(level.score, second.score),
    )
  }
}

// Why a move leaves the rows above and below its scores alone. A position and a rank are both
// counts, and the move doesn't change those counts.

part of standings

proof fn row_outside_stays<S: Owned + Copy + Ordered>(
  a: Standings<S>,
  b: Standings<S>,
  best: S,
  worst: S,
  position: Int,
  entry: Entry<S>,
) {
  require a.differs_only_between(b, best, worst), not a.order.beats(worst, best)
  require a.entries.items().get(position) == entry

  is_outside =
    a.order.beats(entry.score, best) or (a.order.beats(worst, entry.score) and a.has_same_sizes(b))
  claim if is_outside { a.row_at(position) == b.row_at(position) }

  if is_outside {
    ours = a.entries.items()
    theirs = b.entries.items()
    counts_agree(ours, theirs, other => other, other => precedes(a.order, other, entry))
    counts_agree(ours, theirs, other => other, other => a.order.beats(other.score, entry.score))
    counts_agree(ours, theirs, other => other, other => not a.order.beats(entry.score, other.score))
    if a.ties == :dense {
      // An importer needs these two steps if its scores are tuples with a float.
      levels_outside_stay(a, b, best, worst)
      levels_outside_stay(b, a, best, worst)

      counts_agree(
        a.levels.items(),
        b.levels.items(),
        level => level.score,
        level => a.order.beats(level.score, entry.score),
      )
    }

    counting_finds_positions(a.order, ours, entry)
    counting_finds_positions(a.order, theirs, entry)
    prove theirs.has(entry)

    // With floats, the entry that b has may be equal to this one without being identical.
    if theirs.find(entry) is some(at) {
      prove position == theirs.count(other => precedes(a.order, other, entry))
      prove position <= at and not precedes(a.order, theirs[position], theirs[at])
      prove theirs[position] == entry
      equal_entries_rank_alike(b)
      prove b.counted_rank(theirs[position]) == b.counted_rank(entry)
    }
  }
}

proof fn levels_outside_stay<S: Owned + Copy + Ordered>(
  a: Standings<S>,
  b: Standings<S>,
  from: S,
  to: S,
) {
  require a.ties == :dense, a.differs_only_between(b, from, to)
  claim every level in a.levels.items() {
    from <= level.score <= to
      or to <= level.score <= from
      or any other in b.levels.items() { other.score == level.score }
  }
}

spec fn Standings.has_same_sizes(self, other: Standings<S>) -> Bool {
  @entries.items().size == other.entries.items().size
    and (@ties != :dense or @levels.items().size == other.levels.items().size)
}

// Two lists have as many items that pass a test if they share those, or are as long and share the
// rest.
proof fn counts_agree<T: Exact, K: Exact + Equal>(
  a: [T],
  b: [T],
  key: fn(T) -> K,
  passes: fn(T) -> Bool,
) {
  require a.all_distinct(key), b.all_distinct(key)
  require (are_among(a, b, key, passes, true) and are_among(b, a, key, passes, true))
    or (a.size == b.size
      and are_among(a, b, key, passes, false)
      and are_among(b, a, key, passes, false))
  claim a.count(passes) == b.count(passes)

  outcome = are_among(a, b, key, passes, true) and are_among(b, a, key, passes, true)

  // Neither count is greater than the other.
  count_is_no_greater(a, b, key, passes, outcome)
  count_is_no_greater(b, a, key, passes, outcome)
}

// Whether each item of `a` with this outcome of a test has a match in `b`.
spec fn are_among<T: Exact, K: Exact + Equal>(
  a: [T],
  b: [T],
  key: fn(T) -> K,
  passes: fn(T) -> Bool,
  outcome: Bool,
) -> Bool {
  every item in a {
    if passes(item) == outcome {
      any other in b { key(other) == key(item) and passes(other) == outcome }
    }
  }
}

proof fn count_is_no_greater<T: Exact, K: Exact + Equal>(
  a: [T],
  b: [T],
  key: fn(T) -> K,
  passes: fn(T) -> Bool,
  outcome: Bool,
) {
  require a.all_distinct(key), are_among(a, b, key, passes, outcome)
  claim if outcome {
    a.count(passes) <= b.count(passes)
  } else {
    a.size - a.count(passes) <= b.size - b.count(passes)
  }

  if a.last() is some(last) {
    rest = a[..a.size - 1]
    if b.find_where(other => key(other) == key(last) and passes(other) == outcome) is some(at) {
      count_is_no_greater(rest, b.without(at), key, passes, outcome)
    } else {
      count_is_no_greater(rest, b, key, passes, outcome)
    }
  }
}

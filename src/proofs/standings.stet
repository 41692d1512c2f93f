// Lemmas that connect counting the better scores with positions in the sorted list.

part of standings

// Whether the entries that each tie rule counts are the first ones in the list.
spec fn counts_are_positions<S: Owned + Copy + Ordered>(
  order: Order,
  entries: [Entry<S>],
  entry: Entry<S>,
) -> Bool {
  before = entries.count(other => precedes(order, other, entry))
  better = entries.count(other => order.beats(other.score, entry.score))
  as_good = entries.count(other => not order.beats(entry.score, other.score))
  every i, other in entries {
    (i < before) == precedes(order, other, entry)
      and (i < better) == order.beats(other.score, entry.score)
      and (i < as_good) == not order.beats(entry.score, other.score)
  }
}

proof fn counting_finds_positions<S: Owned + Copy + Ordered>(
  order: Order,
  entries: [Entry<S>],
  entry: Entry<S>,
) {
  claim if is_sorted(order, entries) { counts_are_positions(order, entries, entry) }

  if is_sorted(order, entries) {
    count_is_boundary(entries, other => precedes(order, other, entry))
    count_is_boundary(entries, other => order.beats(other.score, entry.score))
    count_is_boundary(entries, other => not order.beats(entry.score, other.score))
  }
}

proof fn count_is_boundary<T: Exact>(items: [T], passes: fn(T) -> Bool) {
  require every j in 0..items.size {
    every i in 0..j {
      if passes(items[j]) { passes(items[i]) }
    }
  }

  claim every i, item in items { (i < items.count(passes)) == passes(item) }

  if items.size > 0 { count_is_boundary(items[..items.size - 1], passes) }
}

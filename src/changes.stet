// Builds changes and takes them apart.

part of rankings

fn change_to<K: Copy, S: Copy>(key: K, score: S?) -> Change<K, S> {
  if score is some(value) { :set(key, value) } else { :remove(key) }
}

fn Change.key(self) -> read K {
  match self {
    :set(key, _) | :remove(key) => key
  }
}

fn Change.new_score<K, S: Copy>(self) -> S? {
  if self is :set(_, score) { score } else { none }
}

// A NaN is neither better nor worse than any score, so it has no place in the order.
fn has_nan<K, S: Ordered>(change: Change<K, S>) -> Bool {
  change is :set(_, score) and score != score
}

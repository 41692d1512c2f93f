import /tests/times { hour, hours }

// With so few moments, periods often overlap, share an edge or are empty.
type FewMoments = Int where 0 <= it < 10

test "each moment of the periods is in just one part" (ends: List<(FewMoments, FewMoments)>) {
  periods = ends.map(((a, b)) => hours(min(a, b), max(a, b)))
  parts = without_overlaps(periods)
  expect parts.map(piece => piece.from).is_sorted()
  for n in -1..=10 {
    expect parts.count(piece => piece.from <= hour(n) < piece.until)
      == Int(periods.any(period => period.from <= hour(n) < period.until))
  }
}

test "periods that touch or overlap aren't joined" {
  expect without_overlaps([hours(3, 6), hours(0, 2), hours(2, 4), hours(4, 5)])
    == [hours(0, 2), hours(2, 4), hours(4, 6)]
}

fn second(n: Int) -> Moment { Moment.from_seconds(n) }

fn seconds(from: Int, until: Int) -> Period { Period { from: second(from), until: second(until) } }

// With so few moments, periods often overlap, share an edge or are empty.
type FewMoments = Int where 0 <= it < 10

test "each moment of the periods is in just one part" (ends: List<(FewMoments, FewMoments)>) {
  periods = ends.map(((a, b)) => seconds(min(a, b), max(a, b)))
  parts = without_overlaps(periods)
  expect parts.map(piece => piece.from).is_sorted()
  for n in -1..=10 {
    expect parts.count(piece => piece.from <= second(n) < piece.until)
      == Int(periods.any(period => period.from <= second(n) < period.until))
  }
}

test "periods that touch or overlap aren't joined" {
  expect without_overlaps([seconds(3, 6), seconds(0, 2), seconds(2, 4), seconds(4, 5)])
    == [seconds(0, 2), seconds(2, 4), seconds(4, 6)]
}

import /tests/times { hour, hours }

// With so few moments, periods often share an edge or are empty.
type FewMoments = Int where 0 <= it < 10

test "the last period that covers a moment counts there" (ends: List<(FewMoments, FewMoments)>) {
  periods = ends.map(((a, b)) => hours(min(a, b), max(a, b)))
  found = uppermost(List.filled_by(periods.size, index => Layer { index, period: periods[index] }))
  for n in -1..=10 {
    expect found.at(hour(n))
      == periods.find_last_where(period => period.from <= hour(n) < period.until)
  }
}

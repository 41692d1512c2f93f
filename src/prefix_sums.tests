const size = 21
type Index = Int where 0 <= it < size

test "every total matches a plain list's" (additions: List<(Index, u8)>) {
  var sums = PrefixSums.new(size), plain = List.filled(size, 0)
  for (index, seconds) in additions {
    sums.add(index, Int(seconds) * 1s)
    plain[index] += seconds
  }

  for count in 0..=size {
    expect sums.total_of_first(count) == plain[..count].sum() * 1s
  }
}

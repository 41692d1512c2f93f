// A list of durations, where adding to one and totaling the first few both take O(log n) time.

// It's a Fenwick tree: `sums[n - 1]` is the total of the last `lowest_bit(n)` of the first n items.
pub type PrefixSums { sums: List<Duration> }

pub fn PrefixSums.new(size: Size) -> PrefixSums { PrefixSums { sums: List.filled(size, 0s) } }

pub fn PrefixSums.add(edit self, index: Int, amount: Duration) {
  require 0 <= index < @sums.size

  var count = index + 1
  while count <= @sums.size {
    @sums[count - 1] += amount
    count += lowest_bit(count)
  }
}

pub fn PrefixSums.total_of_first(self, count: Int) -> Duration {
  var total = 0s, left = count
  while left > 0 {
    total += @sums[left - 1]
    left -= lowest_bit(left)
  }

  total
}

fn lowest_bit(n: Int) -> Int { n & -n }

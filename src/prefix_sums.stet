// A list of durations, where adding to one and totaling the first few both take O(log n) time.

// It's a Fenwick tree: `sums[n - 1]` is the total of the last `lowest_bit(n)` of the first n items.
pub type PrefixSums {
  sums: List<Duration>,
  // `totals[n]` is the total of the first n items, in microseconds.
  pub readonly totals: ProofOnly<List<Int>>,
}
  claim @totals.size == @sums.size + 1 and @totals[0] == 0
  claim every n, total in @totals {
    total <= longest_micros and every fewer in 0..n { @totals[fewer] <= total }
  }
  claim every i, sum in @sums { sum.micros() == @totals[i + 1] - @totals[start_of(i + 1)] }

// A Duration stops at this, so a larger total would be cut short.
pub const longest_micros = 1 << 60

pub fn PrefixSums.new(size: Size) -> PrefixSums {
  claim result.totals.size == size + 1 and every total in result.totals { total == 0 }

  PrefixSums {
    sums: List.filled(size, 0s),
    totals: proof_only(range_list(0, size + 1).map(_ => 0)),
  }
}

internal fn PrefixSums.add(edit self, index: Int, amount: Duration) {
  require 0 <= index < @sums.size
  proved require amount >= 0s
    and every total in @totals { total + amount.micros() <= longest_micros }
  claim @totals.size == old @totals.size
  claim every n, total in @totals {
    total == (old @totals)[n] + if index < n { amount.micros() } else { 0 }
  }

  var count = index + 1
  while count <= @sums.size {
    decreases @sums.size - count
    invariant index < count <= 1 << 57 and start_of(count) <= index
    invariant every i, sum in @sums {
      sum.micros()
        == (old @sums)[i].micros()
          + if start_of(i + 1) <= index <= i and i + 1 < count { amount.micros() } else { 0 }
    }

    prove every skipped in count + 1..count + lowest_bit(count) { start_of(skipped) >= count } by {
      skipped_sums_start_later(count, skipped)
    }

    @sums[count - 1] += amount
    count += lowest_bit(count)
  }

  @totals =
    proof_only(@totals[..=index] + @totals[index + 1..].map(total => total + amount.micros()))
}

internal fn PrefixSums.total_of_first(self, count: Int) -> Duration {
  proved require 0 <= count < @totals.size
  claim result.micros() == @totals[count]

  var total = 0s, left = count
  while left > 0 {
    decreases left
    invariant 0 <= left <= count and total.micros() == @totals[count] - @totals[left]

    total += @sums[left - 1]
    left -= lowest_bit(left)
  }

  total
}

fn lowest_bit(n: Int) -> Int {
  proved require n > 0
  claim never panics

  n & -n
}

// The index of the first item in `sums[n - 1]`.
spec fn start_of(n: Int) -> Int {
  require 1 <= n <= 1 << 58
  claim 0 <= result < n

  n - lowest_bit(n)
}

proof fn skipped_sums_start_later(n: Size, skipped: Int) {
  require 0 < n < skipped < n + lowest_bit(n)
  claim start_of(skipped) >= n
}

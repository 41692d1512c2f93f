// Measures how long any entry would have been in the top so far, had it been present all along. The
// top is always the entries up to some cutoff, so the meter adds up the time spent with each
// cutoff.

import ./prefix_sums { PrefixSums, longest_micros }
import ./rules { Order }
import ./standings { Entry, precedes }

pub type Meter<S: Owned + Copy + Ordered> {
  pub readonly order: Order,
  pub readonly cutoffs: List<Entry<S>>,  // Lowest placed first.
  times: PrefixSums,
}
  claim @times.totals.size == @cutoffs.size + 1
  claim every j in 0..@cutoffs.size {
    every i in 0..j { not precedes(@order, @cutoffs[i], @cutoffs[j]) }
  }

pub fn Meter.new(order: Order, take cutoffs: List<Entry<S>>) -> Meter<S> {
  claim result.order == order and result.elapsed_micros() == 0
  claim every cutoff in old cutoffs { result.cutoffs.has(cutoff) }

  cutoffs.sort_with((a, b) => precedes(order, b, a))
  cutoffs.dedup()
  times = PrefixSums.new(cutoffs.size)
  Meter { order, cutoffs, times }
}

// Lets time pass with one of the meter's cutoffs as the last entry in the top.
internal fn Meter.run(edit self, cutoff: Entry<S>, time: Duration) {
  proved require @cutoffs.has(cutoff)
  proved require 0 <= time.micros() <= longest_micros - @elapsed_micros()
  claim @order == old @order and @cutoffs == old @cutoffs
  claim @elapsed_micros() == (old self).elapsed_micros() + time.micros()
  claim every entry: Entry<S> {
    @micros(entry)
      == (old self).micros(entry) + if precedes(@order, cutoff, entry) { 0 } else { time.micros() }
  }

  @times.add(@count_admitting(cutoff) - 1, time)
}

pub fn Meter.reading(self, entry: Entry<S>) -> Duration {
  claim result.micros() == @micros(entry)

  // Most changes are far below the top, and are skipped without a search.
  if @cutoffs.first() is some(lowest) and precedes(@order, lowest, entry) { return 0s }
  @times.total_of_first(@count_admitting(entry))
}

// Counts the cutoffs that would leave this entry in the top.
fn Meter.count_admitting(self, entry: Entry<S>) -> Int {
  claim result == first_excluding(@order, @cutoffs, entry)

  @cutoffs.partition_point(cutoff => not precedes(@order, cutoff, entry))
}

// An entry's reading in microseconds, which is 0 for a key that's absent.
pub spec fn Meter.micros(self, present: Entry<S>?) -> Int {
  claim 0 <= result <= @elapsed_micros() <= longest_micros

  entry = present else return 0
  @times.totals[first_excluding(@order, @cutoffs, entry)]
}

pub spec fn Meter.elapsed_micros(self) -> Int { @times.totals[@cutoffs.size] }

spec fn first_excluding<S: Owned + Copy + Ordered>(
  order: Order,
  cutoffs: [Entry<S>],
  entry: Entry<S>,
) -> Int {
  cutoffs.find_where(cutoff => precedes(order, cutoff, entry)) else cutoffs.size
}

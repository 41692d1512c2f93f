// Stories of a large top, which is asked about for the first 20 minutes of each hour.

import random
import rankings { Change, Period, Ranking }
import /tests/times { hour, hours }
import ./story { Story, arguments }

const whole = hours(0, 1000)

fn first_minutes(hour_count: Int) -> List<Period> {
  List.filled_by(hour_count, n => Period { from: hour(n), until: hour(n) + 20m })
}

// Nine of 10,000 servers are busy, and the rest share tenth place except on two occasions.
fn idle_servers() -> Story {
  var chart = Ranking<Int>.new(:competition)
  chart.record(hour(0), List.filled_by(10_000, i => Change<Int>.set(i + 1, (i + 1) * Int(i < 9))))
  for n in 1..1000 {
    chart.record(hour(n), [:set(1, 10 + n), :set(10, Int(n == 100)), :set(11, 0)])
    if n == 200 { chart.record(hour(n) + 30m, [:set(11, 1)]) }
  }

  Story { chart, whole, listed: first_minutes(1000) }
}

// A few busy keys decide at random whether a tie of thousands is in the top, or just a smaller one
// above it, or neither. Under `:dense` the top may end below the tie.
fn wavering_tie(seed: Int) -> Story {
  var rng = random.new(seed)
  var chart = Ranking<Int>.new(if seed % 2 == 0 { :competition } else { :dense })
  (smaller, size) = (rng.below(300), 4000 + rng.below(4000))
  chart.record(hour(0), List.filled_by(size, key => Change<Int>.set(key, 10 * Int(key < smaller))))
  for n in 0..300 {
    busy = rng.below(13)
    for time in [hour(n), hour(n) + rng.below(60) * 1m] {
      chart.record(time, List.filled_by(12, i => {
        Change<Int>.set(-1 - i, if i < busy { 20 + rng.below(1000) } else { -1 - rng.below(1000) })
      }))
    }

    // Keys leave the tie, too.
    chart.record(hour(n) + 59m, [:remove(rng.below(size))])
  }

  Story { chart, whole, listed: first_minutes(300) }
}

// Between the periods, up to twice as many changes as there are tied keys happen inside the top.
fn busy_gaps(seed: Int) -> Story {
  var rng = random.new(seed), chart = Ranking<Int>.new(:competition)
  size = 8 << seed
  chart.record(hour(0), List.filled_by(size, key => Change<Int>.set(key, 0)))
  for n in 0..40 {
    for i in 0..(rng.below(2 * size) >> rng.below(6)) {
      chart.record(hour(n) + 30m + i * 1ms, [:set(rng.below(5), 1 + rng.below(1000))])
    }
  }

  Story { chart, whole, listed: first_minutes(40) }
}

// Little lies between the periods, but in each all the scores rise above the last one's top.
fn rising_scores(seed: Int) -> Story {
  var rng = random.new(seed), chart = Ranking<Int>.new(:competition)
  for n in 0..40 {
    for minute in 0..2 {
      chart.record(hour(n) + minute * 1m, List.filled_by(1000, key => {
        Change<Int>.set(key, 10_000 * n + rng.below(10_000))
      }))
    }
  }

  Story { chart, whole, listed: first_minutes(40), top: 50 << seed }
}

fn main() {
  (name, call) = arguments()
  match name {
    "idle_servers" => idle_servers().ask(call)
    "wavering_tie" => for seed in 0..8 { wavering_tie(seed).ask(call) }
    "busy_gaps" => for seed in 0..8 { busy_gaps(seed).ask(call) }
    "rising_scores" => for seed in 0..2 { rising_scores(seed).ask(call) }
    else => panic("no such story")
  }
}

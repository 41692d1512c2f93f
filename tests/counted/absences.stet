// Stories of a key that's mostly absent. The listed periods are the spells when it's present.

import random
import rankings { Change, Correction, Period, Ranking, Ties }
import /tests/times { hour, hours }
import ./story { Story, arguments }

const whole = hours(-10, 3510)

// Each hour, the ten oldest of 100 keys leave and ten new ones take the lead.
fn weekly() -> Story {
  var chart = Ranking<Int>.new(:competition)
  for n in 0..3500 {
    var changes = List.filled_by(100, i => Change<Int>.set(10 * n + i, 10 * n + i))
    for key in 10 * n - 10..10 * n { changes.push(:remove(key)) }
    chart.record(hour(n), changes)
  }

  Story { chart, whole, listed: [hours(1991, 2001)], key: 20_000 }
}

fn comebacks() -> Story {
  var comeback = weekly()
  comeback.chart.record(hour(3500), [:set(comeback.key, 99_999)])
  comeback.chart.correct([Correction { period: hours(5, 25), change: :set(comeback.key, 99_999) }])
  comeback.listed.extend([hours(5, 25), hours(3500, 3510)])
  comeback
}

// Key 0 comes and goes at random, in or below the top of 50 others. Those with the highest scores
// change each hour, or else just those with the lowest do, so that nothing near the top ever does.
fn drawn(seed: Int, is_top_busy: Bool) -> Story {
  var rng = random.new(seed), chart = Ranking<Int>.new(Ties.all[seed % 4]), spells = List<Period>()
  chart.record(hour(0), List.filled_by(50, i => Change<Int>.set(i + 1, 100 * i)))
  for from in 0..3000 by 1000 {
    start = from + rng.below(500)
    if rng.below(4) > 0 { spells.push(hours(start, start + 1 + rng.below(20))) }
  }

  for n in 0..3500 {
    score = if spells.any(spell => spell.from <= hour(n) < spell.until) {
      some(if rng.below(4) == 0 { 4500 } else { rng.below(3000) })
    } else {
      none
    }

    chart.record(hour(n), [
      if score is some(value) { :set(0, value) } else { :remove(0) },
      if is_top_busy { :set(50 - rng.below(10), 4000 + rng.below(999)) } else { :set(1, -n) },
    ])
  }

  Story { chart, whole, listed: spells, key: 0 }
}

// The last of 50 keys leaves and comes back each hour, which never disturbs the top.
fn flickering() -> Story {
  var chart = Ranking<Int>.new(:competition), spells = List<Period>()
  chart.record(hour(0), List.filled_by(50, key => Change<Int>.set(key, key)))
  for n in 0..3500 by 2 {
    chart.record(hour(n), [:set(0, 0)])
    chart.record(hour(n + 1), [:remove(0)])
    spells.push(hours(n, n + 1))
  }

  Story { chart, whole, listed: spells, key: 0 }
}

fn main() {
  (name, call) = arguments()
  match name {
    "weekly" => weekly().ask(call)
    "comebacks" => comebacks().ask(call)
    "busy_top" => for seed in 0..24 { drawn(seed, is_top_busy: true).ask(call) }
    "quiet_top" => for seed in 0..24 { drawn(seed, is_top_busy: false).ask(call) }
    "flickering" => flickering().ask(call)
    else => panic("no such story")
  }
}

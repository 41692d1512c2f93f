#!/bin/sh
# Checks that a key's stays cost next to nothing for the time when it was absent. Asking about all
# of time should take about as many calls as asking about just the spells when it was present.
set -eu
. test/counting.sh

cat > count/main.stet <<'END'
import random
import rankings { Change, Correction, Period, Ranking, Ties }

data Story { chart: Ranking<Int>, key: Int, spells: List<Period> }

fn hour(n: Int) -> Moment { Moment.epoch() + n * 1h }

fn hours(from: Int, until: Int) -> Period { Period { from: hour(from), until: hour(until) } }

// Each hour, the ten oldest of 100 keys leave and ten new ones take the lead.
fn weekly() -> Story {
  var chart = Ranking<Int>.new(:competition)
  for n in 0..3500 {
    var changes = List.filled_by(100, i => Change<Int>.set(10 * n + i, 10 * n + i))
    for key in 10 * n - 10..10 * n { changes.push(:remove(key)) }
    chart.record(hour(n), changes)
  }

  Story { chart, key: 20_000, spells: [hours(1991, 2001)] }
}

fn with_comebacks(take story: Story) -> Story {
  story.chart.record(hour(3500), [:set(story.key, 99_999)])
  story.chart.correct([Correction { period: hours(5, 25), change: :set(story.key, 99_999) }])
  story.spells.extend([hours(5, 25), hours(3500, 3510)])
  story
}

// Key 0 comes and goes at random, in or below the top of 50 others. Those with the highest scores
// change each hour, or else just those with the lowest do, so that nothing near the top ever does.
fn drawn(seed: Int, is_top_busy: Bool) -> Story {
  var rng = random.new(seed), chart = Ranking<Int>.new(Ties.all[seed % 4]), spells = List<Period>()
  chart.record(hour(0), List.filled_by(50, i => Change<Int>.set(i + 1, 100 * i)))
  for from in 0..3000 by 1000 {
    start = from + rng.below(500)
    if rng.below(4) > 0 { spells.push(hours(start, start + 1 + rng.below(20))) }
  }

  for n in 0..3500 {
    score = if spells.any(spell => spell.from <= hour(n) < spell.until) {
      some(if rng.below(4) == 0 { 4500 } else { rng.below(3000) })
    } else {
      none
    }

    chart.record(hour(n), [
      if score is some(value) { :set(0, value) } else { :remove(0) },
      if is_top_busy { :set(50 - rng.below(10), 4000 + rng.below(999)) } else { :set(1, -n) },
    ])
  }

  Story { chart, key: 0, spells }
}

// The last of 50 keys leaves and comes back each hour, which never disturbs the top.
fn flickering() -> Story {
  var chart = Ranking<Int>.new(:competition), spells = List<Period>()
  chart.record(hour(0), List.filled_by(50, key => Change<Int>.set(key, key)))
  for n in 0..3500 by 2 {
    chart.record(hour(n), [:set(0, 0)])
    chart.record(hour(n + 1), [:remove(0)])
    spells.push(hours(n, n + 1))
  }

  Story { chart, key: 0, spells }
}

fn ask(story: Story, call: Str) {
  whole = hours(-10, 3510)
  match call {
    "nothing" => {}
    "stays" => Console.print("{story.chart.stays(story.key, whole)}")
    "longest_stay" => Console.print("{story.chart.longest_stay(story.key, whole) else whole}")
    "each_spell" => for spell in story.spells {
      Console.print("{story.chart.stays(story.key, spell)}")
    }
    else => panic("no such call")
  }
}

fn main() {
  [name, call] = Env.args().map(arg => "{arg}") else panic("usage: STORY CALL")
  match name {
    "weekly" => ask(weekly(), call)
    "comebacks" => ask(with_comebacks(weekly()), call)
    "busy_top" => for seed in 0..24 { ask(drawn(seed, is_top_busy: true), call) }
    "quiet_top" => for seed in 0..24 { ask(drawn(seed, is_top_busy: false), call) }
    "flickering" => ask(flickering(), call)
    else => panic("no such story")
  }
}
END

for story in weekly comebacks; do
  count_all "$story" stays longest_stay each_spell
  expect_at_most stays 150% each_spell
  expect_at_most longest_stay 150% each_spell
done

# A quiet spell takes just one look at the top, and the absence after it may cost as much again.
for story in busy_top quiet_top; do
  count_all "$story" stays each_spell
  expect_at_most stays 200% each_spell
done

# Scanning past a brief absence is far cheaper than looking at the top again after it.
count_all flickering stays each_spell
expect_at_most stays 5% each_spell

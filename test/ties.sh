#!/bin/sh
# Checks that a question about a list of periods pays for a huge tie about once if few changes lie
# between them, as one about the whole stretch of time does. However many lie between them, it
# should cost no more than asking about each.
set -eu
. test/counting.sh

cat > count/main.stet <<'END'
import random
import rankings { Change, Period, Ranking }

data Story { chart: Ranking<Int>, listed: List<Period>, top: Int = 10 }

fn hour(n: Int) -> Moment { Moment.epoch() + n * 1h }

fn first_minutes(hour_count: Int) -> List<Period> {
  List.filled_by(hour_count, n => Period { from: hour(n), until: hour(n) + 20m })
}

// Nine of 10,000 servers are busy, and the rest share tenth place except on two occasions.
fn idle_servers() -> Story {
  var chart = Ranking<Int>.new(:competition)
  chart.record(hour(0), List.filled_by(10_000, i => Change<Int>.set(i + 1, (i + 1) * Int(i < 9))))
  for n in 1..1000 {
    chart.record(hour(n), [:set(1, 10 + n), :set(10, Int(n == 100)), :set(11, 0)])
    if n == 200 { chart.record(hour(n) + 30m, [:set(11, 1)]) }
  }

  Story { chart, listed: first_minutes(1000) }
}

// A few busy keys decide at random whether a tie of thousands is in the top, or just a smaller one
// above it, or neither. Under `:dense` the top may end below the tie.
fn wavering_tie(seed: Int) -> Story {
  var rng = random.new(seed)
  var chart = Ranking<Int>.new(if seed % 2 == 0 { :competition } else { :dense })
  (smaller, size) = (rng.below(300), 4000 + rng.below(4000))
  chart.record(hour(0), List.filled_by(size, key => Change<Int>.set(key, 10 * Int(key < smaller))))
  for n in 0..300 {
    busy = rng.below(13)
    for time in [hour(n), hour(n) + rng.below(60) * 1m] {
      chart.record(time, List.filled_by(12, i => {
        Change<Int>.set(-1 - i, if i < busy { 20 + rng.below(1000) } else { -1 - rng.below(1000) })
      }))
    }

    // Keys leave the tie, too.
    chart.record(hour(n) + 59m, [:remove(rng.below(size))])
  }

  Story { chart, listed: first_minutes(300) }
}

// Between the periods, up to twice as many changes as there are tied keys happen inside the top.
fn busy_gaps(seed: Int) -> Story {
  var rng = random.new(seed), chart = Ranking<Int>.new(:competition)
  size = 8 << seed
  chart.record(hour(0), List.filled_by(size, key => Change<Int>.set(key, 0)))
  for n in 0..40 {
    for i in 0..(rng.below(2 * size) >> rng.below(6)) {
      chart.record(hour(n) + 30m + i * 1ms, [:set(rng.below(5), 1 + rng.below(1000))])
    }
  }

  Story { chart, listed: first_minutes(40) }
}

// Little lies between the periods, but in each all the scores rise above the last one's top.
fn rising_scores(seed: Int) -> Story {
  var rng = random.new(seed), chart = Ranking<Int>.new(:competition)
  for n in 0..40 {
    for minute in 0..2 {
      chart.record(hour(n) + minute * 1m, List.filled_by(1000, key => {
        Change<Int>.set(key, 10_000 * n + rng.below(10_000))
      }))
    }
  }

  Story { chart, listed: first_minutes(40), top: 50 << seed }
}

fn ask(story: Story, call: Str) {
  Story { chart, listed, top } = story
  whole = Period { from: hour(0), until: hour(1000) }
  match call {
    "nothing" => {}
    "ever" => Console.print("{chart.ever_in_top_during(listed, top).size}")
    "mostly" => Console.print("{chart.mostly_in_top_during(listed, top).size}")
    "always" => Console.print("{chart.always_in_top_during(listed, top).size}")
    "whole" => Console.print("{chart.ever_in_top(whole, top).size}")
    "separately" => Console.print("{listed.sum(period => chart.ever_in_top(period, top).size)}")
    else => panic("no such call")
  }
}

fn main() {
  [name, call] = Env.args().map(arg => "{arg}") else panic("usage: STORY CALL")
  match name {
    "idle_servers" => ask(idle_servers(), call)
    "wavering_tie" => for seed in 0..8 { ask(wavering_tie(seed), call) }
    "busy_gaps" => for seed in 0..8 { ask(busy_gaps(seed), call) }
    "rising_scores" => for seed in 0..2 { ask(rising_scores(seed), call) }
    else => panic("no such story")
  }
}
END

count_all idle_servers ever mostly always whole
for call in ever mostly always; do expect_at_most "$call" 200% whole; done

count_all wavering_tie ever whole
expect_at_most ever 200% whole

for story in busy_gaps rising_scores; do
  count_all "$story" ever separately
  expect_at_most ever 100% separately
done

#!/bin/sh
# Checks that a question about a list of periods pays for a huge tie about once if few changes lie
# between them, as one about the whole stretch of time does.
set -eu
. test/counting.sh

cat > count/main.stet <<'END'
import rankings { Change, Period, Ranking }

data Story { chart: Ranking<Int>, listed: List<Period>, top: Int = 10 }

fn hour(n: Int) -> Moment { Moment.epoch() + n * 1h }

fn first_minutes(hour_count: Int) -> List<Period> {
  List.filled_by(hour_count, n => Period { from: hour(n), until: hour(n) + 20m })
}

// Nine of 10,000 servers are busy, and the rest share tenth place except on two occasions.
fn idle_servers() -> Story {
  var chart = Ranking<Int>.new(:competition)
  chart.record(hour(0), List.filled_by(10_000, i => Change<Int>.set(i + 1, (i + 1) * Int(i < 9))))
  for n in 1..1000 {
    chart.record(hour(n), [:set(1, 10 + n), :set(10, Int(n == 100)), :set(11, 0)])
    if n == 200 { chart.record(hour(n) + 30m, [:set(11, 1)]) }
  }

  Story { chart, listed: first_minutes(1000) }
}

fn ask(story: Story, call: Str) {
  Story { chart, listed, top } = story
  whole = Period { from: hour(0), until: hour(1000) }
  match call {
    "nothing" => {}
    "ever" => Console.print("{chart.ever_in_top_during(listed, top).size}")
    "mostly" => Console.print("{chart.mostly_in_top_during(listed, top).size}")
    "always" => Console.print("{chart.always_in_top_during(listed, top).size}")
    "whole" => Console.print("{chart.ever_in_top(whole, top).size}")
    else => panic("no such call")
  }
}

fn main() {
  [name, call] = Env.args().map(arg => "{arg}") else panic("usage: STORY CALL")
  match name {
    "idle_servers" => ask(idle_servers(), call)
    else => panic("no such story")
  }
}
END

count_all idle_servers ever mostly always whole
for call in ever mostly always; do expect_at_most "$call" 200% whole; done

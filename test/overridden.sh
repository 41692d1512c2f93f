#!/bin/sh
# Checks that changes which were overridden at their own moment cost little. Each story is told
# twice: in full, and with just the changes that count.
set -eu
. test/counting.sh

cat > count/main.stet <<'END'
import random
import rankings { Change, Period, Ranking }
import unix

fn hour(n: Int) -> Moment { Moment.epoch() + n * 1h }

// Each batch removes all 2,000 keys and sets them again, and changes one score that's far from the
// top. The lean story leaves out the removals.
fn replaced(is_lean: Bool, gap: Duration) -> Ranking<Int> {
  var chart = Ranking<Int>.new(:competition)
  var scores = List.filled_by(2000, key => Change<Int>.set(key, key))
  removals = List.filled_by(if is_lean { 0 } else { 2000 }, key => Change<Int>.remove(key))
  chart.record(hour(0), scores)
  for n in 1..=200 {
    scores[n] = :set(n, -n)
    chart.record(hour(0) + n * gap, removals + scores)
  }

  chart
}

// All 1,000 keys get 100 new scores at each of five moments.
fn stamped(is_lean: Bool) -> Ranking<Int> {
  var chart = Ranking<Int>.new(:competition)
  for day in 0..5 {
    for j in (if is_lean { 100 } else { 1 })..=100 {
      chart.record(hour(24 * day), List.filled_by(1000, key => Change<Int>.set(key, key * j + day)))
    }
  }

  chart
}

// Each hour has one real change, far from the top. Before it, random batches at the same moment
// move or remove hundreds of keys and bring in others, and then one puts everything back.
fn drawn(is_lean: Bool) -> Ranking<Int> {
  var rng = random.new(1), chart = Ranking<Int>.new(:dense)
  var scores = List.filled_by(1000, key => Change<Int>.set(key, key))
  chart.record(hour(0), scores)
  for n in 1..=300 {
    var guests = List<Change<Int>>()
    for _ in 0..if is_lean { 0 } else { 1 + rng.below(3) } {
      chart.record(hour(n), List.filled_by(rng.below(250), _ => match rng.below(3) {
        0 => Change<Int>.remove(rng.below(1000))
        1 => Change<Int>.set(rng.below(1000), rng.below(2000))
        else => {
          guest = 1000 + rng.below(1_000_000)
          guests.push(:remove(guest))
          Change<Int>.set(guest, rng.below(2000))
        }
      }))
    }

    chart.record(hour(n), guests + scores)
    scores[n] = :set(n, -n)
    chart.record(hour(n), [scores[n]])
  }

  chart
}

fn tell(story: Str, is_lean: Bool) -> Ranking<Int> {
  var chart = match story {
    "replaced" => replaced(is_lean, gap: 1h)
    "replaced_at_once" => replaced(is_lean, gap: 0s)
    "stamped" => stamped(is_lean)
    "drawn" => drawn(is_lean)
    else => panic("no such story")
  }

  chart.record(hour(1000), [])
  chart
}

fn ask(chart: Ranking<Int>) {
  whole = Period { from: hour(0), until: hour(1000) }
  Log.line("{chart.ever_in_top(whole).size} {chart.stays(999, whole).size}")
  Log.line("{chart.history(999, whole).size}")
}

// Prints the program's peak memory in kilobytes.
fn main() {
  [story, call] = Env.args().map(arg => "{arg}") else panic("usage: STORY CALL")
  match call {
    "full" | "lean" => _ = tell(story, is_lean: call == "lean")
    "ask_full" | "ask_lean" => ask(tell(story, is_lean: call == "ask_lean"))
    else => panic("no such call")
  }

  :ok(_, _, peak) = Process.resource_usage() else panic("the usage is unknown")
  Console.print("{peak / 1000}")
}
END

failed=0

# Takes what's measured, its amounts in the full and the lean story, and a limit in terms of `lean`.
expect_within() {
  lean=$3
  echo "$story, $1: $2 in full, and $lean if lean"
  [ "$lean" -ge 1 ] || { echo "Nothing was counted."; exit 1; }
  [ "$2" -le $(($4)) ] || { echo "That's over $4."; failed=1; }
}

calls_to_ask() { echo $(($(total "ask_$1" .) - $(total "$1" .))); }

for story in replaced replaced_at_once stamped drawn; do
  for call in full lean ask_full ask_lean; do count "$story" "$call"; done
  expect_within "peak KB" "$(tmp/main "$story" full)" "$(tmp/main "$story" lean)" 'lean + 4000'
  expect_within "calls to ask" "$(calls_to_ask full)" "$(calls_to_ask lean)" 'lean * 11 / 10'
  case $story in replaced*)
    expect_within "calls to record" "$(total full .)" "$(total lean .)" 'lean * 4'
  esac
done

exit "$failed"

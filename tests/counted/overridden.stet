// Stories with many changes that are overridden at their own moment. Each has a lean version, named
// as in `lean_stamped`, which has just the changes that count.

import random
import rankings { Change, Ranking }
import unix
import /tests/times { hour, hours }
import ./story { Story, arguments }

// Each batch removes all 2,000 keys and sets them again, and changes one score that's far from the
// top. The lean story leaves out the removals.
fn replaced(is_lean: Bool, gap: Duration) -> Ranking<Int> {
  var chart = Ranking<Int>.new(:competition)
  scores = List.filled_by(2000, key => Change<Int>.set(key, key))
  removals = List.filled_by(if is_lean { 0 } else { 2000 }, key => Change<Int>.remove(key))
  chart.record(hour(0), scores)

  var changes = removals + scores
  for n in 1..=200 {
    changes[removals.size + n] = :set(n, -n)
    chart.record(hour(0) + n * gap, changes)
  }

  chart
}

// All 1,000 keys get 100 new scores at each of five moments.
fn stamped(is_lean: Bool) -> Ranking<Int> {
  var chart = Ranking<Int>.new(:competition)
  for day in 0..5 {
    for j in (if is_lean { 100 } else { 1 })..=100 {
      chart.record(hour(24 * day), List.filled_by(1000, key => Change<Int>.set(key, key * j + day)))
    }
  }

  chart
}

// Each hour has one real change, far from the top. Before it, random batches at the same moment
// move or remove hundreds of keys and bring in others, and then one puts everything back.
fn drawn(is_lean: Bool) -> Ranking<Int> {
  var rng = random.new(1), chart = Ranking<Int>.new(:dense)
  var scores = List.filled_by(1000, key => Change<Int>.set(key, key))
  chart.record(hour(0), scores)
  for n in 1..=300 {
    var restoring = List<Change<Int>>()
    for _ in 0..if is_lean { 0 } else { 1 + rng.below(3) } {
      chart.record(
        hour(n),
        List.filled_by(rng.below(250), _ => match rng.below(3) {
          0 => Change<Int>.remove(rng.below(1000))
          1 => Change<Int>.set(rng.below(1000), rng.below(2000))
          else => {
            guest = 1000 + rng.below(1_000_000)
            restoring.push(:remove(guest))
            Change<Int>.set(guest, rng.below(2000))
          }
        }),
      )
    }

    restoring.extend(scores)
    chart.record(hour(n), restoring)
    scores[n] = :set(n, -n)
    chart.record(hour(n), [scores[n]])
  }

  chart
}

fn tell(name: Str) -> Story {
  is_lean = name.starts_with("lean_")
  var chart = match name.trim_prefix("lean_") {
    "replaced" => replaced(is_lean, gap: 1h)
    "replaced_at_once" => replaced(is_lean, gap: 0s)
    "stamped" => stamped(is_lean)
    "drawn" => drawn(is_lean)
    else => panic("no such story")
  }

  chart.record(hour(1000), [])
  Story { chart, whole: hours(0, 1000), key: 999 }
}

// Prints the program's peak memory in kilobytes.
fn main() {
  (name, call) = arguments()
  told = tell(name)
  match call {
    "questions" => for question in ["ever_in_top", "stays", "history"] { told.ask(question) }
    else => told.ask(call)
  }

  :ok(_, _, peak) = Process.resource_usage() else panic("the usage is unknown")
  Console.print("{peak / 1000}")
}

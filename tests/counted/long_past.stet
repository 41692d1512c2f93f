// Stories of 5,000 small batches. Each is told 8 times, for every tie rule and order.

import rankings { Change, Correction, Order, Ranking, Ties }
import /tests/times { hour, hours }
import ./story { Story, arguments }

// What happens each hour to the keys 1 to 1,000, which start with their own numbers as scores. Its
// `key` is the one to ask about.
table Trend      | key: Int {
  last_sinks     | 1000
  last_flickers  | 1000
  chasers_swap   | 995
  one_upset      | 1000
  leader_climbs  | 500
  asked_key_left | 500
}

fn changes_at(trend: Trend, n: Int) -> List<Change<Int>> {
  match trend {
    :last_sinks => [:set(1, -n)]
    :last_flickers => if n % 2 == 1 { [:remove(1)] } else { [:set(1, 2)] }
    :chasers_swap => [:set(980, 980 - n % 2), :set(979, 979 + n % 2)]
    :one_upset => if n == 2500 { [:set(2, 2000)] } else { [:set(1, -n)] }
    :leader_climbs => [:set(1000, 1000 + n)]
    :asked_key_left => [:remove(500), :set(1, -n)]
  }
}

// Negates the scores if the lowest is best, so that the rows are the same under either order.
fn mirrored(changes: [Change<Int>], order: Order) -> List<Change<Int>> {
  changes.map(change => match change {
    :set(key, score) if order == :lowest_first => Change<Int>.set(key, -score)
    else => change
  })
}

// Puts the keys 2 to 101 in the lead from hour 4,990 until hour 4,995.
fn correct(edit chart: Ranking<Int>, order: Order) {
  period = hours(4990, 4995)
  changes = mirrored(List.filled_by(100, i => Change<Int>.set(i + 2, 2000)), order)
  chart.correct(changes.map(change => Correction { period, change }))
}

// Does the same by taking back the last 11 batches, and recording them with 200 more changes.
fn record_again(edit chart: Ranking<Int>, trend: Trend, order: Order) {
  chart.take_back(hour(4990))
  for n in 4990..=5000 {
    var changes = changes_at(trend, n)
    for key in 2..=101 {
      if n == 4990 { changes.push(:set(key, 2000)) }
      if n == 4995 { changes.push(:set(key, key)) }
    }

    chart.record(hour(n), mirrored(changes, order))
  }
}

fn tell(trend: Trend, ties: Ties, order: Order) -> Story {
  var chart = Ranking<Int>.new(ties, order)
  chart.record(hour(0), mirrored(List.filled_by(1000, i => Change<Int>.set(i + 1, i + 1)), order))
  for n in 1..=5000 { chart.record(hour(n), mirrored(changes_at(trend, n), order)) }

  listed = [4900, 0, 2500, 2510].map(n => hours(n, n + 10))
  Story { chart, whole: hours(0, 5001), listed, key: trend.key }
}

fn main() {
  (name, call) = arguments()
  trend = Trend.from_name(name) else panic("no such story")
  for ties in Ties.all {
    for order in Order.all {
      var told = tell(trend, ties, order)
      match call {
        "take_back" => told.chart.take_back(hour(5000))
        "correct" => correct(edit told.chart, order)
        "record_again" => record_again(edit told.chart, trend, order)
        else => told.ask(call)
      }
    }
  }
}

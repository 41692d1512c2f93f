#!/bin/sh
# Checks that a question about a period skips the changes that are far from its rows, that one
# about a list skips those between its periods, that taking back a batch leaves the other keys
# alone, and that a correction leaves the earlier past.
#
# The answers are the same either way, so this counts calls.
set -eu
. test/counting.sh

cat > count/main.stet <<'END'
import rankings { Change, Correction, Order, Period, Ranking, Ties }

// What happens each hour to the keys 1 to 1,000, which start with their own numbers as scores. Its
// `key` is the one to ask about.
table Story      | key: Int {
  last_sinks     | 1000
  last_flickers  | 1000
  chasers_swap   | 995
  one_upset      | 1000
  leader_climbs  | 500
  asked_key_left | 500
}

fn changes_at(story: Story, n: Int) -> List<Change<Int>> {
  match story {
    :last_sinks => [:set(1, -n)]
    :last_flickers => if n % 2 == 1 { [:remove(1)] } else { [:set(1, 2)] }
    :chasers_swap => [:set(980, 980 - n % 2), :set(979, 979 + n % 2)]
    :one_upset => if n == 2500 { [:set(2, 2000)] } else { [:set(1, -n)] }
    :leader_climbs => [:set(1000, 1000 + n)]
    :asked_key_left => [:remove(500), :set(1, -n)]
  }
}

fn hour(n: Int) -> Moment { Moment.epoch() + n * 1h }

// Negates the scores if the lowest is best, so that the rows are the same under either order.
fn mirrored(changes: [Change<Int>], order: Order) -> List<Change<Int>> {
  changes.map(change => match change {
    :set(key, score) if order == :lowest_first => Change<Int>.set(key, -score)
    else => change
  })
}

// Puts the keys 2 to 101 in the lead from hour 4,990 until hour 4,995.
fn correct(edit chart: Ranking<Int>, order: Order) {
  period = Period { from: hour(4990), until: hour(4995) }
  changes = mirrored(List.filled_by(100, i => Change<Int>.set(i + 2, 2000)), order)
  chart.correct(changes.map(change => Correction { period, change }))
}

// Does the same by taking back the last 11 batches, and recording them with 200 more changes.
fn record_again(edit chart: Ranking<Int>, story: Story, order: Order) {
  chart.take_back(hour(4990))
  for n in 4990..=5000 {
    var changes = changes_at(story, n)
    for key in 2..=101 {
      if n == 4990 { changes.push(:set(key, 2000)) }
      if n == 4995 { changes.push(:set(key, key)) }
    }

    chart.record(hour(n), mirrored(changes, order))
  }
}

fn tell(story: Story, call: Str, ties: Ties, order: Order) {
  var chart = Ranking<Int>.new(ties, order)
  chart.record(hour(0), mirrored(List.filled_by(1000, i => Change<Int>.set(i + 1, i + 1)), order))
  for n in 1..=5000 { chart.record(hour(n), mirrored(changes_at(story, n), order)) }

  whole = Period { from: hour(0), until: hour(5001) }
  listed = [4900, 0, 2500, 2510].map(n => Period { from: hour(n), until: hour(n + 10) })
  match call {
    "nothing" => {}
    "history" => Console.print("{chart.history(story.key, whole)}")
    "stays" => Console.print("{chart.stays(story.key, whole)}")
    "ever_in_top" => Console.print("{chart.ever_in_top(whole)}")
    "ever_during" => Console.print("{chart.ever_in_top_during(listed)}")
    "mostly_during" => Console.print("{chart.mostly_in_top_during(listed)}")
    "always_during" => Console.print("{chart.always_in_top_during(listed)}")
    "ask_separately" => Console.print("{listed.map(period => chart.ever_in_top(period))}")
    "take_back" => chart.take_back(hour(5000))
    "correct" => correct(edit chart, order)
    "record_again" => record_again(edit chart, story, order)
    else => panic("no such call")
  }
}

fn main() {
  [story_name, call] = Env.args().map(arg => "{arg}") else panic("usage: STORY CALL")
  story = Story.from_name(story_name) else panic("no such story")
  for ties in Ties.all {
    for order in Order.all { tell(story, call, ties, order) }
  }
}
END

# Prints how many calls of the matching functions a call added, on average over the 8 rankings.
added() { echo $(($(total_added "$1" "$2") / 8)); }

expect_little_work() {
  story=$1
  shift
  count "$story" nothing
  for call in "$@"; do
    count "$story" "$call"
    lookups=$(added "$call" '^series[.]Series[.](steps_by|take_back)$')
    steps=$(added "$call" '^(sequence|prefix_sums)[.]')
    echo "$story, $call: $lookups lookups in the past, and $steps steps in a tree"

    [ "$lookups" -ge 1 ] || { echo "Nothing was counted. Was a function renamed?"; exit 1; }
    [ "$lookups" -le 10 ] && [ "$steps" -le 1000 ] || { echo "That's too many."; exit 1; }
  done
}

expect_little_work last_sinks history stays ever_in_top take_back
expect_little_work last_flickers history stays ever_in_top
expect_little_work chasers_swap history stays ever_in_top
expect_little_work one_upset history stays ever_in_top
expect_little_work leader_climbs history
expect_little_work asked_key_left history stays

# Expects a question about a list to read no more than asking about each period does.
expect_like_asking_separately() {
  reading='^(meter|prefix_sums|sequence|series|standings|timeline)[.]'
  for call in nothing ask_separately; do count "$1" "$call"; done
  theirs=$(added ask_separately "$reading")
  [ "$theirs" -ge 1 ] || { echo "Nothing was counted. Was a module renamed?"; exit 1; }

  for call in ever_during mostly_during always_during; do
    count "$1" "$call"
    ours=$(added "$call" "$reading")
    echo "$1, $call: $ours calls that read the past, and $theirs to ask separately"
    [ "$ours" -le "$theirs" ] || { echo "That's too many."; exit 1; }
  done
}

expect_like_asking_separately last_sinks
expect_like_asking_separately leader_climbs

# Expects a correction to make at most so many times the calls that recording it again does.
expect_like_recording() {
  ours=$(added correct "$2")
  theirs=$(added record_again "$2")
  echo "last_sinks, correct: $ours calls of $2, and $theirs to record it again"

  [ "$theirs" -ge 1 ] || { echo "Nothing was counted. Was a function renamed?"; exit 1; }
  [ "$ours" -le $(($1 * theirs)) ] || { echo "That's too many."; exit 1; }
}

for call in nothing correct record_again; do count last_sinks "$call"; done
expect_like_recording 1 '^timeline[.]Timeline[.]set_score$'
expect_like_recording 2 '^series[.]'
expect_like_recording 2 '.'

#!/bin/sh
# Adds the package to a new program that has several types of score, and releases and runs that.
#
# An importer has to prove each `proved require` on a `pub` function, even a private module's, for
# its own types. That fails for floats, and then its program can't be released.
set -eu
. test/importing.sh

cat > src/main.stet <<'END'
import local/rankings { Change, Correction, Period, Ranking, Refusal }

fn describe<S: Owned + Copy + Ordered>(low: S, high: S) {
  period = Period { from: Moment.epoch(), until: Moment.epoch() + 1h }
  var chart = Ranking<Text, S>.new(:dense)
  chart.record(period.from, [:set("ann", low), :set("bo", low)])
  chart.correct([Correction { period, change: Change<Text, S>.set("bo", high) }])
  chart.record(period.from + 1m, [:remove("bo")])
  chart.take_back(period.from + 1m)

  rank = chart.rank_at("ann", period.from) else 0
  leaders = chart.top_at(period.from, top: 1).map(row => row.key)
    + chart.mostly_in_top(period, top: 1).map(tenure => tenure.key)
    + chart.always_in_top(period, top: 1)
    + chart.ever_in_top_during([period, period], top: 1).map(tenure => tenure.key)
    + chart.mostly_in_top_during([period, period], top: 1).map(tenure => tenure.key)
    + chart.always_in_top_during([period, period], top: 1)
  has_stayed = chart.longest_stay("bo", period) == period
  Console.print("{rank} {leaders.join(" ")} {chart.history("ann", period).size} {has_stayed}")
}

// A new case of Refusal would stop a program like this one from compiling.
pub fn is_late(refusal: Refusal) -> Bool {
  match refusal {
    :earlier_than(_) => true
    :not_a_number(_) => false
  }
}

fn main() {
  describe(1, 2)
  describe(0.5, 1.5)
  describe(1s, 2s)
  describe((3, 0.5), (3, 1.5))
}
END

stet release
out/main > answers
for _ in 1 2 3 4; do echo "2 bo bo bo bo bo bo 1 true"; done | diff - answers

#!/bin/sh
# Releases a new program that has claims of its own about each of the package's calls.
#
# Such a program proves the package's claims again, for its own types and without proofs/found/. So
# this fails if one of them only passes here by a saved search, or only for some types of score.
# Run it from the package's folder.
set -eu
. test/importing.sh

cat > src/main.stet <<'END'
import local/rankings { Correction, Period, Ranking }

fn award<K: Key + Owned + Copy, S: Owned + Copy + Ordered>(
  edit chart: Ranking<K, S>,
  now: Moment,
  key: K,
  score: S,
) {
  claim if succeeds { chart.latest() == now }

  chart.record(now, [:set(key, score)])
}

fn undo<K: Key + Owned + Copy, S: Owned + Copy + Ordered>(edit chart: Ranking<K, S>, from: Moment) {
  claim if chart.latest() is some(latest) { latest < from }
  claim never panics

  chart.take_back(from)
}

fn amend<K: Key + Owned + Copy, S: Owned + Copy + Ordered>(
  edit chart: Ranking<K, S>,
  correction: Correction<K, S>,
) {
  claim chart.latest() == (old chart).latest()

  chart.correct([correction])
}

fn count_mentions<K: Key + Owned + Copy, S: Owned + Copy + Ordered>(
  chart: Ranking<K, S>,
  key: K,
  period: Period,
) -> List<Int> {
  claim never panics except ["deep recursion"]

  [
    Int(chart.rank_at(key, period.from) is not none),
    chart.top_at(period.from).size,
    chart.history(key, period).size,
    Int(chart.longest_stay(key, period) is not none),
    chart.mostly_in_top(period).size,
    chart.always_in_top(period).size,
    chart.ever_in_top_during([period, period]).size,
    chart.mostly_in_top_during([period, period]).size,
    chart.always_in_top_during([period, period]).size,
  ]
}

fn describe<K: Key + Owned + Copy, S: Owned + Copy + Ordered>(key: K, score: S) {
  period = Period { from: Moment.epoch(), until: Moment.epoch() + 1h }
  var chart = Ranking<K, S>.new(:dense)
  award(edit chart, period.from, key, score)
  chart.record(period.from + 1m, [:remove(key)])
  undo(edit chart, period.from + 1m)
  amend(edit chart, Correction { period, change: :set(key, score) })
  Console.print("{count_mentions(chart, key, period)}")
}

fn main() {
  describe<Text, Int>("ann", 1)
  describe<Text, F64>("ann", 0.5)
  describe<Int, Duration>(44, 81s)
  describe<Int, (Int, F64)>(7, (3, 0.5))
}
END

stet release
out/main | sort -u > answers
echo "[1, 1, 1, 1, 1, 1, 1, 1, 1]" | diff - answers

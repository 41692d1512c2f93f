// What the counted programs share. Each is run as `PROGRAM STORY CALL`: it tells that story, and
// then makes that call. test/counting.sh counts the work.

import rankings { Period, Ranking }

// A ranking with a past, and what to ask about it.
pub data Story {
  chart: Ranking<Int>,
  whole: Period,
  listed: List<Period> = [],
  key: Int = 0,
  top: Int = 10,
}

// Returns the names of the story and the call.
pub fn arguments() -> (Text, Text) {
  [name, call] = Env.args().map(arg => "{arg}") else panic("usage: STORY CALL")
  (name, call)
}

// It logs the answer's size, so that the call can't be optimized away.
pub fn Story.ask(self, call: Str) {
  Story { chart, whole, listed, key, top } = self
  size = match call {
    "nothing" => 0
    "history" => chart.history(key, whole).size
    "stays" => chart.stays(key, whole, top).size
    "longest_stay" => Int(chart.longest_stay(key, whole, top) is not none)
    "stays_in_each" => listed.sum(period => chart.stays(key, period, top).size)
    "ever_in_top" => chart.ever_in_top(whole, top).size
    "ever_in_each" => listed.sum(period => chart.ever_in_top(period, top).size)
    "ever_during" => chart.ever_in_top_during(listed, top).size
    "mostly_during" => chart.mostly_in_top_during(listed, top).size
    "always_during" => chart.always_in_top_during(listed, top).size
    else => panic("no such call")
  }

  Log.line("{size}")
}

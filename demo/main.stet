// A weekly music chart, and some questions about its past.
import rankings { Period, Ranking }
import time

const one_week = 7 * 24h

fn main() {
  start = time.parse("2026-01-05T00:00:00Z") else panic("that's a valid time")

  var chart = Ranking<Text>.new(:competition)
  chart.record(start, [:set("Harbor", 90), :set("Ember", 70), :set("Tundra", 40)])
  chart.record(start + one_week, [:set("Comet", 95)])

  // Ember passes Comet only partway through this batch, so it's never credited with the lead.
  chart.record(start + 2 * one_week, [:set("Ember", 100), :set("Comet", 120)])
  chart.record(start + 3 * one_week, [:remove("Ember"), :set("Tundra", 90)])

  Console.print("The chart in week 4:")
  for row in chart.page_at(start + 3 * one_week, offset: 0, limit: 10) {
    Console.print("  {row.rank}. {row.key} ({row.score})")
  }

  season = Period { from: start, until: start + 6 * one_week }
  Console.print("Harbor's score never changed, but its rank did:")
  for stint in chart.history("Harbor", season) {
    Console.print("  number {stint.rank} from week {(stint.period.from - start) / one_week + 1}")
  }

  if chart.longest_stay("Harbor", season, top: 2) is some(stay) {
    Console.print("Its longest stay in the top two was {weeks(stay.length())}.")
  }

  Console.print("In the top two for most of the season:")
  for tenure in chart.mostly_in_top(season, top: 2) {
    Console.print("  {tenure.key}, for {weeks(tenure.time)}")
  }
}

fn weeks(length: Duration) -> Text { (length / one_week).with_noun("week", "weeks") }

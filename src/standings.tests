fn entry(id: Id, score: Int, since: Int = 0) -> Entry<Int> {
  Frozen.of(EntryData { id, score, since: Moment.from_seconds(since) })
}

fn standings_of(order: Order, ties: Ties, scores: [Int]) -> Standings<Int> {
  var standings = Standings<Int>.new(order, ties)
  for id, score in scores { standings.add(entry(id, score)) }
  standings
}

fn ranks(standings: Standings<Int>) -> List<Int> {
  standings.entries.slice(0, standings.entries.size()).map(listed => standings.rank_of(listed))
}

test "each tie rule gives its usual ranks" {
  order = each(Order.all)
  scores = [7, 5, 9, 7]
  expect ranks(standings_of(order, :competition, scores)) == [1, 2, 2, 4]
  expect ranks(standings_of(order, :modified_competition, scores)) == [1, 3, 3, 4]
  expect ranks(standings_of(order, :dense, scores)) == [1, 2, 2, 3]
  expect ranks(standings_of(order, :first_to_score, scores)) == [1, 2, 3, 4]
}

test "a score takes up a dense rank until its last holder leaves" {
  var standings = standings_of(:highest_first, :dense, [9, 9, 5])
  standings.remove(entry(0, 9))
  expect ranks(standings) == [1, 2]
  standings.remove(entry(1, 9))
  expect ranks(standings) == [1]
}

test "of two equal scores, the one that has been held for longer comes first" {
  var standings = Standings<Int>.new(each(Order.all), :first_to_score)
  standings.add(entry(0, 7, since: 20))
  standings.add(entry(1, 7, since: 10))
  expect standings.rank_of(entry(1, 7, since: 10)) == 1
}

test "a move disturbs only the rows between its scores, unless it changes the ranks below" {
  ties = each(Ties.all)
  before = standings_of(:highest_first, ties, [9, 7, 5, 3])
  after = standings_of(:highest_first, ties, [9, 7, 7, 3])
  end = if ties == :dense { Int.max_value() } else { 3 }
  expect after.disturbed_since(before, 5, 7) == Positions { first: 1, end }
}

// The choices that decide how scores become ranks.

// A place in a ranking, where 1 is best.
pub type Rank = Int where it >= 1

// Which scores are best.
pub type Order = highest_first | lowest_first

// How equal scores are ranked. The examples are for the scores 9, 7, 7 and 5.
pub type Ties =
  | competition           // 1, 2, 2, 4
  | modified_competition  // 1, 3, 3, 4
  | dense                 // 1, 2, 2, 3
  | first_to_score        // 1, 2, 3, 4, where second place has held its score for longer

internal fn Order.beats<S: Ordered>(self, score: S, other: S) -> Bool {
  match self {
    :highest_first => other < score
    :lowest_first => score < other
  }
}

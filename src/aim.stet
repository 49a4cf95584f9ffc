// What a search plans for. Its puzzles are judged against the demands, whether it heeds them or
// not.
import ./demand { Demand }
import ./pictures { Picture }
import ./puzzle { Puzzle }

// Each aim has its own set of random streams, so that the second search doesn't repeat the first.
pub table Aim | stream_set: Size {
  usual       | 0
  demands     | 1
}

// Returns what the search takes to be demanded of a picture.
pub fn Aim.heeded(self, picture: Picture) -> Demand {
  match self {
    :usual => Demand {}
    :demands => picture.demand
  }
}

// A puzzle is perfect if no challenge has a rival, or misses a demand that the search heeds.
pub fn Aim.is_perfect(self, puzzle: Puzzle) -> Bool {
  puzzle.challenges.all(made => {
    made.uniqueness.is_unrivaled() and (made.meets_demand or @heeded(made.picture) == Demand {})
  })
}

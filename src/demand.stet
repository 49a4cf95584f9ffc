// What staff may demand of a picture's challenge.

pub table Grade | stars: Int | cards: Int {
  easy          | 1          | 2
  medium        | 2          | 3
  hard          | 3          | 4
  expert        | 4          | 5
}

// The default demands nothing.
pub data Demand { grade: Grade? = none, is_unique: Bool = false }

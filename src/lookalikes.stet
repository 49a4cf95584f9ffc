// A puzzle is judged by its letters, but visitors see inks. If two letters share one, more stacks
// may show a picture, so this judges the puzzle again as it will look.
import ./card { Card }
import ./challenge { Challenge }
import ./designer { Puzzle }
import ./grid { Grid }
import ./inks { Palette }
import ./paint { Paint }
import ./pictures { Picture }

// Returns the challenges whose mark or demand can't be confirmed in these inks.
pub fn spoiled(puzzle: Puzzle, palette: Palette) -> List<Challenge> {
  if palette.shared().is_empty() { return [] }

  deck = puzzle.deck.map(piece => merged_card(piece, palette))
  puzzle.challenges.filter(made => not survives(made, deck, puzzle.size, palette))
}

fn survives(made: Challenge, merged_deck: [Card], size: Grid, palette: Palette) -> Bool {
  // A shared ink takes no answer away, so it can't make the other marks false.
  has_one_answer = made.uniqueness.is_unrivaled()
  if not has_one_answer and made.picture.demand.grade is none { return true }

  picture = Picture { ..made.picture, paint: merged(made.picture.paint, palette) }
  again = Challenge.new(merged_deck, size, picture, made.answer)
  again.meets_demand and (not has_one_answer or again.uniqueness == made.uniqueness)
}

fn merged_card(piece: Card, palette: Palette) -> Card {
  Card { ..piece, front: merged(piece.front, palette), back: merged(piece.back, palette) }
}

// White is the first color, so the cells outside the grid stay white, as they are after a turn.
fn merged(face: Paint, palette: Palette) -> Paint {
  var painted = Paint {}
  for cell in 0..64 { painted.set(cell, palette.lookalike(face.color(cell))) }
  painted
}

// A puzzle is judged by its letters, but visitors see inks. If two letters share one, more stacks
// may show a picture, so this judges the puzzle again as it will look.
import ./card { Card }
import ./challenge { Challenge }
import ./grid { Grid }
import ./inks { Palette }
import ./paint { Color, Paint }
import ./pictures { Picture }
import ./puzzle { Puzzle }
import ./stack { Layer, Stack, after_turning, color_seen, is_answer, without_hidden }

part proofs/lookalikes

// No stack that looks like the picture on paper goes against its mark or its demanded grade.
pub spec fn holds_in_ink(made: Challenge, deck: [Card], size: Grid, palette: Palette) -> Bool {
  every other: Stack {
    if looks_like(deck, other, size, made.picture.paint, palette) { is_allowed(other, made, deck) }
  }
}

spec fn looks_like(
  deck: [Card],
  layers: [Layer],
  size: Grid,
  picture: Paint,
  palette: Palette,
) -> Bool {
  stack.can_be_built(deck, layers, size) and every spot in 0..64 {
    if size.contains(spot) {
      color_seen(deck, layers, spot) is some(color)
        and palette.ink(color) == palette.ink(picture.color(spot))
    }
  }
}

spec fn is_allowed(other: [Layer], made: Challenge, deck: [Card]) -> Bool {
  (visible, answer) = (without_hidden(deck, other), without_hidden(deck, made.answer))
  fits_mark = match made.uniqueness {
    :unique => visible == answer
    :symmetric => any quarters in 0..4 { visible == after_turning(answer, quarters) }
    :several | :unsettled => true
  }

  fits_mark and if made.picture.demand.grade is not none { other.size >= made.answer.size }
}

// Returns the challenges whose mark or demand can't be confirmed in these inks.
pub fn spoiled(puzzle: Puzzle, palette: Palette) -> List<Challenge> {
  claim if result.is_empty() {
    every made in puzzle.challenges {
      if made.meets_demand { holds_in_ink(made, puzzle.deck, puzzle.size, palette) }
    }
  }

  if palette.shared().is_empty() { return [] }

  puzzle.challenges.filter(made => not survives(made, puzzle.deck, puzzle.size, palette))
}

fn survives(made: Challenge, deck: [Card], size: Grid, palette: Palette) -> Bool {
  claim if result { holds_in_ink(made, deck, size, palette) }

  // A shared ink takes no answer away, so it can't make the other marks false.
  has_one_answer = made.uniqueness.is_unrivaled()
  if not has_one_answer and made.picture.demand.grade is none { return true }

  merged_deck = deck.map(piece => merged_card(piece, palette))
  picture = Picture { ..made.picture, paint: merged(made.picture.paint, palette) }
  again = Challenge.new(merged_deck, size, picture, made.answer)
  proof merging_hides_the_same_cards(deck, merged_deck, made.answer, palette)
  prove every other: Stack {
    if looks_like(deck, other, size, made.picture.paint, palette) {
      is_answer(merged_deck, other, size, picture.paint)
        and without_hidden(merged_deck, other) == without_hidden(deck, other)
    }
  } by {
    merging_keeps_the_inks(deck, merged_deck, other, palette)
    merging_hides_the_same_cards(deck, merged_deck, other, palette)
  }

  again.meets_demand and (not has_one_answer or again.uniqueness == made.uniqueness)
}

fn merged_card(piece: Card, palette: Palette) -> Card {
  claim is_merged(result, piece, palette)

  Card { ..piece, front: merged(piece.front, palette), back: merged(piece.back, palette) }
}

// White is the first color, so the cells outside the grid stay white, as they are after a turn.
fn merged(face: Paint, palette: Palette) -> Paint {
  claim every cell in 0..64 { result.color(cell) == palette.lookalike(face.color(cell)) }

  var painted = Paint {}
  for cell in 0..64 { painted.set(cell, palette.lookalike(face.color(cell))) }
  painted
}

// A finished puzzle: a deck, and the challenges that were judged against it.
import ./card { Card }
import ./challenge { Challenge }
import ./grid { Grid }
import ./pictures { Gallery }
import ./stack { Stack }

pub type Puzzle {
  pub readonly size: Grid,
  pub readonly deck: List<Card>,
  pub readonly challenges: List<Challenge>,
}
  // The cards that are printed are the ones that the answers and marks were worked out for.
  claim every made in @challenges { made.is_true_of(@deck, @size) }
  claim stack.all_have_size(@deck, @size)
  claim every i in 1..@challenges.size {
    @challenges[i - 1].answer.size <= @challenges[i].answer.size
  }

// Puts the challenges in order, from the easiest.
pub fn Puzzle.new(size: Grid, take deck: List<Card>, take challenges: List<Challenge>) -> Puzzle {
  proved require stack.all_have_size(deck, size),
    every made in challenges { made.is_true_of(deck, size) }
  claim result.deck == old deck, is_permutation(result.challenges, old challenges)

  challenges.sort_by(made => made.answer.size)
  Puzzle { size, deck, challenges }
}

// Marks each picture's answer, and holds it to the picture's demand.
pub fn Puzzle.judged(gallery: Gallery, deck: List<Card>, answers: [Stack]) -> Puzzle {
  require deck.all(piece => piece.size == gallery.size), answers.size == gallery.pictures.size
  claim result.deck == deck, result.has_every_picture(gallery)

  var challenges = List<Challenge>()
  for i, picture in gallery.pictures {
    invariant challenges.size == i
    invariant every k in 0..i {
      challenges[k].picture == gallery.pictures[k] and challenges[k].is_true_of(deck, gallery.size)
    }

    challenges.push(Challenge.new(deck, gallery.size, picture, answers[i]))
  }

  Puzzle.new(gallery.size, deck, challenges)
}

pub spec fn Puzzle.has_every_picture(self, gallery: Gallery) -> Bool {
  @size == gallery.size
    and @challenges.size == gallery.pictures.size
    and every picture in gallery.pictures {
      any made in @challenges { made.picture == picture }
    }
}

// Returns the cards that no printed answer uses, which can only mislead.
pub fn Puzzle.spare_cards(self) -> List<Int> {
  used = Set.of(@challenges.flat_map(made => made.answer.map(layer => Int(layer.card))))
  List.filled_by(@deck.size, index => index).filter(index => not used.has(index))
}

// Returns the challenges that aren't what was demanded.
pub fn Puzzle.misses(self) -> List<Challenge> { @challenges.filter(made => not made.meets_demand) }

// Counts the challenges that have as few answers as their pictures allow.
pub fn Puzzle.unrivaled_count(self) -> Int {
  @challenges.count(made => made.uniqueness.is_unrivaled())
}

// A better puzzle has a higher rank. Demands come before unique answers.
pub fn Puzzle.rank(self) -> (Int, Int) { (-@misses().size, @unrivaled_count()) }

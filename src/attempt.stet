// One try at a puzzle: plans a stack for each picture, fits them on a deck, and judges the result.
import random { Rng }
import ./aim { Aim }
import ./anneal
import ./card { Card }
import ./census { Weight }
import ./challenge
import ./demand { Demand }
import ./draft { Depth, Goal, max_depth }
import ./grid { Grid }
import ./pictures { Gallery }
import ./puzzle { Puzzle }
import ./quality
import ./rivals
import ./settings { Settings }
import ./stack { Stack }

pub data Attempt {
  aim: Aim,
  deepest: Depth,  // the most cards that it plans for a picture with no heeded grade
  number: Size,    // among the attempts with this aim and depth
}

// Returns a search's attempts in turn. Deep stacks make harder challenges, so they come first, and
// shallower ones are left for a crowded deck.
pub fn schedule(aim: Aim, settings: Settings) -> List<Attempt> {
  var attempts = List<Attempt>()
  for deepest in reverse 2..=min(max_depth, settings.cards) {
    for number in 0..settings.attempts { attempts.push(Attempt { aim, deepest, number }) }
  }

  attempts
}

// Each attempt has a stream of its own, so its deck doesn't depend on when or where it's run.
//
// Staff reprint lost cards from their seeds, and every old seed's deck depends on this arithmetic,
// with today's `max_depth` and `settings.attempts`, and on the order of `schedule`. Any other
// numbering would give decks that are just as good, but aren't theirs.
fn Attempt.stream(self, settings: Settings) -> Rng {
  number = @aim.stream_set * settings.attempts + @number
  random.stream(settings.seed, number * max_depth + @deepest)
}

// Returns none if the pictures didn't all fit on the deck.
pub fn Attempt.run(self, gallery: Gallery, settings: Settings) -> Puzzle? {
  claim if result is some(puzzle) { puzzle.has_every_picture(gallery) }
  claim if result is some(puzzle) {
    puzzle.deck.size == settings.cards and every piece in puzzle.deck { quality.is_balanced(piece) }
  }

  var rng = @stream(settings)
  (originals, sources) = pictures.merge_turned_copies(gallery)
  demands = originals.pictures.map(picture => @aim.heeded(picture))
  depths = planned_depths(demands, @deepest)
  sketch = anneal.anneal(originals, settings.cards, depths, settings.passes, edit rng)
  if sketch.faults() > 0 { return none }

  weights = demands.map(wanted => rival_weight(wanted))
  deck = rivals.finish(sketch, weights, settings.changes, edit rng)
  if deck.size != settings.cards or not deck.all(piece => quality.is_balanced(piece)) {
    panic("a deck has the wrong number of cards or windows")
  }

  answers = sketch.goals.map(goal => answer_for(deck, gallery.size, goal))
  Puzzle.judged(
    gallery,
    deck,
    sources.map(source => stack.turned(answers[source.original], source.quarters)),
  )
}

fn answer_for(deck: [Card], size: Grid, goal: Goal) -> Stack {
  claim quality.is_shared_fairly(deck, goal.plan, size)

  if not quality.is_shared_fairly(deck, goal.plan, size) {
    panic("a planned card shows too little")
  }

  challenge.easiest_answer(deck, size, goal.picture, goal.plan)
}

// A picture that has to be unique may get rid of its rivals at the cost of a few for the others.
fn rival_weight(wanted: Demand) -> Weight {
  if wanted.is_unique { 8 } else { 1 }
}

// The pictures that demand no grade get shallower as `deepest` does, which makes room for the rest.
fn planned_depths(demands: [Demand], deepest: Depth) -> List<Depth> {
  rising = rising_depths(demands.size, deepest)
  List.filled_by(demands.size, i => demands[i].grade?.cards else rising[i])
}

// Spreads the pictures evenly from two cards up to `deepest`, which the last always gets.
fn rising_depths(count: Size, deepest: Depth) -> List<Depth> {
  List.filled_by(count, i => deepest - (count - 1 - i) * (deepest - 1) / count)
}

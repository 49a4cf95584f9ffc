// Designs a puzzle: makes many decks on all cores, and keeps the best.
import cores
import parallel
import random
import ./anneal
import ./card { Card }
import ./challenge { Challenge }
import ./draft { Depth, Goal, max_depth }
import ./grid { Grid }
import ./pictures { Gallery }
import ./quality
import ./rivals
import ./stack { CardCount, Stack }

// The same settings give the same puzzle, on any number of cores.
pub data Settings {
  cards: CardCount,
  seed: Int = 1,
  attempts: Size = 32,     // decks to try for each depth
  passes: Size = 300,      // of annealing, for each deck
  changes: Size = 10_000,  // to get rid of a deck's rivals
}

pub fn Settings.lengthened(self, times: Size) -> Settings {
  Settings { ..self, passes: @passes * times, changes: @changes * times }
}

pub type Puzzle {
  pub readonly size: Grid,
  pub readonly deck: List<Card>,
  pub readonly challenges: List<Challenge>,
}
  // The cards that are printed are the ones that the answers and marks were worked out for.
  claim every made in @challenges { made.is_true_of(@deck, @size) }
  claim stack.all_have_size(@deck, @size)
  claim every i in 1..@challenges.size {
    @challenges[i - 1].answer.size <= @challenges[i].answer.size
  }

// Puts the challenges in order, from the easiest.
pub fn Puzzle.new(size: Grid, take deck: List<Card>, take challenges: List<Challenge>) -> Puzzle {
  proved require stack.all_have_size(deck, size),
    every made in challenges { made.is_true_of(deck, size) }
  claim result.deck == old deck, is_permutation(result.challenges, old challenges)

  challenges.sort_by(made => made.answer.size)
  Puzzle { size, deck, challenges }
}

spec fn Puzzle.has_every_picture(self, gallery: Gallery) -> Bool {
  @size == gallery.size
    and @challenges.size == gallery.pictures.size
    and every picture in gallery.pictures {
      any made in @challenges { made.picture == picture }
    }
}

// Tries each number of cards from `settings.cards` up, and returns the first puzzle that it gets.
pub fn design_fewest(gallery: Gallery, settings: Settings, most_cards: CardCount) -> Puzzle? {
  for cards in settings.cards..=most_cards {
    if design(gallery, Settings { ..settings, cards }) is some(puzzle) { return puzzle }
  }

  none
}

// Tries deep stacks first, and returns the earliest attempt of those with the most unrivaled
// challenges. Returns none if no attempt could show every picture.
pub fn design(gallery: Gallery, settings: Settings) -> Puzzle? {
  depth_count = min(max_depth, settings.cards) - 1
  contest = parallel.work_through(
    Contest { turns: depth_count * settings.attempts, perfect_score: gallery.pictures.size },
    at_once: cores.count(),  // An attempt that has been handed out can't be called off.
    next: running => running.next_turn(),
    run: turn => Entry { turn, puzzle: attempt(gallery, settings, turn) },
    finish: (running, entry) => running.judge(entry),
  )

  contest.best.puzzle
}

type Entry { turn: Size, puzzle: Puzzle? }

fn Entry.score(self) -> Int { @puzzle?.unrivaled_count() else -1 }

// Attempts start in turn, but finish in any order.
type Contest {
  turns: Size,
  perfect_score: Size,
  started: Size = 0,
  best: Entry = Entry { turn: 0, puzzle: none },
}

// Only an earlier attempt can beat a perfect one, and those have all been started.
fn Contest.next_turn(edit self) -> Size? {
  if @started == @turns or @best.score() == @perfect_score { return none }
  @started += 1
  @started - 1
}

fn Contest.judge(edit self, take entry: Entry) {
  if (entry.score(), -entry.turn) > (@best.score(), -@best.turn) { @best = entry }
}

// Returns the cards that no printed answer uses, which can only mislead.
pub fn Puzzle.spare_cards(self) -> List<Int> {
  used = Set.of(@challenges.flat_map(made => made.answer.map(layer => Int(layer.card))))
  List.filled_by(@deck.size, index => index).filter(index => not used.has(index))
}

// Returns the challenges that aren't what was demanded.
pub fn Puzzle.misses(self) -> List<Challenge> { @challenges.filter(made => not made.meets_demand) }

// Counts the challenges that have as few answers as their pictures allow.
fn Puzzle.unrivaled_count(self) -> Int { @challenges.count(made => made.uniqueness.is_unrivaled()) }

fn attempt(gallery: Gallery, settings: Settings, turn: Size) -> Puzzle? {
  claim if result is some(puzzle) { puzzle.has_every_picture(gallery) }
  claim if result is some(puzzle) {
    puzzle.deck.size == settings.cards and every piece in puzzle.deck { quality.is_balanced(piece) }
  }

  deepest: Depth = min(max_depth, settings.cards) - turn / settings.attempts
  number = turn % settings.attempts
  var rng = random.stream(settings.seed, number * max_depth + deepest)
  (originals, sources) = pictures.merge_turned_copies(gallery)
  depths = rising_depths(originals.pictures.size, deepest)
  sketch = anneal.anneal(originals, settings.cards, depths, settings.passes, edit rng)
  if sketch.faults() > 0 { return none }

  deck = rivals.finish(sketch, settings.changes, edit rng)
  if deck.size != settings.cards or not deck.all(piece => quality.is_balanced(piece)) {
    panic("a deck has the wrong number of cards or windows")
  }

  answers = sketch.goals.map(goal => answer_for(deck, gallery.size, goal))
  var challenges = List<Challenge>()
  for i, picture in gallery.pictures {
    invariant challenges.size == i
    invariant every k in 0..i {
      challenges[k].picture == gallery.pictures[k] and challenges[k].is_true_of(deck, gallery.size)
    }

    answer = stack.turned(answers[sources[i].original], sources[i].quarters)
    challenges.push(Challenge.new(deck, gallery.size, picture, answer))
  }

  Puzzle.new(gallery.size, deck, challenges)
}

fn answer_for(deck: [Card], size: Grid, goal: Goal) -> Stack {
  claim quality.is_shared_fairly(deck, goal.plan, size)

  if not quality.is_shared_fairly(deck, goal.plan, size) {
    panic("a planned card shows too little")
  }

  challenge.easiest_answer(deck, size, goal.picture, goal.plan)
}

// Spreads the pictures evenly from two cards up to `deepest`, which the last always gets.
fn rising_depths(count: Size, deepest: Depth) -> List<Depth> {
  List.filled_by(count, i => deepest - (count - 1 - i) * (deepest - 1) / count)
}

// The plain version, which tests compare the program with, seed for seed. It has to follow any
// change to the rules, but mustn't share the code that it checks.
//
// Designs a puzzle: makes many decks on all cores, and keeps the best.
import parallel
import random
import ./anneal
import ../challenge { Challenge }
import ../draft { Depth, max_depth }
import ../paint { Paint }
import ../pictures { Gallery, Picture }
import ../puzzle { Puzzle }
import ./rivals
import ../settings { Settings }
import ../stack

// The deck without demands is kept if it meets them. Otherwise it's the first of all those found
// that satisfies the most pictures, and then has the most unrivaled challenges.
pub fn design(gallery: Gallery, settings: Settings) -> Puzzle? {
  found = search(gallery, settings, false)
  var best = try found.first()
  for puzzle in found {
    if unrivaled_count(puzzle) > unrivaled_count(best) { best = puzzle }
  }

  if satisfied_count(best) == gallery.pictures.size { return best }
  best = found[0]
  for puzzle in found + search(gallery, settings, true) {
    gained = satisfied_count(puzzle) - satisfied_count(best)
    if gained > 0 or (gained == 0 and unrivaled_count(puzzle) > unrivaled_count(best)) {
      best = puzzle
    }
  }

  best
}

// Tries deep stacks first, and goes on only while there's something left to wish for.
fn search(gallery: Gallery, settings: Settings, heeds_demands: Bool) -> List<Puzzle> {
  var found = List<Puzzle>()
  for deepest in reverse 2..min(max_depth, settings.cards) + 1 {
    made = parallel.filled_by(
      settings.attempts,
      number => attempt(gallery, settings, heeds_demands, deepest, number),
    )
    for outcome in take made {
      puzzle = outcome else continue
      found.push(puzzle)
      if heeds_demands and satisfied_count(puzzle) < gallery.pictures.size { continue }
      if unrivaled_count(puzzle) == gallery.pictures.size { return found }
    }
  }

  found
}

// These decks are so small that each answer is the shortest.
fn satisfied_count(puzzle: Puzzle) -> Int {
  puzzle.challenges.count(made => {
    wanted = made.picture.demand
    (wanted.grade is none or wanted.grade == made.grade())
      and (not wanted.is_unique or made.uniqueness is :unique | :symmetric)
  })
}

// Counts the challenges that have as few answers as their pictures allow.
fn unrivaled_count(puzzle: Puzzle) -> Int {
  puzzle.challenges.count(made => made.uniqueness is :unique | :symmetric)
}

fn attempt(
  gallery: Gallery,
  settings: Settings,
  heeds_demands: Bool,
  deepest: Depth,
  number: Size,
) -> Puzzle? {
  skipped = if heeds_demands { settings.attempts } else { 0 }
  var rng = random.stream(settings.seed, (skipped + number) * max_depth + deepest)
  (originals, sources) = merge_turned_copies(gallery)
  var depths = rising_depths(originals.pictures.size, deepest)
  for i, picture in originals.pictures {
    if heeds_demands and picture.demand.grade is some(grade) { depths[i] = grade.stars + 1 }
  }

  sketch = anneal.anneal(originals, settings.cards, depths, settings.passes, edit rng)
  if sketch.faults() > 0 { return none }

  weights =
    originals.pictures.map(one => if heeds_demands and one.demand.is_unique { 8 } else { 1 })
  deck = rivals.finish(sketch, weights, settings.changes, edit rng)
  var challenges = List<Challenge>()
  for i, picture in gallery.pictures {
    goal = sketch.goals[sources[i].original]
    easiest = challenge.easiest_answer(deck, gallery.size, goal.picture, goal.plan)
    answer = stack.turned(easiest, sources[i].quarters)
    challenges.push(Challenge.new(deck, gallery.size, picture, answer))
  }

  challenges.sort_by(made => made.answer.size)
  Puzzle.new(gallery.size, deck, challenges)
}

type Source { original: Size, quarters: Size }

// If one picture is another one turned, as with arrows, each one's stack would be a rival for the
// other. So they share a plan. Returns the pictures that need a plan, and each picture's source.
fn merge_turned_copies(gallery: Gallery) -> (Gallery, List<Source>) {
  var originals = List<Picture>(), known = Map<Paint, Source>(), sources = List<Source>()
  for picture in gallery.pictures {
    if not known.has(picture.paint) {
      for quarters in reverse 0..4 {
        if not gallery.size.allows(quarters) { continue }
        turned = picture.paint.placed(gallery.size, quarters)
        known[turned] = Source { original: originals.size, quarters }
      }

      originals.push(picture)
    }

    sources.push(known.get(picture.paint) else panic("a picture has no source"))
  }

  (Gallery { size: gallery.size, pictures: originals }, sources)
}

// Spreads the pictures evenly from two cards up to `deepest`, which the last always gets.
fn rising_depths(count: Size, deepest: Depth) -> List<Depth> {
  List.filled_by(count, i => deepest - (count - 1 - i) * (deepest - 1) / count)
}

// Designs a puzzle: makes many decks on all cores, and keeps the best.
import cores
import parallel
import random
import ./anneal
import ./card { Card }
import ./census { Weight }
import ./challenge
import ./demand { Demand }
import ./draft { Depth, Goal, max_depth }
import ./grid { Grid }
import ./pictures { Gallery }
import ./puzzle { Puzzle }
import ./quality
import ./rivals
import ./stack { CardCount, Stack }

// The same settings give the same puzzle, on any number of cores.
pub data Settings {
  cards: CardCount,
  seed: Int = 1,
  attempts: Size = 32,     // decks to try for each depth
  passes: Size = 300,      // of annealing, for each deck
  changes: Size = 10_000,  // to get rid of a deck's rivals
}

pub fn Settings.lengthened(self, times: Size) -> Settings {
  Settings { ..self, passes: @passes * times, changes: @changes * times }
}

// Tries each number of cards from `settings.cards` up, and returns the first puzzle that meets
// every demand. Failing that, it returns the closest, or none if no count gave a deck.
pub fn design_fewest(gallery: Gallery, settings: Settings, most_cards: CardCount) -> Puzzle? {
  // Each count in the range is asked for just as it would be alone, and a puzzle that meets the
  // demands is one that a count gave.
  claim before design(given, tried) {
    identical(given, gallery)
      and tried == Settings { ..settings, cards: tried.cards }
      and settings.cards <= tried.cards <= most_cards
  }

  claim if result is some(puzzle) and puzzle.misses().is_empty() {
    any design(_, _) returned made { made is some(found) and identical(found, puzzle) }
  }

  var near_misses = List<Puzzle>()
  for cards in settings.cards..=most_cards {
    if not gallery.fits_on(cards) { continue }
    puzzle = design(gallery, Settings { ..settings, cards }) else continue
    if puzzle.misses().is_empty() { return puzzle }
    near_misses.push(puzzle)
  }

  near_misses.max_by(puzzle => puzzle.rank())
}

// The usual puzzle is the earliest of those with the most unrivaled challenges, in a search that
// ignores demands. Returns that if it meets them all. Otherwise it searches again with them in
// mind, and returns the best that either search found.
//
// Returns none if there's no usual puzzle, whatever is demanded. Otherwise a range could stop at a
// lower count once staff have written down the grades of the deck that they have.
pub fn design(gallery: Gallery, settings: Settings) -> Puzzle? {
  require gallery.fits_on(settings.cards)

  found = search(gallery, settings, :usual)
  usual = try found.max_by(puzzle => puzzle.unrivaled_count())
  if usual.misses().is_empty() { return usual }
  (found + search(gallery, settings, :demands)).max_by(puzzle => puzzle.rank())
}

// Whether a search heeds the demands. Its puzzles are judged against them either way.
type Aim = usual | demands

// Tries deep stacks first, and returns the puzzles in that order, as far as the first perfect one.
fn search(gallery: Gallery, settings: Settings, aim: Aim) -> List<Puzzle> {
  depth_count = min(max_depth, settings.cards) - 1
  contest = parallel.work_through(
    Contest { aim, turns: depth_count * settings.attempts, perfect_score: gallery.pictures.size },
    at_once: cores.count(),  // An attempt that has been handed out can't be called off.
    next: running => running.next_turn(),
    run: turn => Entry { turn, puzzle: attempt(gallery, settings, aim, turn) },
    finish: (running, entry) => running.judge(entry),
  )

  contest.puzzles()
}

type Entry { turn: Size, puzzle: Puzzle? }

// Attempts start in turn, but finish in any order.
type Contest {
  aim: Aim,
  turns: Size,
  perfect_score: Size,
  started: Size = 0,
  entries: List<Entry> = [],
}

fn Contest.next_turn(edit self) -> Size? {
  if @started >= @turns { return none }
  @started += 1
  @started - 1
}

// Only an earlier attempt can beat a perfect one, and those have all been started.
fn Contest.judge(edit self, take entry: Entry) {
  if entry.puzzle is some(puzzle)
      and puzzle.unrivaled_count() == @perfect_score
      and (@aim is :usual or puzzle.misses().is_empty()) {
    @turns = min(@turns, entry.turn + 1)
  }

  @entries.push(entry)
}

// Attempts after a perfect one are left out, since how many had started depends on the cores.
fn Contest.puzzles(take self) -> List<Puzzle> {
  @entries.sort_by(entry => entry.turn)
  @entries[..@turns].filter_map(entry => entry.puzzle)
}

fn attempt(gallery: Gallery, settings: Settings, aim: Aim, turn: Size) -> Puzzle? {
  claim if result is some(puzzle) { puzzle.has_every_picture(gallery) }
  claim if result is some(puzzle) {
    puzzle.deck.size == settings.cards and every piece in puzzle.deck { quality.is_balanced(piece) }
  }

  deepest: Depth = min(max_depth, settings.cards) - turn / settings.attempts
  number = turn % settings.attempts + if aim is :usual { 0 } else { settings.attempts }
  var rng = random.stream(settings.seed, number * max_depth + deepest)
  (originals, sources) = pictures.merge_turned_copies(gallery)
  demands =
    originals.pictures.map(picture => if aim is :usual { Demand {} } else { picture.demand })
  depths = planned_depths(demands, deepest)
  sketch = anneal.anneal(originals, settings.cards, depths, settings.passes, edit rng)
  if sketch.faults() > 0 { return none }

  weights = demands.map(wanted => rival_weight(wanted))
  deck = rivals.finish(sketch, weights, settings.changes, edit rng)
  if deck.size != settings.cards or not deck.all(piece => quality.is_balanced(piece)) {
    panic("a deck has the wrong number of cards or windows")
  }

  answers = sketch.goals.map(goal => answer_for(deck, gallery.size, goal))
  Puzzle.judged(
    gallery,
    deck,
    sources.map(source => stack.turned(answers[source.original], source.quarters)),
  )
}

fn answer_for(deck: [Card], size: Grid, goal: Goal) -> Stack {
  claim quality.is_shared_fairly(deck, goal.plan, size)

  if not quality.is_shared_fairly(deck, goal.plan, size) {
    panic("a planned card shows too little")
  }

  challenge.easiest_answer(deck, size, goal.picture, goal.plan)
}

// A picture that has to be unique may get rid of its rivals at the cost of a few for the others.
fn rival_weight(wanted: Demand) -> Weight {
  if wanted.is_unique { 8 } else { 1 }
}

// The pictures that demand no grade get shallower as `deepest` does, which makes room for the rest.
fn planned_depths(demands: [Demand], deepest: Depth) -> List<Depth> {
  rising = rising_depths(demands.size, deepest)
  List.filled_by(demands.size, i => demands[i].grade?.cards else rising[i])
}

// Spreads the pictures evenly from two cards up to `deepest`, which the last always gets.
fn rising_depths(count: Size, deepest: Depth) -> List<Depth> {
  List.filled_by(count, i => deepest - (count - 1 - i) * (deepest - 1) / count)
}

// Chooses the puzzle to print, from those that the searches find on each number of cards.
import ./contest
import ./pictures { Gallery }
import ./puzzle { Puzzle }
import ./settings { Settings }
import ./stack { CardCount }

// Tries each number of cards from `settings.cards` up, and returns the first puzzle that meets
// every demand. Failing that, it returns the closest, or none if no count gave a deck.
pub fn design_fewest(gallery: Gallery, settings: Settings, most_cards: CardCount) -> Puzzle? {
  // Each count in the range is asked for just as it would be alone, and a puzzle that meets the
  // demands is one that a count gave.
  claim before design(given, tried) {
    identical(given, gallery)
      and tried == Settings { ..settings, cards: tried.cards }
      and settings.cards <= tried.cards <= most_cards
  }

  claim if result is some(puzzle) and puzzle.misses().is_empty() {
    any design(_, _) returned made { made is some(found) and identical(found, puzzle) }
  }

  var near_misses = List<Puzzle>()
  for cards in settings.cards..=most_cards {
    if not gallery.fits_on(cards) { continue }
    puzzle = design(gallery, Settings { ..settings, cards }) else continue
    if puzzle.misses().is_empty() { return puzzle }
    near_misses.push(puzzle)
  }

  near_misses.max_by(puzzle => puzzle.rank())
}

// The usual puzzle is the earliest of those with the most unrivaled challenges, in a search that
// ignores demands. Returns that if it meets them all. Otherwise it searches again with them in
// mind, and returns the best that either search found.
//
// Returns none if there's no usual puzzle, whatever is demanded. Otherwise a range could stop at a
// lower count once staff have written down the grades of the deck that they have.
pub fn design(gallery: Gallery, settings: Settings) -> Puzzle? {
  require gallery.fits_on(settings.cards)

  found = contest.search(gallery, settings, :usual)
  usual = try found.max_by(puzzle => puzzle.unrivaled_count())
  if usual.misses().is_empty() { return usual }
  (found + contest.search(gallery, settings, :demands)).max_by(puzzle => puzzle.rank())
}

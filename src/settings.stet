// What a search is asked for, apart from the pictures.
import ./stack { CardCount }

// The same settings give the same puzzle, on any number of cores.
pub data Settings {
  cards: CardCount,
  seed: Int = 1,
  attempts: Size = 32,     // decks to try for each depth
  passes: Size = 300,      // of annealing, for each deck
  changes: Size = 10_000,  // to get rid of a deck's rivals
}

pub fn Settings.lengthened(self, times: Size) -> Settings {
  Settings { ..self, passes: @passes * times, changes: @changes * times }
}

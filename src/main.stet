// windowcards PICTURES --cards N[-M] --out FILE [--ink P=#8b5a2b]...
import cli
import io
import ./counts { Counts }
import ./designer
import ./inks { Choices, Palette }
import ./lookalikes
import ./messages { report }
import ./pictures
import ./puzzle { Puzzle }
import ./settings { Settings }
import ./sheets

type Effort = Int where 1 <= it <= 1000

// Designs cards with windows, which show each picture when they're stacked in the right way.
data Options {
  file: cli.File,
  cards: Counts,       // how many cards the deck has, from 2 to 26, or a range to try such as 6-12
  out: cli.File,       // the HTML file to print
  seed: Int = 1,       // another seed gives another deck
  effort: Effort = 1,  // search this many times as long
  ink: Choices,        // print a letter in another ink, as in P=#8b5a2b
}

Options is cli.Cli {
  file as "PICTURES", cards as "-c --cards N", out as "-o --out", ink as "--ink LETTER=#RRGGBB"
}

fn main() -> u8 {
  // The designer gets all the pictures that were read, and the cards and seed that were asked for.
  claim before designer.design_fewest(given, _, _) {
    any pictures.parse(source, _) returned parsed {
      identical(parsed, given) and any io.read_text(_) returned file { file == source }
    }
  }

  claim before designer.design_fewest(_, settings, most_cards) {
    any cli.read<Options>(_, _, _, _, _) returned asked {
      settings.cards == asked.cards.lowest
        and most_cards == asked.cards.highest
        and settings.seed == asked.seed
    }
  }

  // It only searches once it has looked for the folder that it will save in.
  claim before designer.design_fewest(_, _, _) { check_folder returned _ }
  claim before save_pages(out, _, _) { check_folder(out) returned _ }

  // All that it writes is the designer's puzzle, and never over the pictures.
  claim never uses files except [files.read, save_pages]
  claim before save_pages(_, saved, _) {
    any designer.design_fewest(_, _, _) returned made {
      made is some(puzzle) and identical(puzzle, saved)
    }
  }

  claim before save_pages(out, _, _) {
    any io.read_text(input) returned _ { io.is_same_file(input, out) returned false }
  }

  claim before save_pages(_, _, used) {
    any cli.read<Options>(_, _, _, _, _) returned asked { identical(used.choices, asked.ink) }
  }

  // It only lists challenges once their pages are saved, and never hides a save that failed.
  claim before messages.summary(listed, _) {
    any save_pages(_, saved, _) returned _ { identical(saved, listed) }
  }

  claim if result == 0 { save_pages never failed }

  // A run that gets past its options, as --help doesn't, only succeeds by saving the pages.
  claim if result == 0 { save_pages returned _ or cli.report called }

  options = cli.read<Options>(messages.program) catch e { return cli.report(e) }
  text = io.read_text(options.file.path()) catch e { return report(:unreadable_pictures(e)) }
  gallery = pictures.parse(text, options.cards.highest) catch e { return report(:bad_pictures(e)) }

  out = options.out.path()
  is_input = io.is_same_file(options.file.path(), out) catch e { return report(:unusable_out(e)) }
  if is_input { return report(:out_is_pictures) }
  check_folder(out) catch e { return report(:unusable_out(e)) }

  settings = Settings { cards: options.cards.lowest, seed: options.seed }.lengthened(options.effort)
  puzzle =
    designer.design_fewest(gallery, settings, options.cards.highest) else return report(:no_deck)
  if not puzzle.misses().is_empty() { return report(:missed_demands(puzzle)) }

  palette = Palette { choices: options.ink }
  spoiled = lookalikes.spoiled(puzzle, palette)
  if not spoiled.is_empty() { return report(:spoiled_by_inks(palette, spoiled)) }

  save_pages(out, puzzle, palette) catch e { return report(:failed_save(e)) }
  Console.print(messages.summary(puzzle, options.cards))
  0
}

// Fails if the folder that's to hold the pages isn't there. Any other trouble is left to the save,
// since a pipe or a device may work though its folder can't be opened.
fn check_folder(out: Path) {
  // The limits only let the program see `out`, and this is the one way to ask about its folder.
  if FileInfo.open_parent(out, :read) is :failed(reason) and reason is :missing | :not_folder {
    fail io.error(out, reason)
  }

  // With a slash at its end, the whole path names a folder.
  if out.display().ends_with("/") and io.stat(out) is none { fail io.error(out, :missing) }
}

fn save_pages(out: Path, puzzle: Puzzle, palette: Palette) {
  // A deck that misses a demand is never written.
  proved require every made in puzzle.challenges { made.is_as_demanded(puzzle.deck, puzzle.size) }

  // Nor is one whose marks or demanded grades would be false in these inks.
  proved require every made in puzzle.challenges {
    lookalikes.holds_in_ink(made, puzzle.deck, puzzle.size, palette)
  }

  // This replaces a file whole or not at all, and writes to a pipe or a device in order.
  claim never uses files except [io.save_or_print]
  claim before io.save_or_print(path, _) { path is some(named) and identical(named, out) }
  claim before sheets.write(drawn, used, _) {
    identical(drawn, puzzle) and identical(used, palette)
  }

  // It only returns once the save has succeeded.
  claim if succeeds { io.save_or_print returned _ }
  claim if succeeds { sheets.write returned _ }

  io.save_or_print(out, add => sheets.write(puzzle, palette, add))
}

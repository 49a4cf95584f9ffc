// What the program says on the terminal, and the exit code that goes with each failure.
import io
import system
import unicode
import ./challenge { Challenge }
import ./counts { Counts }
import ./inks { Palette }
import ./pictures { ParseError }
import ./puzzle { Puzzle }
import ./stack

pub const program = "windowcards"

// The ways in which a run with valid options can fail, in the order of main's steps.
pub type Failure =
  | unreadable_pictures(io.Error)
  | bad_pictures(ParseError)
  | out_is_pictures
  | unusable_out(io.Error)  // A check before the search has shown that the save would fail.
  | no_deck
  | missed_demands(Puzzle)
  | spoiled_by_inks(Palette, List<Challenge>)
  | failed_save(io.Error)

// Says what went wrong, and returns the exit code.
pub fn report(failure: Failure) -> u8 {
  claim result != 0

  match failure {
    :unreadable_pictures(e) => report_line(2, "{e}")
    :bad_pictures(e) => report_line(2, "line {e.line_number}: {e.problem.message}")
    :out_is_pictures => report_line(2, "--out would overwrite the pictures")
    :unusable_out(e) | :failed_save(e) => report_line(3, "can't save the pages: {e}")
    :no_deck => report_line(1, "no deck was found; try more --cards, or more --effort")
    :missed_demands(closest) => report_lines(1, shortfall(closest))
    :spoiled_by_inks(palette, spoiled) => report_lines(2, confusion(palette, spoiled))
  }
}

fn report_line(exit_code: u8, line: LogLine) -> u8 {
  claim result == exit_code

  io.report(exit_code, "{system.unquoted_line(program)}: {line}")
}

fn report_lines(exit_code: u8, text: Str) -> u8 {
  claim result == exit_code

  io.print_error("{program}: {text}")
  exit_code
}

fn shortfall(puzzle: Puzzle) -> Text {
  var text = "none of the decks that were found meets every demand; "
    + "the closest has {puzzle.deck.size} cards, and fails these:"
  for made in puzzle.misses() {
    text.add("\n  {made.picture.name}: got {made.grade().name}, {made.uniqueness.label}")
  }

  text
}

fn confusion(palette: Palette, spoiled: [Challenge]) -> Text {
  groups = palette.shared().map(group => group.map(color => "`{Char(color.letter)}`").join(" and "))
  var text = "--ink gives one ink to {groups.join(", and one to ")}, "
    + "so other stacks may show these pictures; give each letter its own:"
  for made in spoiled { text.add("\n  {made.picture.name}") }
  text
}

// Lists the challenges of a puzzle that has been saved.
pub fn summary(puzzle: Puzzle, asked: Counts) -> Text {
  var rows: List<List<Text>> = [["", "picture", "grade", "answer", "mark"]]
  for index, made in puzzle.challenges {
    answer = made.answer.map(layer => layer.label()).join(" on ")
    rows.push(["{index + 1}", made.picture.name, made.grade().name, answer, made.uniqueness.label])
  }

  var text: Text = unicode.format_table(rows, [:right]).trim_end()
  spares = puzzle.spare_cards().map(index => stack.card_name(index))
  if not spares.is_empty() { text.add("\nIn none of these answers: {spares.join(", ")}") }
  if asked.is_range { text.add("\nCards: {puzzle.deck.size}") }
  text
}

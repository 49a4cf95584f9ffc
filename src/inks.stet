// What --ink takes, and the ink that each color is then printed in.
import ./paint { Color }

// One use of the option, such as P=#8b5a2b. The ink is kept in lower case, as the usual ones are.
pub type Choice { color: Color, ink: Text }

pub Choice is Shown {
  fn text(self) -> Text { "{Char(@color.letter)}={@ink}" }
}

pub Choice is FromText {
  misfit = "must be one of R O Y G B P K or a period, then =# and six hex digits, as in P=#8b5a2b"

  fn read(text: Str) -> Choice? {
    (name, some(ink)) = text.cut('=') else return none
    [letter] = name.bytes else return none
    digits = try ink.strip_prefix("#")
    if digits.size != 6 or digits.parse_digits(16) is none { return none }
    Choice { color: try paint.color_for(letter), ink: ink.lower_ascii() }
  }
}

pub type Choices = List<Choice> where names_each_once(it), "names a letter twice"

fn names_each_once(choices: [Choice]) -> Bool {
  Color.all.all(color => choices.count(choice => choice.color == color) <= 1)
}

// The default has the usual inks.
pub data Palette { choices: Choices = [] }

pub fn Palette.ink(self, color: Color) -> Str {
  claim every choice in @choices {
    if choice.color == color { result == choice.ink }
  }

  claim if @choices.all(choice => choice.color != color) { result == color.usual_ink }

  for choice in @choices {
    if choice.color == color { return choice.ink }
  }

  color.usual_ink
}

// Returns the first color with the same ink, which stands for all those that look like it.
pub fn Palette.lookalike(self, color: Color) -> Color {
  claim @ink(result) == @ink(color)

  Color.all.first_where(other => @ink(other) == @ink(color)) else panic("a color has no ink")
}

// Returns each group of colors that share an ink.
pub fn Palette.shared(self) -> List<List<Color>> {
  claim if result.is_empty() {
    every one: Color {
      every other: Color {
        if @ink(one) == @ink(other) { one == other }
      }
    }
  }

  groups = Color.all.map(first => Color.all.filter(color => @lookalike(color) == first))
  groups.filter(group => group.size > 1)
}

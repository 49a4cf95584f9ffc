import ./demand { Grade }

fn expect_refused(text: Str, line_number: Int, problem: Problem) {
  _ = parse(text) catch error {
    expect error == ParseError { line_number, problem }
    return
  }

  expect false
}

fn demands_in(text: Str) -> List<Text> {
  parse(text).pictures.map(picture => {
    mark = if picture.demand.is_unique { " unique" } else { "" }
    "{picture.name}={picture.demand.grade?.name else ""}{mark}"
  })
}

// Rows and colors

test "it reads names and colors, and skips comments and blank lines" {
  gallery = parse("\u{feff}# Flags\r\nOld flag:\r\n  .RO\r\n  YGB\r\n\r\nNight :\nPKK\nKKK")
  expect gallery.size == Grid { width: 3, height: 2 }
  expect gallery.pictures.map(picture => picture.name) == ["Old flag", "Night"]
  expect [0, 1, 2, 8, 9, 10].map(cell => gallery.pictures[0].paint.color(cell))
    == [:white, :red, :orange, :yellow, :green, :blue]
  expect [0, 1].map(cell => gallery.pictures[1].paint.color(cell)) == [:purple, :black]
}

type Faces = List<[Color; 64]> where 1 <= it.size <= 4

test "every picture is read in order, with each color where it was written" (
  size: Grid,
  faces: Faces,
) {
  var text = ""
  for number, colors in faces {
    text.add("picture {number}:\n")
    for row in 0..size.height {
      for column in 0..size.width { text.push(colors[8 * row + column].letter) }
      text.add("\n")
    }
  }

  gallery = parse(text)
  expect gallery.size == size and gallery.pictures.size == faces.size
  for number, picture in gallery.pictures {
    expect picture.name == "picture {number}"
    for cell in 0..64 {
      is_inside = cell / 8 < size.height and cell % 8 < size.width
      expect picture.paint.color(cell) == if is_inside { faces[number][cell] } else { :white }
    }
  }
}

test "each mistake is reported with its line" {
  expect_refused("# nothing", 1, :no_pictures)
  expect_refused("\nRR\nRR", 2, :no_name)
  expect_refused(" :\nRR\nRR", 1, :no_name)
  expect_refused("\u{a0}:\nRR\nRR", 1, :no_name)
  expect_refused("a:\nRR\nRR\na:\nGG\nGG", 4, :repeated_name)
  expect_refused("a:\nRR\nRé", 3, :unknown_color)
  expect_refused("a:\nRR\nRRR", 3, :ragged)
  expect_refused("a:\nRR\nRR\nb:\nRRR\nRRR", 4, :different_size)
}

test "a picture that's too small or too large is refused" {
  rows = each("", "RR", "R\nR", "RRRRRRRRR\nRRRRRRRRR", "RR\nRR\nRR\nRR\nRR\nRR\nRR\nRR\nRR")
  expect_refused("a:\n{rows}", 1, :bad_size)
}

test "damaged input is read or refused, and never panics" (position: u8, byte: u8) {
  var input = copy "a:\nRG\nB.\n\nb:\nKK\nYY\n".bytes
  input[Int(position) % input.size] = byte
  _ = parse(input.utf8_lossy()) catch error { expect 1 <= error.line_number <= 8 }
}

// Names

// A name is made of pieces that mean something else to the reader, and then a number of its own.
table Piece | text: Str {
  hash      | "#"
  space     | " "
  colon     | ":"
  row       | "RG"
  word      | "Boat"
}

data Written { pieces: List<Piece>, cells: [Color; 4], is_after_comment: Bool, has_comment: Bool }

// So few rows make a picture of a legal size even if several run together.
type File = List<Written> where 1 <= it.size <= 4

test "whatever its name, a picture is read as it was written, or refused at that name" (
  file: File,
) {
  var text = "", expected = List<Picture>(), refusable = List<Int>()
  for number, written in file {
    name = "{written.pieces.map(piece => piece.text).join("")}{number}"
    if written.is_after_comment { text.add("# The next one:\n\n") }
    text.add("{name}:\n")
    if name.trim().starts_with("#") { refusable.push(text.count("\n")) }
    if written.has_comment { text.add("# Note: a comment\n\n") }

    var painted = Paint {}
    for i, color in written.cells {
      painted.set(grid.cell_at(i / 2, i % 2), color)
      text.push(color.letter)
      if i % 2 == 1 { text.add("\n") }
    }

    expected.push(Picture { name: name.trim(), paint: painted })
  }

  gallery = parse(text) catch error {
    expect refusable.has(error.line_number)
    return
  }

  expect gallery == Gallery { size: Grid { width: 2, height: 2 }, pictures: expected }
}

expect demands_in(
  "Room 2: Boat: easy\nRG\nBY\nhard:unique  expert \nKK\nKR\nTree: hard hat:\nGG\nGK"
) == ["Room 2: Boat=easy", "hard=expert unique", "Tree: hard hat="]

table Word | text: Str | is_demand: Bool {
  easy     | "easy"    | true
  medium   | "MEDIUM"  | true
  hard     | "Hard"    | true
  expert   | "expert"  | true
  only     | "uNique"  | true
  hat      | "hat"     | false
  longer   | "hardy"   | false
  number   | "2"       | false
}

type Phrase = List<Word> where it.size <= 3
type Phrases = List<Phrase> where it.size <= 3

test "wherever a demand is written after a colon, it's obeyed or refused" (
  first: Word,
  after_colons: Phrases,
  grade: Grade,
) {
  gap = each("", " ", " \t")
  phrases = after_colons.map(words => words.map(word => word.text).join(" {gap}"))
  name = first.text + phrases.map(phrase => "{gap}:{gap}{phrase}").join("")
  text = "a:\nRR\nRR\n{name}: {grade.name}\nRG\nBY"
  if after_colons.any(words => not words.is_empty() and words.all(word => word.is_demand)) {
    expect parse(text) fails ParseError { line_number: 4, .. }
  } else {
    expect demands_in(text) == ["a=", "{name.trim()}={grade.name}"]
  }
}

// Demands

test "a demand holds for each turned copy, before it or after, but not for a mirror image" {
  expect demands_in("a:\nRG\nBY\nb: hard\nBR\nYG\nc: unique\nRG\nBY\nd: easy\nGR\nYB")
    == ["a=hard unique", "b=hard unique", "c=hard unique", "d=easy"]
  expect demands_in("a: hard\nRGB\nKKK\nb: hard\nKKK\nBGR") == ["a=hard", "b=hard"]
}

test "each mistake in a demand is reported with its line" {
  expect_refused(
    "a:\nRR\nRR\nb: {each("tricky", "easy easy", "easy hard")}\nRG\nBY",
    4,
    :bad_demand,
  )
  expect_refused("Tree: hard:\nRR\nRR", 1, :demand_in_name)
  expect_refused(": hard\nRR\nRR", 1, :no_name)
  expect_refused("a: hard\nRR\nRR\na: hard\nGG\nGG", 4, :repeated_name)
  expect_refused("a:\nRG\nBY\nb: easy\nBR\nYG\nc:\nRG\nBY\nd: hard\nYB\nGR", 10, :other_grade)
}

test "a grade that needs more cards is refused where it was written, and not at a copy" {
  (grade, cards) = each(("medium", 3), ("hard", 4), ("expert", 5))
  text = "a:\nRG\nBY\nb: {grade}\nRG\nBY"
  expect parse(text, cards).pictures.size == 2
  expect parse(text, cards - 1) fails ParseError { line_number: 4, problem: :too_few_cards }
}

// Comments

test "a row or a whole picture can be commented out" {
  expect parse("Boat:\n.K\n# RR\nOO\n# Fish:\n# BO\n# OB\nSun:\nYY\nYY\n# To do:")
    == parse("Boat:\n.K\nOO\nSun:\nYY\nYY")
}

test "a picture whose name begins with # isn't joined to the one before it" {
  expect_refused("Boat:\n.K\nOO\n\n#2 Fish:\nBO\nOB", 5, :split_rows)
}

test "a comment that ends with a demand is only refused if a row comes next" {
  comment = each("# Fish: hard", "#2: Fish:unique", "# Fish: unique easy")
  expect_refused("Boat:\n.K\nOO\n{comment}\n\nBO\nOB", 4, :split_rows)
  expect_refused("Boat:\n{comment}\n\nBO\nOB", 2, :hidden_name)
  expect parse("{comment}\nBoat:\n# Note: this is hard\n.K\nOO\n{comment}")
    == parse("Boat:\n.K\nOO")
}

test "the last comment that ends as a name does is blamed, or else the first with a colon" {
  expect_refused("a:\nRG\n# b:\n# c: easy\n# To do: d\nBY", 4, :split_rows)
  expect_refused("a:\nRG\n# b\n# Note: c\n# To do: d\nBY", 4, :split_rows)
  expect_refused("a:\n# b:\n# c: easy\n# To do: d\nRG\nBY", 3, :hidden_name)
  expect_refused("# a:\nRG\nBY", 1, :hidden_name)
}

table Aside | text: Str              | has_colon: Bool | ends_as_name: Bool {
  blank     | " "                    | false           | false
  plain     | "# Tree"               | false           | false
  row       | "#RG"                  | false           | false
  name      | "# Tree:"              | true            | true
  demand    | "#2: Tree: hard"       | true            | true
  capital   | "# Tree: Hard"         | true            | false
  note      | "  # Note: see: above" | true            | false
}

type Gap = Int where 0 <= it <= 6
type Asides = List<(Gap, Aside)> where it.size <= 4

test "wherever comments are, they're skipped, or one that may hide a name is refused" (
  asides: Asides,
) {
  lines = ["a:", "RG", "BY", "b: easy", "KK", "OP", ""]
  is_row = [false, true, true, false, true, true, false]
  var text = "", suspects = List<Int>()
  for gap, next in lines {
    for (_, aside) in asides.filter(((at, _)) => at == gap) {
      text.add("{aside.text}\n")
      is_between_rows = gap > 0 and is_row[gap - 1] and is_row[gap]
      if (aside.has_colon and is_between_rows) or (aside.ends_as_name and is_row[gap]) {
        suspects.push(text.count("\n"))
      }
    }

    text.add("{next}\n")
  }

  gallery = parse(text) catch error {
    expect suspects.has(error.line_number)
    return
  }

  expect suspects.is_empty() and gallery == parse(lines.join("\n"))
}

import ./demand { Demand, Grade }
import ./grid { Grid }
import ./model { plains }
import ./plain/designer as plain
import ./sheets

const museum: Str = embed "../demo/museum.txt"

type Several = Int where 1 <= it <= 6
type Demands = List<Demand> where 1 <= it.size <= 4

fn quick(cards: CardCount, seed: Int = 1) -> Settings {
  Settings { cards, seed, attempts: 3, passes: 30, changes: 500 }
}

// Goes through the reader, so that turned copies share their demands. Returns none if they clash.
fn with_demands(gallery: Gallery, demands: [Demand]) -> Gallery? {
  var text = ""
  for i, picture in gallery.pictures {
    mark = if demands[i].is_unique { "unique" } else { "" }
    text.add("{picture.name}: {demands[i].grade?.name else ""} {mark}\n")
    for row in model.rows_of(gallery.size, picture.paint) {
      for color in row {
        text.push(color?.letter else panic("a picture has no windows"))
      }

      text.add("\n")
    }
  }

  pictures.parse(text) catch pictures.ParseError { problem: :other_grade, .. } { return none }
}

// One number of cards

test "at every size, the answers and their marks agree with trying every stack" {
  set_time_limit(120s)
  size = Grid { width: each(2..=8), height: each(2..=8) }
  gallery = model.noise(size, 2, size.area())
  puzzle = design(gallery, quick(3)) else panic("no deck was found")
  expect puzzle.deck.size == 3 and puzzle.challenges.size == 2
  for picture in gallery.pictures {
    made = puzzle.challenges.first_where(one => one.picture == picture) else panic("it's lost")
    answers = model.answers(puzzle.deck, picture.paint)
    expect answers.has(made.answer)
    expect made.uniqueness == if answers.size == 1 { :unique } else { :several }
  }
}

test "a roomy deck has a unique challenge of every grade" {
  puzzle = design(model.noise(Grid { width: 6, height: 6 }, 4, 0), quick(5)) else panic("no deck")
  expect puzzle.challenges.map(made => made.grade()) == [:easy, :medium, :hard, :expert]
  expect puzzle.challenges.all(made => made.uniqueness is :unique)
}

test "five plain colors need more cells than two cards have" {
  expect design(pictures.parse(plains), quick(2)) is none
}

test "the seed decides the deck" {
  gallery = model.noise(Grid { width: 4, height: 4 }, 2, 0)
  expect design(gallery, quick(3, 7))?.deck == design(gallery, quick(3, 7))?.deck
  expect design(gallery, quick(3, 7))?.deck != design(gallery, quick(3, 8))?.deck
}

test "small pictures that look alike are left with no rivals" {
  gallery = pictures.parse("corner:\nRRR\nR..\nR..\ncross:\n.R.\nRRR\n.R.")
  puzzle = design(gallery, Settings { cards: 3, attempts: 8, passes: 40 }) else panic("no deck")
  [corner, cross] = puzzle.challenges else panic("there are two pictures")
  expect model.answers(puzzle.deck, corner.picture.paint).keys() == [corner.answer]

  // The cross looks the same from all four sides, so its whole stack can be turned.
  turns = model.turns_of(cross.answer)
  expect model.answers(puzzle.deck, cross.picture.paint) == Set.of(turns)
  expect corner.uniqueness == :unique and cross.uniqueness == :symmetric
  expect cross.grade() == :medium
}

test "more cards than the pictures need don't make the stacks shallow" {
  set_time_limit(120s)
  settings = Settings { cards: 12, attempts: 3, passes: 60 }
  puzzle = design(pictures.parse(museum), settings) else panic("no deck")
  expect puzzle.challenges.map(made => made.answer.size) == [2, 2, 3, 3, 4, 4, 5, 5]
  expect puzzle.challenges.all(made => made.uniqueness is :unique)
}

test "pictures that are turns of one another share a stack, and each is unique" {
  gallery = pictures.parse("up:\n.R.\nGGG\n.B.\nright:\n.G.\nBGR\n.G.\nup again:\n.R.\nGGG\n.B.")
  puzzle = design(gallery, Settings { cards: 3, attempts: 8, passes: 40 }) else panic("no deck")
  [up, right, again] = puzzle.challenges else panic("there are three pictures")
  expect right.answer == stack.turned(up.answer, 1) and again.answer == up.answer
  expect puzzle.challenges.all(made => made.uniqueness is :unique)
  expect up.answer.size == 3
}

// So few cells leave room for shorter answers than the planned ones, and often for several.
test "a turned copy shares its picture's stack even where a shorter one turns up" {
  gallery =
    pictures.parse("a:\nK.\n..\nb:\nKK\n..\nc:\nKK\nK.\nb turned:\n.K\n.K\nc turned:\n.K\nKK")
  puzzle = design(gallery, quick(8, each(1..=6))) else panic("no deck")
  answers = Map.of(puzzle.challenges, made => (made.picture.name, made.answer))
  expect answers.get("b turned") == stack.turned(answers.get("b") else [], 1)
  expect answers.get("c turned") == stack.turned(answers.get("c") else [], 2)
}

test "demands can turn the usual order of grades around, and each picture keeps its own" {
  demands = Grade.all.reversed().map(grade => Demand { grade, is_unique: true })
  gallery =
    with_demands(model.noise(Grid { width: 6, height: 6 }, 4, 0), demands) else panic("they clash")
  puzzle = design(gallery, quick(5)) else panic("no deck")
  expect puzzle.challenges.map(made => made.picture) == gallery.pictures.reversed()
  expect puzzle.challenges.map(made => made.answer.size) == [2, 3, 4, 5]
  expect puzzle.misses().is_empty()
}

// Ranges

test "a range gives the puzzle of the first count that has one" {
  gallery = pictures.parse(plains)
  expect design_fewest(gallery, quick(2), 3) is none
  expect design(gallery, quick(4)) is some(puzzle)
    and design_fewest(gallery, quick(2), each(4, 26)) == puzzle
}

test "a range passes over the counts that are too small for a grade" {
  gallery = pictures.parse("Boat: hard\n.KR.\n.KRR\nOOOO\nBOOB")
  expect design(gallery, quick(4)) is some(puzzle)
    and puzzle.misses().is_empty()
    and design_fewest(gallery, quick(2), 9) == puzzle
}

test "a range goes on past a deck that misses a demand, and keeps the closest of any count" {
  // Four cells can't show five cards, so the dot is always missed.
  gallery =
    pictures.parse("a: unique\nK.\n..\nb: unique\nKK\n..\nc: unique\nKK\nK.\nDot: expert\nRG\nBY")
  alone = [5, 6, 7, 8].filter_map(cards => design(gallery, quick(cards)))
  closest = design_fewest(gallery, quick(2), 8) else panic("no deck")
  expect alone.has(closest) and alone.all(other => other.misses().size >= closest.misses().size)
  expect closest.misses().any(made => made.picture.name == "Dot")
}

test "a range gives its first count that works, or else the closest of any count" (
  size: Grid,
  demands: Demands,
  seed: Int,
) {
  gallery = with_demands(model.icons(size, demands.size, seed), demands) else return
  settings = Settings { cards: 2, seed, attempts: 1, passes: 4, changes: 60 }
  fewest = demands.map(wanted => wanted.grade?.cards else 2).max() else 2
  alone = List
    .filled_by(8 - fewest, i => design(gallery, Settings { ..settings, cards: fewest + i }))
    .filter_map(puzzle => puzzle)
  chosen = design_fewest(gallery, settings, 7)
  expect (chosen is none) == alone.is_empty()
  if alone.first_where(puzzle => puzzle.misses().is_empty()) is some(first) {
    expect chosen == first
  } else if chosen is some(closest) {
    expect alone.has(closest) and alone.all(other => other.misses().size >= closest.misses().size)
  }
}

test "writing down what a range gave changes neither its count nor its pages" (
  size: Grid,
  count: Several,
  seed: Int,
) {
  gallery = model.icons(size, count, seed)
  settings = Settings { cards: 2, seed, attempts: 2, passes: 4, changes: 60 }
  had = design_fewest(gallery, settings, 8) else return
  demands = gallery.pictures.map(picture => {
    made = had.challenges.first_where(one => one.picture == picture) else panic("it's lost")
    Demand { grade: made.grade(), is_unique: made.uniqueness is :unique | :symmetric }
  })

  again = design_fewest(with_demands(gallery, demands) else panic("they clash"), settings, 8)
  expect again is some(puzzle)
    and puzzle.misses().is_empty()
    and sheets.document(puzzle) == sheets.document(had)
}

// Against the plain designer

test "any request gives the plain version's puzzle" (
  size: Grid,
  count: Several,
  spare_cards: Several,
  seed: Int,
) {
  gallery = model.icons(size, count, seed)
  settings = Settings { cards: 1 + spare_cards, seed, attempts: 2, passes: 4, changes: 60 }
  expect design(gallery, settings) == plain.design(gallery, settings)
}

test "the demo gives the plain version's puzzle" {
  set_time_limit(120s)
  gallery = pictures.parse(museum)
  expect design(gallery, quick(7)) is some(puzzle) and plain.design(gallery, quick(7)) == puzzle
}

test "any request with demands gives the plain version's puzzle" (
  size: Grid,
  demands: Demands,
  spare_cards: Several,
  seed: Int,
) {
  gallery = with_demands(model.icons(size, demands.size, seed), demands) else return
  cards = (demands.map(wanted => wanted.grade?.cards else 2).max() else 2) + spare_cards - 1
  settings = Settings { cards, seed, attempts: 2, passes: 4, changes: 60 }
  expect design(gallery, settings) == plain.design(gallery, settings)
}

// The pages to print. They make one file, so that cards and answers always come from the same run.
import markup
import ./card { View }
import ./challenge { Challenge }
import ./deck_code
import ./drawing
import ./grid { Cells, Grid }
import ./inks { Palette }
import ./puzzle { Puzzle }

const style: Html = embed "style.html"

const opening = """
  <!doctype html>
  <meta charset="utf-8">
  <title>Window cards</title>

  """

const cards_heading = """
  <section>
  <h1>Cards</h1>
  <p>Print on one side of thick paper. Cut around each card, fold it along the dashed line with the
  colors outside, and glue it shut. Then cut out the crossed squares, through both layers. Leave
  the frame whole.</p>

  """

const challenges_heading = """
  </section>
  <section>
  <h1>Challenges</h1>
  <p>Nearer shapes hide farther ones. Turn, flip and stack some of the cards, with their frames
  lined up, until you see the picture. The table mustn't show through.</p>

  """

const answers_heading = """
  </section>
  <section>
  <h1>Answers</h1>
  <p>The top card comes first. Lay each card so that its label is upright on the top edge. The
  shaded squares with a dot in the middle are hidden by nearer cards.</p>

  """

// Passes the file to `add` a card or a challenge at a time, since all of it can take megabytes.
pub fn write<E>(puzzle: Puzzle, palette: Palette, add: fn([u8]) fails E) {
  code = deck_code.of(puzzle.deck)
  add(opening)
  add(style.text())
  add(cards_heading)
  for index, piece in puzzle.deck { add(drawing.cutout(piece, index, code, palette).text()) }
  add(challenges_heading)
  add(code_notice(code).text())
  for index, made in puzzle.challenges {
    add(challenge_card(puzzle.size, made, index + 1, palette).text())
  }

  add(answers_heading)
  add(code_notice(code).text())
  for index, made in puzzle.challenges { add(answer(puzzle, made, index + 1, palette).text()) }
  add("</section>\n")
}

fn code_notice(code: Str) -> Html {
  """
    <p>Use only cards with the code <b class="code">{code}</b> on their frames.</p>

    """
}

fn challenge_card(size: Grid, made: Challenge, number: Int, palette: Palette) -> Html {
  grade = made.grade()
  """
    <div class="challenge">
    <h2>{number}. {made.picture.name}</h2>
    {target(size, made, palette)}
    <p>{"★".repeat(grade.stars)} {grade.name}, {made.answer.size.with_noun("card", "cards")}</p>
    <p class="mark">{made.uniqueness.label}</p>
    </div>

    """
}

fn answer(puzzle: Puzzle, made: Challenge, number: Int, palette: Palette) -> Html {
  var layers = List<Html>(), covered: Cells = 0
  for level, layer in made.answer {
    view = puzzle.deck[layer.card].view(layer.pose)
    if level > 0 { layers.push(" on ") }
    picture = drawing.thumbnail(puzzle.size, view, covered & view.solid, palette)
    layers.push("<figure>{picture}<figcaption>{layer.label()}</figcaption></figure>")
    covered |= view.solid
  }

  """
    <div class="answer">
    <h2>{number}. {made.picture.name}</h2>
    {layers} = <figure>{target(puzzle.size, made, palette)}<figcaption>picture</figcaption></figure>
    </div>

    """
}

fn target(size: Grid, made: Challenge, palette: Palette) -> Html {
  drawing.thumbnail(size, View { solid: size.cells(), paint: made.picture.paint }, 0, palette)
}

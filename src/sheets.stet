// The pages to print. They make one file, so that cards and answers always come from the same run.
import markup
import ./card { View }
import ./challenge { Challenge }
import ./designer { Puzzle }
import ./drawing
import ./grid { Cells, Grid }

const style: Html = embed "style.html"

pub fn document(puzzle: Puzzle) -> Html {
  var cards = List<Html>(), challenges = List<Html>(), answers = List<Html>()
  for index, piece in puzzle.deck { cards.push(drawing.cutout(piece, index)) }
  for index, made in puzzle.challenges {
    challenges.push(challenge_card(puzzle.size, made, index + 1))
    answers.push(answer(puzzle, made, index + 1))
  }

  """
    <!doctype html>
    <meta charset="utf-8">
    <title>Window cards</title>
    {style}<section>
    <h1>Cards</h1>
    <p>Print on one side of thick paper. Cut around each card, fold it along the dashed line with the
    colors outside, and glue it shut. Then cut out the crossed squares, through both layers. Leave
    the frame whole.</p>
    {cards}</section>
    <section>
    <h1>Challenges</h1>
    <p>Nearer shapes hide farther ones. Turn, flip and stack some of the cards, with their frames
    lined up, until you see the picture. The table mustn't show through.</p>
    {challenges}</section>
    <section>
    <h1>Answers</h1>
    <p>The top card comes first. Lay each card so that its label is upright on the top edge. The
    shaded squares are hidden by nearer cards.</p>
    {answers}</section>

    """
}

fn challenge_card(size: Grid, made: Challenge, number: Int) -> Html {
  grade = made.grade()
  """
    <div class="challenge">
    <h2>{number}. {made.picture.name}</h2>
    {target(size, made)}
    <p>{"★".repeat(grade.stars)} {grade.name}, {made.answer.size.with_noun("card", "cards")}</p>
    <p class="mark">{made.uniqueness.label}</p>
    </div>

    """
}

fn answer(puzzle: Puzzle, made: Challenge, number: Int) -> Html {
  var layers = List<Html>(), covered: Cells = 0
  for level, layer in made.answer {
    view = puzzle.deck[layer.card].view(layer.pose)
    if level > 0 { layers.push(" on ") }
    picture = drawing.thumbnail(puzzle.size, view, covered & view.solid)
    layers.push("<figure>{picture}<figcaption>{layer.label()}</figcaption></figure>")
    covered |= view.solid
  }

  """
    <div class="answer">
    <h2>{number}. {made.picture.name}</h2>
    {layers} = <figure>{target(puzzle.size, made)}<figcaption>picture</figcaption></figure>
    </div>

    """
}

fn target(size: Grid, made: Challenge) -> Html {
  drawing.thumbnail(size, View { solid: size.cells(), paint: made.picture.paint }, 0)
}

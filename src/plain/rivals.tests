// The plain version, which tests compare the program with, seed for seed. It has to follow any
// change to the rules, but mustn't share the code that it checks.
//
// Finishes a draft. It paints the cells that no answer shows, and gets rid of rivals, which are the
// stacks other than the planned one that show a picture. The solver finds a rival, one of that
// stack's cards is changed, and the solver's new count decides whether the change is kept.
import random { Rng }
import ./anneal { Cutter }
import ../card { Card }
import ./draft { Draft }
import ../grid { Cell }
import ../model
import ../paint { Color, Paint }
import ./solver { Fit }
import ../stack { CardIndex, Layer, Stack }

// These searches only steer the changes. A challenge is judged by a much longer one.
const quick_steps = 100

// A change that adds a rival is sometimes kept, since it may take two changes to remove one.
const setback_chance = 0.1

// Returns a deck on which each of the draft's plans shows its picture. Some rivals may be left.
pub fn finish(take sketch: Draft, weights: [Int], max_changes: Size, edit rng: Rng) -> List<Card> {
  require sketch.faults() == 0

  var bench = Bench.new(sketch, edit rng), rivals = bench.rivals(weights)
  var best = bench.deck, fewest = rivals.size
  for _ in 0..max_changes {
    rival = rng.choice(rivals) else break
    layer = rival[rng.below(rival.size)]
    size = bench.sketch.size
    cell = grid.cell_at(rng.below(size.height), rng.below(size.width))
    change: Change = if rng.chance(0.75) { :toggle } else { :repaint(Color.all[rng.below(8)]) }
    undo = bench.apply(layer, cell, change) else continue
    remaining = bench.rivals(weights)
    added = remaining.size - rivals.size
    if added > 0 and not rng.chance(setback_chance.powi(added)) {
      _ = bench.apply(layer, cell, undo) else panic("a change couldn't be undone")
      continue
    }

    rivals = remaining
    if rivals.size < fewest { (best, fewest) = (bench.deck, rivals.size) }
  }

  best
}

type Change = toggle | repaint(Color)

type Bench {
  sketch: Draft,
  decoys: List<[Paint; 2]>,  // what each card's front and back have where no answer needs them
  deck: List<Card> = [],
  fits: List<List<Fit>> = [],  // by picture, and then by card
}

// Decoys start as parts of real pictures, so that a visitor can't tell which cells matter.
fn Bench.new(take sketch: Draft, edit rng: Rng) -> Bench {
  decoys = sketch.solids.map(_ => [any_picture(sketch, edit rng), any_picture(sketch, edit rng)])
  var bench = Bench { sketch, decoys }
  bench.deck = List.filled_by(bench.decoys.size, index => bench.painted_card(index))
  bench.fits = bench.sketch.goals.map(goal => bench.deck.map(piece => Fit.new(piece, goal.picture)))
  bench
}

fn any_picture(sketch: Draft, edit rng: Rng) -> Paint {
  loop {
    pose = rng.below(8)
    if sketch.size.allows(pose) {
      return sketch.goals[rng.below(sketch.goals.size)].picture.placed(sketch.size, pose)
    }
  }
}

fn Bench.painted_card(self, index: CardIndex) -> Card {
  (front, claimed_front) = @sketch.face(index, false)
  (back, claimed_back) = @sketch.face(index, true)
  Card {
    size: @sketch.size,
    solid: @sketch.solids[index],
    front: front.over(@decoys[index][0], claimed_front),
    back: back.over(@decoys[index][1], claimed_back),
  }
}

// Changes a cell of the layer's card, and returns the change that undoes that. If it would spoil
// the card or an answer, it does nothing and returns none.
fn Bench.apply(edit self, layer: Layer, cell: Cell, change: Change) -> Change? {
  var undo = change
  match change {
    :toggle => {
      @sketch.toggle(layer.card, cell)
      if @sketch.faults() > 0 or not Cutter.new(@sketch.size).allows(@sketch.solids[layer.card]) {
        @sketch.toggle(layer.card, cell)
        return none
      }
    }
    :repaint(color) => {
      edit decoy = @decoys[layer.card][Int(grid.is_flipped(layer.pose))]
      undo = :repaint(decoy.color(cell))
      decoy.set(cell, color)
    }
  }

  @refresh()
  undo
}

// A window decides which cells are needed on the cards under it, so any card may have changed.
fn Bench.refresh(edit self) {
  for index in 0..@deck.size {
    piece = @painted_card(index)
    if piece == @deck[index] { continue }
    @deck[index] = piece
    for i, goal in @sketch.goals { @fits[i][index] = Fit.new(piece, goal.picture) }
  }
}

// Each is listed as many times as its picture's weight.
fn Bench.rivals(self, weights: [Int]) -> List<Stack> {
  var found = List<Stack>()
  for i, goal in @sketch.goals {
    for layers in solver.departures(@sketch.size, @fits[i], goal.plan, quick_steps) {
      if not is_turn_of(layers, goal.plan) { found.grow_by(weights[i], layers) }
    }
  }

  found
}

// If a picture looks the same when it's turned, so does its stack, and no change can prevent that.
fn is_turn_of(layers: Stack, plan: Stack) -> Bool { model.turns_of(plan).has(layers) }

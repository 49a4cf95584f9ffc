// Finishes a draft. It paints the cells that no answer shows, and gets rid of rivals, which are the
// stacks other than the planned one that show a picture. The census lists them, one card of
// one rival is changed, and the new count decides whether the change is kept.
import random { Rng }
import ./card { Card }
import ./census { Census, Print, Weight }
import ./cutter { Cutter }
import ./draft { Draft, Prices }
import ./grid { Cell }
import ./paint { Color, Paint }
import ./stack { CardIndex, Layer }

// A change that adds a rival is sometimes kept, since it may take two changes to remove one.
const setback_chance = 0.1

// Returns a deck on which each of the draft's plans shows its picture. Some rivals may be left,
// and `weights` says how much each picture's matter.
pub fn finish(
  take sketch: Draft,
  weights: [Weight],
  max_changes: Size,
  edit rng: Rng,
) -> List<Card> {
  require sketch.faults() == 0

  size = sketch.size
  var bench = Bench.new(sketch, weights, edit rng)
  var best = bench.census.prints, fewest = bench.census.count
  for _ in 0..max_changes {
    before = bench.census.count
    if before == 0 { break }
    rival = bench.census.rival(rng.below(before))
    layer = rival.layer(rng.below(rival.size))
    cell = grid.cell_at(rng.below(size.height), rng.below(size.width))
    change: Change = if rng.chance(0.75) { :toggle } else { :repaint(Color.all[rng.below(8)]) }
    undo = bench.apply(layer, cell, change) else continue
    added = bench.census.count - before
    if added > 0 and not rng.chance(setback_chance.powi(added)) {
      bench.undo(layer, cell, undo)
      continue
    }

    bench.census.keep()
    if bench.census.count < fewest { (best, fewest) = (bench.census.prints, bench.census.count) }
  }

  best.map(print => print.card(size))
}

type Change = toggle | repaint(Color)

type Bench {
  sketch: Draft,
  prices: Prices = Prices.new(),
  decoys: List<[Paint; 2]>,  // what each card's front and back have where no answer needs them
  cutter: Cutter,
  census: Census,
}

// Decoys start as parts of real pictures, so that a visitor can't tell which cells matter.
fn Bench.new(take sketch: Draft, weights: [Weight], edit rng: Rng) -> Bench {
  decoys = List.filled_by(sketch.cards, _ => [
    any_picture(sketch, edit rng),
    any_picture(sketch, edit rng),
  ])
  var bench = Bench {
    census: Census.new(sketch, weights),
    cutter: Cutter.new(sketch.size),
    sketch,
    decoys,
  }

  bench.reprint_all()
  bench.census.recount(bench.sketch)
  bench.census.keep()
  bench
}

fn any_picture(sketch: Draft, edit rng: Rng) -> Paint {
  loop {
    pose = rng.below(8)
    if sketch.size.allows(pose) {
      return sketch.goals[rng.below(sketch.goals.size)].picture.placed(sketch.size, pose)
    }
  }
}

inline fn Bench.print(self, index: CardIndex) -> Print {
  (front, claimed_front) = @sketch.face(index, false)
  (back, claimed_back) = @sketch.face(index, true)
  Print {
    solid: @sketch.solid(index),
    front: front.over(@decoys[index][0], claimed_front),
    back: back.over(@decoys[index][1], claimed_back),
  }
}

// Changes a cell of the layer's card, and returns the change that undoes that. If it would spoil
// the card or an answer, it does nothing and returns none.
simd fn Bench.apply(edit self, layer: Layer, cell: Cell, change: Change) -> Change? {
  var undo = change
  match change {
    :toggle => {
      if not @cutter.allows_toggle(@sketch.solid(layer.card), cell) { return none }

      @prices.load(edit @sketch, layer.card)
      if @prices.of(cell) > 0 { return none }
      @prices.finish(edit @sketch, grid.only(cell))
      @reprint_all()
    }
    :repaint(color) => {
      edit decoy = @decoys[layer.card][Int(grid.is_flipped(layer.pose))]
      undo = :repaint(decoy.color(cell))
      decoy.set(cell, color)
      @census.reprint(@sketch, layer.card, @print(layer.card))
    }
  }

  if @census.has_changes() { @census.recount(@sketch) }
  undo
}

// Takes back the latest change, given what `apply` returned.
simd fn Bench.undo(edit self, layer: Layer, cell: Cell, change: Change) {
  match change {
    :toggle => {
      @prices.load(edit @sketch, layer.card)
      @prices.finish(edit @sketch, grid.only(cell))
    }
    :repaint(color) => @decoys[layer.card][Int(grid.is_flipped(layer.pose))].set(cell, color)
  }

  @census.undo()
}

// A window decides which cells are needed on the cards under it, so any card may have changed.
simd fn Bench.reprint_all(edit self) {
  for index in 0..@sketch.cards { @census.reprint(@sketch, index, @print(index)) }
}

// The plain version, which tests compare the program with, seed for seed. It has to follow any
// change to the rules, but mustn't share the code that it checks.
//
// Fits all the pictures onto one deck, by simulated annealing. Each pass asks the solver for a
// better stack for every picture, and then opens and closes windows to mend what's still wrong.
import random { Rng }
import ../card { Card }
import ../draft as current { Depth }
import ./draft { Draft }
import ../grid { Cell, Cells, Grid }
import ../paint { Paint }
import ../pictures { Gallery }
import ./solver { Fit }
import ../stack { CardCount, CardIndex }

// Costs and temperatures are in edges to cut. Counting those makes a few large windows win over
// many small ones, but never at the price of a fault.
const fault_cost = 16
const first_temperature = 11.0
const last_temperature = 1.0
const sweeps_per_pass = 6

// Plans a stack of `depths[i]` cards for picture i. The result may still have faults.
pub fn anneal(
  gallery: Gallery,
  cards: CardCount,
  depths: [Depth],
  passes: Size,
  edit rng: Rng,
) -> Draft {
  require depths.size == gallery.pictures.size, passes > 0

  cutter = Cutter.new(gallery.size)
  var sketch = Draft.new(gallery, List.filled_by(cards, _ => cutter.random_card(edit rng)))
  for pass in 0..passes {
    cooling = (last_temperature / first_temperature).pow(F64(pass + 1) / F64(passes))
    heat = Heat.new(first_temperature * cooling)
    for index, depth in depths { try_another_plan(edit sketch, index, depth, heat, edit rng) }
    for _ in 0..sweeps_per_pass {
      for index in 0..cards { try_each_window(edit sketch, index, cutter, heat, edit rng) }
    }
  }

  sketch
}

fn try_another_plan(edit sketch: Draft, index: Size, depth: Depth, heat: Heat, edit rng: Rng) {
  before = sketch.faults()
  previous = sketch.replan(index, [])
  fits = List.filled_by(sketch.solids.size, i => loose_fit(sketch, i, sketch.goals[index].picture))
  share = draft.fair_share(sketch.size, depth)
  _ = sketch.replan(index, solver.near_miss(sketch.size, fits, depth, share, edit rng))
  if previous.is_empty() or heat.accepts(fault_cost * (sketch.faults() - before), edit rng) {
    return
  }

  _ = sketch.replan(index, previous)
}

// A cell that no other picture has claimed can take any color, so it's never wrong.
fn loose_fit(sketch: Draft, index: CardIndex, picture: Paint) -> Fit {
  size = sketch.size
  (front, claimed_front) = sketch.face(index, false)
  (back, claimed_back) = sketch.face(index, true)
  var fit = Fit.new(Card { size, solid: sketch.solids[index], front, back }, picture)
  for pose in 0..8 {
    if not size.allows(pose) { continue }
    claimed = if grid.is_flipped(pose) { claimed_back } else { claimed_front }
    fit.wrong[pose] &= size.place(claimed, pose)
  }

  fit
}

fn try_each_window(
  edit sketch: Draft,
  index: CardIndex,
  cutter: Cutter,
  heat: Heat,
  edit rng: Rng,
) {
  grid.each_bit(cutter.cells, cell => {
    solid = sketch.solids[index]
    before = sketch.faults()
    sketch.toggle(index, cell)
    cost = fault_cost * (sketch.faults() - before) + cutter.added_edges(solid, cell)
    if heat.accepts(cost, edit rng) and cutter.allows(sketch.solids[index]) { return }
    sketch.toggle(index, cell)
  })
}

// Knows which windows make a good card.
pub type Cutter { cells: Cells, rim: Cells }

pub fn Cutter.new(size: Grid) -> Cutter { Cutter { cells: size.cells(), rim: size.rim() } }

// At least an eighth of a card is windows, and at least a quarter is solid.
pub fn Cutter.allows(self, solid: Cells) -> Bool {
  area = @cells.count_ones()
  2 * area <= 8 * solid.count_ones() <= 7 * area and card.is_one_piece(@rim, solid)
}

fn Cutter.random_card(self, edit rng: Rng) -> Cells {
  loop {
    solid = rng.next() & @cells
    if @allows(solid) { return solid }
  }
}

// Returns how many more edges lie between a window and a solid cell once this cell is toggled.
fn Cutter.added_edges(self, solid: Cells, cell: Cell) -> Int {
  around = grid.neighbors(grid.only(cell)) & @cells
  alike = if grid.has(solid, cell) { solid } else { ~solid }
  (around & alike).count_ones() - (around & ~alike).count_ones()
}

// For each cost, the chance in 2^32 that a change is kept. Dearer changes never are.
type Heat { chances: [Int; 128] }

fn Heat.new(temperature: F64) -> Heat {
  ratio = (-1.0 / temperature).exp()
  var chances = [0; 128], chance = F64(1 << 32)
  for edit entry in chances {
    entry = chance.floor().to_int() else panic("a chance is out of range")
    chance *= ratio
  }

  Heat { chances }
}

fn Heat.accepts(self, cost: Int, edit rng: Rng) -> Bool {
  cost <= 0 or (cost < @chances.size and Int(rng.next() >> 32) < @chances[cost])
}

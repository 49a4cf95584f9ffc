// Fits all the pictures onto one deck, by simulated annealing. Each pass asks the solver for a
// better stack for every picture, and then opens and closes windows to mend what's still wrong.
import random { Rng }
import ./card { Card }
import ./draft { Depth, Draft, Prices }
import ./grid { Cell, Cells, Grid }
import ./pictures { Gallery }
import ./scout { Scout }
import ./stack { CardCount, CardIndex, Layer }

// Costs and temperatures are in edges to cut. Counting those makes a few large windows win over
// many small ones, but never at the price of a fault.
const fault_cost = 16
const first_temperature = 11.0
const last_temperature = 1.0
const sweeps_per_pass = 6

// Plans a stack of `depths[i]` cards for picture i. The result may still have faults.
pub fn anneal(
  gallery: Gallery,
  cards: CardCount,
  depths: [Depth],
  passes: Size,
  edit rng: Rng,
) -> Draft {
  require depths.size == gallery.pictures.size, passes > 0

  cutter = Cutter.new(gallery.size)
  var sketch = Draft.new(gallery, List.filled_by(cards, _ => cutter.random_card(edit rng)))
  var prices = Prices.new(), finder = Scout.new(sketch)
  for pass in 0..passes {
    cooling = (last_temperature / first_temperature).pow(F64(pass + 1) / F64(passes))
    heat = Heat.new(first_temperature * cooling)
    try_other_plans(edit sketch, edit finder, depths, heat, edit rng)
    for _ in 0..sweeps_per_pass {
      for index in 0..cards {
        try_each_window(edit sketch, edit prices, index, cutter, heat, edit rng)
      }
    }
  }

  sketch
}

simd fn try_other_plans(
  edit sketch: Draft,
  edit finder: Scout,
  depths: [Depth],
  heat: Heat,
  edit rng: Rng,
) {
  for index in 0..sketch.cards {
    for is_back in [false, true] { finder.look_at(sketch, index, is_back) }
  }

  for index, depth in depths {
    sketch.withdraw(index)
    finder.look_at_plan(sketch, index)
    finder.near_miss(sketch, index, depth, edit rng)
    if is_worth_taking(sketch, index, finder.found, heat, edit rng) {
      sketch.set_plan(index, finder.found)
    } else {
      sketch.keep_plan(index)
    }

    finder.look_at_plan(sketch, index)
  }
}

inline fn is_worth_taking(
  sketch: Draft,
  index: Size,
  plan: [Layer],
  heat: Heat,
  edit rng: Rng,
) -> Bool {
  previous = sketch.goals[index].plan
  if previous.is_empty() { return true }
  if plan == previous { return false }
  added = sketch.faults_with(index, plan) - sketch.faults_with(index, previous)
  heat.accepts(fault_cost * added, edit rng)
}

simd fn try_each_window(
  edit sketch: Draft,
  edit prices: Prices,
  index: CardIndex,
  cutter: Cutter,
  heat: Heat,
  edit rng: Rng,
) {
  prices.load(edit sketch, index)
  start = sketch.solid(index)
  var solid = start, remaining = cutter.cells
  while remaining != 0 {
    cell = remaining.trailing_zeros()
    remaining &= remaining - 1
    cost = fault_cost * prices.of(cell) + cutter.added_edges(solid, cell)
    if heat.accepts(cost, edit rng) and cutter.allows(solid ^ grid.only(cell)) {
      solid ^= grid.only(cell)
      prices.toggle(cell)
      if grid.has(prices.knotted, cell) { prices.reprice(edit sketch, solid ^ start, remaining) }
    }
  }

  prices.finish(edit sketch, solid ^ start)
}

// Knows which windows make a good card.
pub type Cutter { cells: Cells, rim: Cells }

pub fn Cutter.new(size: Grid) -> Cutter { Cutter { cells: size.cells(), rim: size.rim() } }

// At least an eighth of a card is windows, and at least a quarter is solid.
pub fn Cutter.allows(self, solid: Cells) -> Bool {
  area = @cells.count_ones()
  2 * area <= 8 * solid.count_ones() <= 7 * area and card.is_one_piece(@rim, solid)
}

fn Cutter.random_card(self, edit rng: Rng) -> Cells {
  loop {
    solid = rng.next() & @cells
    if @allows(solid) { return solid }
  }
}

// Returns how many more edges lie between a window and a solid cell once this cell is toggled.
fn Cutter.added_edges(self, solid: Cells, cell: Cell) -> Int {
  around = grid.neighbors(grid.only(cell)) & @cells
  alike = if grid.has(solid, cell) { solid } else { ~solid }
  (around & alike).count_ones() - (around & ~alike).count_ones()
}

// For each cost, the chance in 2^32 that a change is kept. Dearer changes never are.
type Heat { chances: [Int; 128] }

fn Heat.new(temperature: F64) -> Heat {
  ratio = (-1.0 / temperature).exp()
  var chances = [0; 128], chance = F64(1 << 32)
  for edit entry in chances {
    entry = chance.floor().to_int() else panic("a chance is out of range")
    chance *= ratio
  }

  Heat { chances }
}

fn Heat.accepts(self, cost: Int, edit rng: Rng) -> Bool {
  cost <= 0 or (cost < @chances.size and Int(rng.next() >> 32) < @chances[cost])
}

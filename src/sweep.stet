// Tries to open or close each window of a card in turn.
//
// Most tries are refused, and a refusal changes nothing but the next random number. So the costs of
// the next 16 cells are compared with the next 16 numbers, and the sweep skips to the first cell
// that they don't plainly refuse.
import masks
import ./cutter { Cutter }
import ./dice { Dice, cost_limit }
import ./draft { Draft, Prices }
import ./grid { Cell, Cells, Grid }
import ./stack { CardIndex }

// Costs are in edges to cut. Counting those makes a few large windows win over many small ones, but
// never at the price of a fault.
pub const fault_cost = 16

type Lane = u32 where it < 16
type Unlike = i32 where -4 <= it <= 0
type Edges = i32 where -4 <= it <= 4

pub type Sweeper {
  prices: Prices,
  cutter: Cutter,
  has_left: Cells,
  has_above: Cells,
  // For a stretch that starts in some column, this says which of the next numbers each lane gets.
  draws: [[Lane; 16]; 8],
  alone: [Unlike; 64],  // the edges that a toggle adds if no neighbor is like the cell
  // The same, once the neighbors to the right and below are counted. Their turns come later.
  edges: [Edges; 80] = [0; 80],
}

pub fn Sweeper.new(size: Grid) -> Sweeper {
  var draws: [[Lane; 16]; 8] = [[0; 16]; 8], alone: [Unlike; 64] = [0; 64]
  for column in 0..8 {
    for k in 1..16 {
      draws[column][k] = draws[column][k - 1] + u32((column + k - 1) % 8 < size.width)
    }
  }

  cells = size.cells()
  for cell in 0..64 {
    alone[cell] = -i32((grid.neighbors(grid.only(cell)) & cells).count_ones())
  }

  Sweeper {
    prices: Prices.new(),
    cutter: Cutter.new(size),
    has_left: cells & ~grid.left_column,
    has_above: cells & ~grid.top_row,
    draws,
    alone,
  }
}

pub simd fn Sweeper.sweep(edit self, edit sketch: Draft, index: CardIndex, edit rolls: Dice) {
  rolls.top_up()
  @prices.load(edit sketch, index)
  start = sketch.solid(index)
  if @prices.is_crowded() {
    @sweep_cell_by_cell(edit sketch, start, edit rolls)
    return
  }

  (right, below) = (@like_left(start) >> 1, @like_above(start) >> 8)
  for k in 0..64 {
    @edges[k] = plus_two_if(plus_two_if(@alone[k], right, k), below, k)
  }

  var solid = start, next = 0
  loop {
    (solid, next) = @walk(solid, next, edit rolls)
    if next == 64 { break }
    @prices.reprice(edit sketch, solid ^ start, next - 1)
  }

  @prices.finish(edit sketch, solid ^ start)
}

// This is the whole rule, which `walk` only speeds up.
simd fn Sweeper.sweep_cell_by_cell(edit self, edit sketch: Draft, start: Cells, edit rolls: Dice) {
  var solid = start
  grid.each_bit(copy @cutter.cells, cell => {
    cost = fault_cost * @prices.of(cell) + @added_edges(solid, cell)
    if rolls.accepts(cost) and @cutter.allows_toggle(solid, cell) {
      solid ^= grid.only(cell)
      @prices.toggle(cell)
      if grid.has(@prices.knotted, cell) { @prices.reprice(edit sketch, solid ^ start, cell) }
    }
  })

  @prices.finish(edit sketch, solid ^ start)
}

// Returns how many more edges lie between a window and a solid cell once this cell is toggled.
inline fn Sweeper.added_edges(self, solid: Cells, cell: Cell) -> Int {
  around = grid.neighbors(grid.only(cell)) & @cutter.cells
  alike = if grid.has(solid, cell) { solid } else { ~solid }
  (around & alike).count_ones() - (around & ~alike).count_ones()
}

inline fn plus_two_if(edges: i32, cells: Cells, k: Cell) -> i32 {
  if (cells >> k) & 1 == 1 { edges + 2 } else { edges }
}

inline fn Sweeper.like_left(self, solid: Cells) -> Cells { ~(solid ^ (solid <<% 1)) & @has_left }

inline fn Sweeper.like_above(self, solid: Cells) -> Cells { ~(solid ^ (solid <<% 8)) & @has_above }

// Goes on from one cell until it toggles a knotted one. Returns the card's solid cells, and the
// cell to resume at, which is 64 at the end.
inline fn Sweeper.walk(edit self, start: Cells, first: Cell, edit rolls: Dice) -> (Cells, Int) {
  var solid = start, next: Size = first, place = rolls.next, shares = @prices.shares()
  end = @cutter.cells.bit_width()
  var resume = 64
  while next < end {
    from: Cell = next
    (left, above) = (@like_left(solid) >> from, @like_above(solid) >> from)
    var costs = [i32(0); 16]
    for k in 0..16 {
      costs[k] = plus_two_if(plus_two_if(@edges[from + k], left, k), above, k)
        + fault_cost * @prices.roomy_price(from + k, shares)
    }

    ceilings = rolls.ceilings_from(place)
    var spread = [i32(0); 16]
    for k in 0..16 { spread[k] = ceilings[Int(@draws[from % 8][k])] }

    // A change that costs nothing, or too much, draws no number. So it has to stop the stretch.
    inside = (@cutter.cells >> from) & 0xffff
    possible = inside & u64(masks.bitmask_x16(k => costs[k] < cost_limit))
    stops = inside ^ (possible & u64(masks.bitmask_x16(k => costs[k] > spread[k])))
    if stops == 0 {
      place +%= u8(inside.count_ones())
      next += 16
      continue
    }

    lane = stops.trailing_zeros()
    cell: Cell = from + lane
    drawing = possible & u64(masks.bitmask_x16(k => costs[k] > 0))
    place +%= u8((drawing & (stops ^ (stops - 1))).count_ones())
    next = cell + 1
    if not rolls.keeps(place -% 1, costs[lane]) or not @cutter.allows_toggle(solid, cell) {
      continue
    }

    solid ^= grid.only(cell)
    @prices.roomy_toggle(cell, edit shares)
    if grid.has(@prices.knotted, cell) {
      resume = next
      break
    }
  }

  @prices.set_shares(shares)
  rolls.next = place
  (solid, resume)
}

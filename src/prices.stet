// Works out what it would cost to open or close each window of one card, for all its cells at once.
//
// Toggling a cell moves it from one layer to another in each plan that sees it. So each of the
// card's links gains the cell, loses it or takes no part. With a vote's color counted as right or
// wrong, and the table showing wherever more links lose a cell than gain it, the faults added are
//
//     for a link that loses it:  [it was right] + [the layer has no cell to spare]
//     for a link that gains it:  [it is wrong] + [the layer had its share already] - 2
//
// The first terms mostly stay the same through a sweep, and are summed in `base`. The second change
// with every toggle, so they're counted as they're needed.
part of draft

import masks
import ./grid { Cell }

const spare_faces = 3

// While a card is priced, these have just one winner in each cell of its front and back.
inline fn Draft.own_face(self, is_back: Bool) -> Face { u8(2 * @cards + Int(is_back)) }

inline fn Draft.trial_face(self) -> Face { u8(2 * @cards + 2) }

const group_size = 32

type Base = i32 where -2 * group_size <= it <= 255

// Has a lane, or a bit, for each of up to 32 links. Lists by cell leave room for a last stretch.
type Group {
  base: [Base; 80] = [0; 80],
  gaining: [u32; 80] = [0; 80],  // by cell
  losing: [u32; 80] = [0; 80],
  shares: Shares = Shares {},
}

pub type Shares {
  slack: [i8; 32] = [0; 32],  // how many more cells the layer shows than its share
  tight: u32 = 0,             // The slack is 0 or less.
  enough: u32 = 0,            // The slack is 0 or more.
}

// The cells of the card that concern one link.
type Reach {
  exposed: Cells = 0,   // No other card hides the layer there, and its votes have yet to be moved.
  active: Cells = 0,    // It would gain or lose these.
  dearer: Cells = 0,    // It would lose a right cell, or gain a wrong one.
  clashing: Cells = 0,  // An earlier link of its knot would move a vote in the same place.
}

// A sweep is a `load`, then `of` and perhaps `toggle` for each cell in order, and then `finish`.
pub type Prices {
  card: CardIndex = 0,
  start: Cells = 0,
  // Toggling one of these moves a vote that a later cell's price depends on, so it needs a
  // `reprice`.
  pub readonly knotted: Cells = 0,
  knotted_by_knot: [Cells; 2 * max_cards] = [0; 2 * max_cards],
  first: Group = Group {},
  more: List<Group> = [],
  reaches: List<Reach> = [],
}

pub fn Prices.new() -> Prices { Prices {} }

pub inline fn Prices.load(edit self, edit sketch: Draft, index: CardIndex) {
  @card = index
  @start = sketch.solid(index)
  for side in 0..2 {
    sketch.tallies.keep_first_winners(face_number(index, side == 1), sketch.own_face(side == 1))
  }

  count = sketch.links[index].all.size
  if @reaches.size < count { @reaches.grow_to(count, Reach {}) }
  load_group(sketch, index, 0, edit @first, edit @reaches)
  @more.clear()
  if count > group_size { @load_more(sketch) }
  @knotted = 0
  if not sketch.links[index].knots.is_empty() { @load_knots(edit sketch) }
}

simd fn Prices.load_more(edit self, sketch: Draft) {
  for from in group_size..sketch.links[@card].all.size by group_size {
    var group = Group {}
    load_group(sketch, @card, from, edit group, edit @reaches)
    @more.push(group)
  }
}

// Prices the card's links from number `from` on, as if none of them were in a knot.
inline fn load_group(
  sketch: Draft,
  index: CardIndex,
  from: Size,
  edit group: Group,
  edit reaches: [Reach],
) {
  links = sketch.links[index]
  solid = sketch.solid(index)
  size = min(links.all.size - from, group_size)
  own = u32((u64(1) << (links.own - from).clamp(0, group_size)) - 1)
  members = links.all[from..from + size]
  edit found = reaches[from..from + size]
  var lanes = [u32(0); 64], dearer_count = [u8(0); 64]
  for lane in 0..size {
    link = members[lane]
    var hidden: Cells = 0
    for i in 0..4 { hidden |= sketch.solids[link.above[i]] }
    active = ~hidden & sketch.solids[link.solid]
    showing = if (own >> lane) & 1 == 1 { solid } else { ~solid }
    dearer = sketch.dearer_cells(link, link.face, active, showing)
    (found[lane].exposed, found[lane].active, found[lane].dearer) = (~hidden, active, dearer)
    group.shares.slack[lane] = i8((active & showing).count_ones()) - link.share
    bit = u32(1) << lane
    for k in 0..64 {
      lanes[k] = if (active >> k) & 1 == 1 { lanes[k] | bit } else { lanes[k] }
    }

    for k in 0..64 {
      dearer_count[k] = if (dearer >> k) & 1 == 1 { dearer_count[k] + 1 } else { dearer_count[k] }
    }
  }

  var gaining = [u32(0); 64]
  for k in 0..64 {
    gaining[k] = lanes[k] & (if (solid >> k) & 1 == 1 { ~own } else { own })
  }

  for k in 0..64 { group.gaining[k] = gaining[k] }
  for k in 0..64 { group.losing[k] = lanes[k] ^ gaining[k] }
  for k in 0..64 {
    group.base[k] = i32(dearer_count[k]) - 2 * i32(gaining[k].count_ones())
  }

  group.shares.tight = masks.bitmask_x32(lane => group.shares.slack[lane] <= 0)
  group.shares.enough = masks.bitmask_x32(lane => group.shares.slack[lane] >= 0)
}

inline fn Group.price(self, cell: Size, shares: Shares) -> i32 {
  @base[cell]
    + i32(((@losing[cell] & shares.tight) | (@gaining[cell] & shares.enough)).count_ones())
}

// The masks follow from the old slack, so that the next price needn't wait for the new.
inline fn Shares.shift(edit self, gaining: u32, losing: u32) {
  exact = @tight & @enough
  @tight = (@tight & ~(gaining & exact)) | (losing & masks.bitmask_x32(k => @slack[k] == 1))
  @enough = (@enough & ~(losing & exact)) | (gaining & masks.bitmask_x32(k => @slack[k] == -1))
  for k in 0..32 {
    @slack[k] = if (gaining >> k) & 1 == 1 { @slack[k] + 1 } else { @slack[k] }
  }

  for k in 0..32 {
    @slack[k] = if (losing >> k) & 1 == 1 { @slack[k] - 1 } else { @slack[k] }
  }
}

inline fn Draft.colors_on_card(self, link: Link) -> Row {
  row.moved(@colors[link.goal], @routes.undoing[link.pose])
}

// Where a layer is showing, its vote is right if it wins alone. Elsewhere a tie is enough.
inline fn Draft.dearer_cells(self, link: Link, face: Face, active: Cells, showing: Cells) -> Cells {
  colors = @colors_on_card(link)
  winners = row.moved(@tallies.winners(face), @routes.placing[link.route])
  var apart = [u8(0); 64]
  for k in 0..64 {
    apart[k] = if (showing >> k) & 1 == 1 { winners[k] ^ colors[k] } else { winners[k] & colors[k] }
  }

  active & masks.bitmask_x64(k => apart[k] == 0)
}

// Casts the layer's votes where the card's windows open, and withdraws them where they close.
inline fn Draft.move_votes(edit self, link: Link, face: Face, cells: Cells) {
  colors = row.moved(row.within(@colors_on_card(link), cells), @routes.undoing[link.route])
  @tallies.cast(face, colors, ~@solids[link.card_solid])
}

const cell_numbers: Row = numbered()

fn numbered() -> Row {
  var numbers = [u8(0); 64]
  for k in 0..64 { numbers[k] = u8(k) }
  numbers
}

// Finds the knotted cells, and mends the price of any cell that moves several votes in one place.
simd fn Prices.load_knots(edit self, edit sketch: Draft) {
  for n in 0..sketch.links[@card].knots.size {
    knot = sketch.links[@card].knots[n]
    links = sketch.links[@card].all[knot.start..knot.end]
    edit reaches = @reaches[knot.start..knot.end]
    var latest = [u8(0); 64], taken = [Cells(0); 8], clashing: Cells = 0, knotted: Cells = 0
    for i, link in links {
      active = reaches[i].active
      numbers = row.moved(row.within(cell_numbers, active), sketch.routes.undoing[link.route])
      for k in 0..64 { latest[k] = max(latest[k], numbers[k]) }
      reaches[i].clashing = taken[link.route] & active
      clashing |= taken[link.route] & active
      for k in 0..8 { taken[k] |= sketch.routes.agreeing[link.route][k] & active }
    }

    for i, link in links {
      last = row.moved(latest, sketch.routes.placing[link.route])
      knotted |= reaches[i].active & masks.bitmask_x64(k => last[k] > cell_numbers[k])
    }

    @knotted_by_knot[n] = knotted
    @knotted |= knotted
    if clashing != 0 { @reprice_knot(edit sketch, knot, clashing) }
  }
}

// After a knotted cell is toggled, this moves the votes in its knots, and prices later cells again.
pub simd fn Prices.reprice(edit self, edit sketch: Draft, toggled: Cells, cell: Cell) {
  for n in 0..sketch.links[@card].knots.size {
    if not grid.has(@knotted_by_knot[n], cell) { continue }
    knot = sketch.links[@card].knots[n]
    for i in knot.start..knot.end {
      link = sketch.links[@card].all[i]
      sketch.move_votes(link, link.face, @reaches[i].exposed & toggled)
      @reaches[i].exposed &= ~toggled
    }

    @reprice_knot(edit sketch, knot, u64.max_value() <<% cell <<% 1)
  }
}

// If one cell would move several votes in the same place, they're tried in turn on a spare face.
// Links with the same route clash in the same cells, so each carries on from the last one's trial.
inline fn Prices.reprice_knot(edit self, edit sketch: Draft, knot: Knot, cells: Cells) {
  var tried = knot.start, tried_route = 8
  for i in knot.start..knot.end {
    link = sketch.links[@card].all[i]
    var face = link.face
    if @reaches[i].clashing & cells != 0 {
      face = sketch.trial_face()
      if link.route != tried_route {
        sketch.tallies.copy_face(link.face, face)
        (tried, tried_route) = (knot.start, link.route)
      }

      for j in tried..i {
        earlier = sketch.links[@card].all[j]
        same = sketch.routes.agreeing[link.route][earlier.route]
        sketch.move_votes(earlier, face, @reaches[j].active & cells & same)
      }

      tried = i
    }

    dearer = sketch.dearer_cells(link, face, @reaches[i].active, ~@start)
    changed = (dearer ^ @reaches[i].dearer) & cells
    if changed == 0 { continue }
    @reaches[i].dearer ^= changed
    edit group = if i < group_size { @first } else { @more[i / group_size - 1] }
    grid.each_bit(changed, cell => { group.base[cell] += 2 * i32(grid.has(dearer, cell)) - 1 })
  }
}

// Returns how many faults toggling this cell would add.
pub inline fn Prices.of(self, cell: Cell) -> Int {
  var faults = Int(@first.price(cell, @first.shares))
  for group in @more { faults += group.price(cell, group.shares) }
  faults
}

// Unless a card is crowded, a sweep can hold its shares in registers, and use the `roomy_` methods.
pub inline fn Prices.is_crowded(self) -> Bool { not @more.is_empty() }

pub inline fn Prices.shares(self) -> Shares { @first.shares }

pub inline fn Prices.set_shares(edit self, shares: Shares) { @first.shares = shares }

pub inline fn Prices.roomy_price(self, cell: Size, shares: Shares) -> i32 {
  @first.price(cell, shares)
}

pub inline fn Prices.roomy_toggle(self, cell: Cell, edit shares: Shares) {
  shares.shift(@first.gaining[cell], @first.losing[cell])
}

pub inline fn Prices.toggle(edit self, cell: Cell) {
  @first.shares.shift(@first.gaining[cell], @first.losing[cell])
  for edit group in @more { group.shares.shift(group.gaining[cell], group.losing[cell]) }
}

// Makes the changes in the draft.
pub inline fn Prices.finish(self, edit sketch: Draft, toggled: Cells) {
  for i in sketch.links[@card].own..sketch.links[@card].all.size {
    link = sketch.links[@card].all[i]
    sketch.move_votes(link, link.face, @reaches[i].exposed & toggled)
  }

  sketch.set_solid(@card, @start ^ toggled)
}

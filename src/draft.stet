// A deck that's being designed. It has each card's windows, and a planned stack for each picture.
// The colors follow from those: each cell of a picture votes for its color on the face that's seen
// there. A vote that loses is a wrong cell, and so is a cell that no card covers.
//
// A picture also votes at each window that it's seen through, though that only counts once the
// window is closed. So a card's own windows never change its tallies, only those of cards below it.
import ./grid { Cells, Grid, Pose }
import ./paint { Paint }
import ./pictures { Gallery }
import ./row { Route, Routes, Row }
import ./slot { Slot }
import ./stack { CardIndex, Layer, Stack, max_cards }
import ./tally { Face, Tallies }

part prices

pub const max_depth = 5

pub type Depth = Int where 1 <= it <= max_depth

pub type Draft {
  pub readonly size: Grid,
  pub readonly cards: Int where 0 <= it <= max_cards,
  pub readonly goals: List<Goal>,
  pub readonly routes: Routes,
  colors: List<Row>,     // by picture
  solids: [Cells; 256],  // by slot
  tallies: Tallies,      // by `face_number`, and then some spare faces for working out prices
  links: List<Links>,    // by card
}

// A picture that has no plan yet casts no votes.
pub type Goal { pub readonly picture: Paint, pub readonly plan: Stack = [] }

// No layer has these slots. In `solids`, they have no cells and all cells.
const empty_slot: Slot = 254
const full_slot: Slot = 255

inline fn face_number(index: CardIndex, is_back: Bool) -> Face { u8(2 * index + Int(is_back)) }

inline fn face_of(layer: Layer) -> Face { face_number(layer.card, grid.is_flipped(layer.pose)) }

// A card earns its place in a stack by showing at least half of an even split of the picture.
pub fn fair_share(size: Grid, depth: Depth) -> Int { size.area().ceil_div(2 * depth) }

pub fn Draft.new(gallery: Gallery, solids: [Cells]) -> Draft {
  var sketch = Draft {
    size: gallery.size,
    cards: solids.size,
    goals: gallery.pictures.map(one => Goal { picture: one.paint }),
    colors: gallery.pictures.map(one => row.colors_of(one.paint)),
    routes: Routes.new(gallery.size),
    solids: [0; 256],
    tallies: Tallies.new(2 * solids.size + spare_faces, gallery.pictures.size),
    links: List.filled(solids.size, Links {}),
  }

  sketch.solids[full_slot] = gallery.size.cells()
  for index, solid in solids { sketch.set_solid(index, solid) }
  sketch
}

pub inline fn Draft.solid(self, index: CardIndex, pose: Pose = 0) -> Cells {
  @solids[slot.position(index, pose)]
}

inline fn Draft.set_solid(edit self, index: CardIndex, solid: Cells) {
  placed = @routes.every_pose(solid)
  for pose in 0..8 { @solids[slot.position(index, pose)] = placed[pose] }
}

// Returns a face's winning colors, and the cells that have any votes. The others are left white.
pub inline fn Draft.face(self, index: CardIndex, is_back: Bool) -> (Paint, Cells) {
  face = face_number(index, is_back)
  claimed = @tallies.voted(face) & @solid(index)
  (row.paint_of(row.within(@tallies.first_winners(face), claimed)), claimed)
}

// Counts the wrong cells, and how many more cells would have to be seen for every planned card to
// show its share. A draft with no faults shows every picture by its plan.
pub simd fn Draft.faults(self) -> Int {
  var total = 0
  for index, goal in @goals {
    if goal.plan.is_empty() { continue }
    total += @plan_faults(@colors[index], goal.plan, face => @tallies.first_winners(face))
  }

  total
}

// Returns the faults that a plan would add, for a picture that casts no votes at present.
pub inline fn Draft.faults_with(self, index: Size, plan: [Layer]) -> Int {
  @plan_faults(@colors[index], plan, face => @tallies.winners(face))
}

inline fn Draft.plan_faults(self, colors: Row, plan: [Layer], winners: fn(Face) -> Row) -> Int {
  share = fair_share(@size, plan.size)
  var open = @solids[full_slot], total = 0
  for layer in plan {
    shown = open & @solid(layer.card, layer.pose)
    right = row.sharing(row.moved(winners(face_of(layer)), @routes.placing[layer.pose]), colors)
    total += (shown & ~right).count_ones() + max(share - shown.count_ones(), 0)
    open &= ~shown
  }

  total + open.count_ones()
}

// Takes back a picture's votes. It has to be followed by `keep_plan` or `set_plan`.
pub inline fn Draft.withdraw(edit self, index: Size) { @vote(index, u64.max_value()) }

pub inline fn Draft.keep_plan(edit self, index: Size) { @vote(index, 0) }

pub inline fn Draft.set_plan(edit self, index: Size, plan: [Layer]) {
  @relink(index, plan)
  @vote(index, 0)
}

inline fn Draft.vote(edit self, index: Size, withdrawn: Cells) {
  var open = @solids[full_slot]
  for layer in @goals[index].plan {
    colors = row.moved(row.within(@colors[index], open), @routes.undoing[layer.pose])
    @tallies.cast(face_of(layer), colors, withdrawn)
    open &= ~@solid(layer.card, layer.pose)
  }
}

// A layer whose cells change when a card's windows do: the card's own layer in some plan, or one
// below that. Its slots and its `route` bring other cards into line with that card.
type Link {
  goal: u32,
  face: Face,
  pose: u8 where it < 8,   // of the card, in the plan
  route: u8 where it < 8,  // the layer's pose as seen from the card
  share: i8,
  solid: Slot,       // the layer's slot, or the full one for the card's own layer
  above: [Slot; 4],  // the slots of the layers over it, apart from the card
  card_solid: Slot,  // the card's slot as seen from the layer
}

// A card's own layers come first, and the others are sorted by face and route. A knot is a run of
// those that have the same face, so that one's votes can change the price of another's.
type Links { all: List<Link> = [], own: Size = 0, knots: List<Knot> = [] }

type Knot { start: Size, end: Size }

fn Draft.relink(edit self, index: Size, plan: [Layer]) {
  for layer in @goals[index].plan {
    edit links = @links[layer.card]
    links.all.retain(link => link.goal != index)
    links.own -= 1
    links.find_knots()
  }

  for level, layer in plan {
    for lower in level..plan.size {
      link = @link(index, plan, level, lower)
      edit links = @links[layer.card]
      var at = if lower == level { 0 } else { links.all.size }
      while at > links.own and links.all[at - 1].order() > link.order() { at -= 1 }
      links.all.insert(at, link)
      links.own += Int(lower == level)
    }

    @links[layer.card].find_knots()
  }

  @goals[index].plan.clear()
  @goals[index].plan.extend(plan)
}

fn Draft.link(self, index: Size, plan: [Layer], level: Size, lower: Size) -> Link {
  (viewer, layer) = (plan[level].pose, plan[lower])
  var above = [empty_slot; 4]
  for i, upper in plan[..lower] {
    if i != level {
      above[i] = slot.of(upper.card, grid.relative(upper.pose, viewer))
    }
  }

  route = grid.relative(layer.pose, viewer)
  is_own = lower == level
  Link {
    goal: u32(index),
    face: if is_own { @own_face(grid.is_flipped(viewer)) } else { face_of(layer) },
    pose: u8(viewer),
    route: u8(route),
    share: i8(fair_share(@size, plan.size)),
    solid: if is_own { full_slot } else { slot.of(layer.card, route) },
    above,
    card_solid: slot.of(plan[level].card, grid.relative(viewer, layer.pose)),
  }
}

fn Link.order(self) -> Int { 8 * Int(@face) + @route }

fn Links.find_knots(edit self) {
  @knots.clear()
  var start = @own
  for end in @own + 1..@all.size + 1 {
    if end < @all.size and @all[end].face == @all[start].face { continue }
    if end - start > 1 { @knots.push(Knot { start, end }) }
    start = end
  }
}

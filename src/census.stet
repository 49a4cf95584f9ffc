// Keeps a list of every picture's rivals while the cards change.
//
// A rival is a stack other than the plan that shows the picture. One is listed for each way of
// first leaving the plan, if a short search finds it. Those are few even when the stacks are
// countless, as they are if several spare cards fit in any order.
//
// Each picture remembers which cells were open at every step of its search. A changed card that
// couldn't be laid at any of those steps, or would show the same there, leaves the search as it
// was.
import masks
import ./card { Card }
import ./draft { Draft, Goal }
import ./grid { Cells, Grid, Lanes, Pose }
import ./paint { Paint }
import ./slot { Slot }
import ./stack { CardIndex, Layer, max_cards }

// These searches only steer the changes. A challenge is judged by a much longer one.
const quick_steps = 100

// What's printed on a card. Unlike a Card, it isn't tested for loose pieces each time that it's
// made.
pub data Print { solid: Cells = 0, front: Paint = Paint {}, back: Paint = Paint {} }

pub fn Print.card(self, size: Grid) -> Card {
  Card { size, solid: @solid, front: @front, back: @back }
}

// What's seen of a card in each pose. One that the grid doesn't allow covers nothing.
type Views { solid: Lanes = [0; 8], planes: [Lanes; 3] = [[0; 8]; 3] }

inline fn Views.new(print: Print, sketch: Draft) -> Views {
  var views = Views { solid: sketch.routes.every_pose(print.solid) }
  for pose in 0..8 {
    if not sketch.size.allows(pose) { views.solid[pose] = 0 }
  }

  for k in 0..3 {
    (front, back) = (
      sketch.routes.every_pose(print.front.planes[k]),
      sketch.routes.every_pose(print.back.planes[k]),
    )
    for pose in 0..8 {
      views.planes[k][pose] = if grid.is_flipped(pose) { back[pose] } else { front[pose] }
    }
  }

  views
}

inline fn Views.paint(self, pose: Pose) -> Paint {
  Paint { planes: [@planes[0][pose], @planes[1][pose], @planes[2][pose]] }
}

inline fn Views.wrong(self, picture: Paint) -> Lanes {
  var wrong = [Cells(0); 8]
  for pose in 0..8 {
    wrong[pose] = @solid[pose]
      & ((@planes[0][pose] ^ picture.planes[0])
        | (@planes[1][pose] ^ picture.planes[1])
        | (@planes[2][pose] ^ picture.planes[2]))
  }

  wrong
}

pub type Rival {
  layers: [Slot; max_cards] = [0; max_cards],
  pub readonly size: Int where 0 <= it <= max_cards = 0,
}

pub fn Rival.layer(self, level: Size) -> Layer {
  require level < @size

  slot.layer_in(@layers[level])
}

// If a picture looks the same when it's turned, so does its stack, and no change can prevent that.
fn Rival.is_turn_of(self, plan: [Layer]) -> Bool {
  if @size != plan.size { return false }
  quarters = (4 + @layer(0).pose % 4 - plan[0].pose % 4) % 4
  for level, planned in plan {
    if @layer(level) != (Layer { ..planned, pose: grid.turned(planned.pose, quarters) }) {
      return false
    }
  }

  true
}

// What one picture's search saw: the open cells at each step, and the rivals.
type Trail { opens: List<Cells> = [], rivals: List<Rival> = [] }

// How many times each of a picture's rivals is counted.
pub type Weight = Int where it >= 1

// `spare` has the trail from before the latest recount, if that searched this picture again.
type Entry {
  weight: Weight,
  trail: Trail = Trail {},
  spare: Trail = Trail {},
  is_stale: Bool = true,
}

type Replaced { index: CardIndex, print: Print, views: Views }

// A round of changes is some calls of `reprint`, one of `recount`, and then `keep` or `undo`.
pub type Census {
  pub readonly count: Size = 0,
  pub readonly prints: List<Print>,  // by card
  views: List<Views>,                // by card
  entries: List<Entry>,              // by picture
  replaced: List<Replaced> = [],
  searched: List<Size> = [],
  search: Search,
}

// Every card starts with no solid cells.
pub fn Census.new(sketch: Draft, weights: [Weight]) -> Census {
  require weights.size == sketch.goals.size

  Census {
    prints: List.filled(sketch.cards, Print {}),
    views: List.filled(sketch.cards, Views {}),
    entries: weights.map(weight => Entry { weight }),
    search: Search {},
  }
}

// Rivals are in the order of their pictures, and then of the search. Each has as many numbers as
// its weight.
pub fn Census.rival(self, number: Size) -> Rival {
  var skipped = 0
  for entry in @entries {
    if entry.trail.rivals.get((number - skipped) / entry.weight) is some(found) { return found }
    skipped += entry.weight * entry.trail.rivals.size
  }

  panic("there aren't that many rivals")
}

pub inline fn Census.reprint(edit self, sketch: Draft, index: CardIndex, print: Print) {
  if print != @prints[index] { @replace_card(sketch, index, print) }
}

simd fn Census.replace_card(edit self, sketch: Draft, index: CardIndex, print: Print) {
  after = Views.new(print, sketch)
  before = replace(edit @views[index], after)
  @search.swap_views(index, before, after)
  @replaced.push(Replaced { index, print: replace(edit @prints[index], print), views: before })
  for i, goal in sketch.goals {
    edit entry = @entries[i]
    if not entry.is_stale {
      entry.is_stale = entry.trail.notices(before, after, goal.picture)
    }
  }
}

// Says whether a changed cell is open at some step where no unchanged one is both open and wrong.
inline fn Trail.notices(self, before: Views, after: Views, picture: Paint) -> Bool {
  (wrong_before, wrong_after) = (before.wrong(picture), after.wrong(picture))
  var wrong = [Cells(0); 8], changed = [Cells(0); 8], noticed = [Cells(0); 8]
  for pose in 0..8 {
    wrong[pose] = wrong_before[pose] & wrong_after[pose]
    changed[pose] =
      (wrong_before[pose] ^ wrong_after[pose]) | (before.solid[pose] ^ after.solid[pose])
  }

  for open in @opens {
    for pose in 0..8 {
      noticed[pose] = if wrong[pose] & open == 0 { noticed[pose] | open } else { noticed[pose] }
    }
  }

  var cells: Cells = 0
  for pose in 0..8 { cells |= noticed[pose] & changed[pose] }
  cells != 0
}

pub fn Census.has_changes(self) -> Bool { not @replaced.is_empty() }

pub simd fn Census.recount(edit self, sketch: Draft) {
  for i, goal in sketch.goals {
    edit entry = @entries[i]
    if not entry.is_stale { continue }
    entry.is_stale = false
    @searched.push(i)
    swap(edit entry.trail, edit entry.spare)
    @search.list_rivals(sketch, goal, edit entry.trail)
    @count += entry.weight * (entry.trail.rivals.size - entry.spare.rivals.size)
  }
}

pub fn Census.keep(edit self) {
  @replaced.clear()
  @searched.clear()
}

pub simd fn Census.undo(edit self) {
  while @replaced.pop() is some(card) {
    @prints[card.index] = card.print
    @search.swap_views(card.index, @views[card.index], card.views)
    @views[card.index] = card.views
  }

  while @searched.pop() is some(i) {
    edit entry = @entries[i]
    swap(edit entry.trail, edit entry.spare)
    @count += entry.weight * (entry.trail.rivals.size - entry.spare.rivals.size)
  }
}

// A set of slots, with a byte for each card and a bit for each pose.
type Layers = [u8; 32]

// Which layers cover one cell of a picture, and which of those show each color there.
type Spot { solid: Layers = [0; 32], showing: [Layers; 8] = [[0; 32]; 8] }

type ColorNumber = u8 where it < 8

// `layers_under` takes cells four at a time, and gets this number once they've run out, since it's
// the trailing zeros of an empty set. Its spot stays empty, so it adds nothing and needs no test.
const no_cell = 64

type Search {
  spots: Box<[Spot; no_cell + 1]> = Box.of([Spot {}; no_cell + 1]),  // by cell
  solids: [Cells; 256] = [0; 256],                                   // by slot
  colors: [ColorNumber; no_cell + 1] = [0; no_cell + 1],             // the picture's, by cell
  laid: Rival = Rival {},
  steps: Int = 0,
}

// Takes one set of a card's views out of the spots, and puts another in.
inline fn Search.swap_views(edit self, index: CardIndex, before: Views, after: Views) {
  for pose in 0..8 {
    (old_paint, new_paint) = (before.paint(pose), after.paint(pose))
    (was, now) = (before.solid[pose], after.solid[pose])
    @solids[slot.position(index, pose)] = now
    grid.each_bit((was ^ now) | (now & old_paint.differences(new_paint)), cell => {
      edit spot = @spots[cell]
      (leaving, coming) = (u8(grid.has(was, cell)) << pose, u8(grid.has(now, cell)) << pose)
      spot.solid[index] ^= leaving ^ coming
      spot.showing[Int(old_paint.color(cell))][index] ^= leaving
      spot.showing[Int(new_paint.color(cell))][index] ^= coming
    })
  }
}

inline fn Search.list_rivals(edit self, sketch: Draft, goal: Goal, edit trail: Trail) {
  for k in 0..64 {
    @colors[k] = (if (goal.picture.planes[0] >> k) & 1 == 1 { u8(1) } else { 0 })
      | (if (goal.picture.planes[1] >> k) & 1 == 1 { u8(2) } else { 0 })
      | (if (goal.picture.planes[2] >> k) & 1 == 1 { u8(4) } else { 0 })
  }

  trail.opens.clear()
  trail.rivals.clear()
  var open = sketch.size.cells(), unused = (u32(1) << sketch.cards) - 1
  for level, layer in goal.plan {
    planned = slot.of(layer.card, layer.pose)
    trail.opens.push(open)
    _ = any_layer(@layers_under(open, unused), other => {
      if other == planned { return false }
      @steps = 0
      if @lay(other, level, open, unused, edit trail.opens) and not @laid.is_turn_of(goal.plan) {
        trail.rivals.push(@laid)
      }

      false
    })

    @laid.layers[level] = planned
    open &= ~@solids[planned]
    unused &= ~(u32(1) << layer.card)
  }
}

// Lays a card, and says whether the stack can be finished. If so, it's left in `laid`.
inline fn Search.lay(
  edit self,
  layer: Slot,
  level: Size,
  open: Cells,
  unused: u32,
  edit opens: List<Cells>,
) -> Bool {
  @laid.layers[level] = layer
  left = open & ~@solids[layer]
  if left == 0 {
    @laid.size = level + 1
    return true
  }

  @steps < quick_steps
    and level + 1 < max_cards
    and @extend(level + 1, left, unused & ~(u32(1) << slot.card_in(layer)), edit opens)
}

simd fn Search.extend(
  edit self,
  level: Size,
  open: Cells,
  unused: u32,
  edit opens: List<Cells>,
) -> Bool {
  @steps += 1
  opens.push(open)
  any_layer(@layers_under(open, unused), layer => @lay(layer, level, open, unused, edit opens))
}

// Returns the layers that would show something, and nothing that's wrong.
inline fn Search.layers_under(self, open: Cells, unused: u32) -> Layers {
  var covering = [u8(0); 32], wrong = [u8(0); 32], remaining = open
  while remaining != 0 {
    // Taking four cells at a time makes the end of the loop easier to predict.
    for _ in 0..4 {
      cell = remaining.trailing_zeros()
      remaining = masks.clear_first_set_bit(remaining)
      spot = @spots[cell]
      color = @colors[cell]
      for k in 0..32 { covering[k] |= spot.solid[k] }
      for k in 0..32 { wrong[k] |= spot.solid[k] & ~spot.showing[color][k] }
    }
  }

  var layers = [u8(0); 32]
  for k in 0..32 {
    layers[k] = if (unused >> k) & 1 == 1 { covering[k] & ~wrong[k] } else { 0 }
  }

  layers
}

// Visits the slots of these layers until the test passes.
inline fn any_layer(layers: Layers, test: fn(Slot) -> Bool) -> Bool {
  var cards = masks.bitmask_x32(card => layers[card] != 0)
  while cards != 0 {
    word = cards.trailing_zeros() / 8
    cards &= ~(u32(0xff) << (8 * word))
    var remaining = layers.load_le64(8 * word)
    while remaining != 0 {
      if test(u8(64 * word + remaining.trailing_zeros())) { return true }
      remaining &= remaining - 1
    }
  }

  false
}

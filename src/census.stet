// Keeps a list of every picture's rivals while the cards change.
//
// A rival is a stack other than the plan that shows the picture. One is listed for each way of
// first leaving the plan, if a short search finds it. Those are few even when the stacks are
// countless, as they are if several spare cards fit in any order.
//
// Each picture remembers which cells were open at every step of its search. A changed card that
// couldn't be laid at any of those steps, or would show the same there, leaves the search as it
// was.
import masks
import ./card { Card }
import ./draft { Draft, Goal }
import ./grid { Cells, Grid, Lanes }
import ./paint { Paint }
import ./stack { CardIndex, Layer, max_cards }

// These searches only steer the changes. A challenge is judged by a much longer one.
const quick_steps = 100

// What's printed on a card. Unlike a Card, it isn't tested for loose pieces each time that it's
// made.
pub data Print { solid: Cells = 0, front: Paint = Paint {}, back: Paint = Paint {} }

pub fn Print.card(self, size: Grid) -> Card {
  Card { size, solid: @solid, front: @front, back: @back }
}

// What's seen of a card in each pose. One that the grid doesn't allow covers nothing.
type Views { solid: Lanes = [0; 8], planes: [Lanes; 3] = [[0; 8]; 3] }

inline fn Views.new(print: Print, sketch: Draft) -> Views {
  var views = Views { solid: sketch.routes.every_pose(print.solid) }
  for pose in 0..8 {
    if not sketch.size.allows(pose) { views.solid[pose] = 0 }
  }

  for k in 0..3 {
    (front, back) = (
      sketch.routes.every_pose(print.front.planes[k]),
      sketch.routes.every_pose(print.back.planes[k]),
    )
    for pose in 0..8 {
      views.planes[k][pose] = if grid.is_flipped(pose) { back[pose] } else { front[pose] }
    }
  }

  views
}

inline fn Views.wrong(self, picture: Paint) -> Lanes {
  var wrong = [Cells(0); 8]
  for pose in 0..8 {
    wrong[pose] = @solid[pose]
      & ((@planes[0][pose] ^ picture.planes[0])
        | (@planes[1][pose] ^ picture.planes[1])
        | (@planes[2][pose] ^ picture.planes[2]))
  }

  wrong
}

// Each layer is 8 * card + pose.
pub type Rival {
  layers: [u8; max_cards] = [0; max_cards],
  pub readonly size: Int where 0 <= it <= max_cards = 0,
}

pub fn Rival.layer(self, level: Size) -> Layer {
  require level < @size

  Layer { card: @layers[level] / 8, pose: @layers[level] % 8 }
}

// If a picture looks the same when it's turned, so does its stack, and no change can prevent that.
fn Rival.is_turn_of(self, plan: [Layer]) -> Bool {
  if @size != plan.size { return false }
  quarters = (4 + @layer(0).pose % 4 - plan[0].pose % 4) % 4
  for level, planned in plan {
    if @layer(level) != (Layer { ..planned, pose: grid.turned(planned.pose, quarters) }) {
      return false
    }
  }

  true
}

type Trail { opens: List<Cells> = [], rivals: List<Rival> = [] }

// `spare` has the trail from before the latest recount, if that searched this picture again.
type Entry { trail: Trail = Trail {}, spare: Trail = Trail {}, is_stale: Bool = true }

type Replaced { index: CardIndex, print: Print, views: Views }

// A round of changes is some calls of `reprint`, one of `recount`, and then `keep` or `undo`.
pub type Census {
  pub readonly count: Size = 0,
  pub readonly prints: List<Print>,  // by card
  views: List<Views>,                // by card
  entries: List<Entry>,              // by picture
  replaced: List<Replaced> = [],
  searched: List<Size> = [],
  search: Search,
}

// Every card starts with no solid cells.
pub fn Census.new(sketch: Draft) -> Census {
  Census {
    prints: List.filled(sketch.cards, Print {}),
    views: List.filled(sketch.cards, Views {}),
    entries: List.filled(sketch.goals.size, Entry {}),
    search: Search {},
  }
}

// Rivals are in the order of their pictures, and then of the search.
pub fn Census.rival(self, number: Size) -> Rival {
  var skipped = 0
  for entry in @entries {
    if entry.trail.rivals.get(number - skipped) is some(found) { return found }
    skipped += entry.trail.rivals.size
  }

  panic("there aren't that many rivals")
}

pub inline fn Census.reprint(edit self, sketch: Draft, index: CardIndex, print: Print) {
  if print != @prints[index] { @replace_card(sketch, index, print) }
}

simd fn Census.replace_card(edit self, sketch: Draft, index: CardIndex, print: Print) {
  after = Views.new(print, sketch)
  before = replace(edit @views[index], after)
  @replaced.push(Replaced { index, print: replace(edit @prints[index], print), views: before })
  for i, goal in sketch.goals {
    edit entry = @entries[i]
    if not entry.is_stale {
      entry.is_stale = entry.trail.notices(before, after, goal.picture)
    }
  }
}

// Says whether a changed cell is open at some step where no unchanged one is both open and wrong.
inline fn Trail.notices(self, before: Views, after: Views, picture: Paint) -> Bool {
  (wrong_before, wrong_after) = (before.wrong(picture), after.wrong(picture))
  var wrong = [Cells(0); 8], changed = [Cells(0); 8], noticed = [Cells(0); 8]
  for pose in 0..8 {
    wrong[pose] = wrong_before[pose] & wrong_after[pose]
    changed[pose] =
      (wrong_before[pose] ^ wrong_after[pose]) | (before.solid[pose] ^ after.solid[pose])
  }

  for open in @opens {
    for pose in 0..8 {
      noticed[pose] = if wrong[pose] & open == 0 { noticed[pose] | open } else { noticed[pose] }
    }
  }

  var cells: Cells = 0
  for pose in 0..8 { cells |= noticed[pose] & changed[pose] }
  cells != 0
}

pub fn Census.has_changes(self) -> Bool { not @replaced.is_empty() }

pub simd fn Census.recount(edit self, sketch: Draft) {
  for i, goal in sketch.goals {
    edit entry = @entries[i]
    if not entry.is_stale { continue }
    entry.is_stale = false
    @searched.push(i)
    swap(edit entry.trail, edit entry.spare)
    @search.list_rivals(@views, goal, sketch.size.cells(), edit entry.trail)
    @count += entry.trail.rivals.size - entry.spare.rivals.size
  }
}

pub fn Census.keep(edit self) {
  @replaced.clear()
  @searched.clear()
}

pub fn Census.undo(edit self) {
  while @replaced.pop() is some(card) {
    @prints[card.index] = card.print
    @views[card.index] = card.views
  }

  while @searched.pop() is some(i) {
    edit entry = @entries[i]
    swap(edit entry.trail, edit entry.spare)
    @count += entry.trail.rivals.size - entry.spare.rivals.size
  }
}

// A set of layers, with bit 8 * card + pose for each.
type Layers = [u64; 4]

// The items are numbered 8 * card + pose. Those beyond the deck cover nothing.
type Search {
  solid: [Cells; 256] = [0; 256],
  wrong: [Cells; 256] = [0; 256],
  cards: Int where 0 <= it <= max_cards = 0,
  laid: Rival = Rival {},
  steps: Int = 0,
}

inline fn Search.list_rivals(
  edit self,
  views: [Views],
  goal: Goal,
  cells: Cells,
  edit trail: Trail,
) {
  @cards = views.size
  for index, card in views {
    wrong = card.wrong(goal.picture)
    for pose in 0..8 { @solid[8 * index + pose] = card.solid[pose] }
    for pose in 0..8 { @wrong[8 * index + pose] = wrong[pose] }
  }

  trail.opens.clear()
  trail.rivals.clear()
  var open = cells, unused = (u64(1) << views.size) - 1
  for level, layer in goal.plan {
    planned = 8 * layer.card + layer.pose
    trail.opens.push(open)
    each_layer(@layers_under(open, unused), other => {
      if other == planned { return }
      @steps = 0
      if @lay(other, level, open, unused, edit trail.opens) and not @laid.is_turn_of(goal.plan) {
        trail.rivals.push(@laid)
      }
    })

    @laid.layers[level] = u8(planned)
    open &= ~@solid[planned]
    unused &= ~grid.only(layer.card)
  }
}

// Lays a card, and says whether the stack can be finished. If so, it's left in `laid`.
inline fn Search.lay(
  edit self,
  layer: Int,
  level: Size,
  open: Cells,
  unused: u64,
  edit opens: List<Cells>,
) -> Bool {
  @laid.layers[level] = u8(layer)
  left = open & ~@solid[layer]
  if left == 0 {
    @laid.size = level + 1
    return true
  }

  @steps < quick_steps
    and level + 1 < max_cards
    and @extend(level + 1, left, unused & ~grid.only(layer / 8), edit opens)
}

simd fn Search.extend(
  edit self,
  level: Size,
  open: Cells,
  unused: u64,
  edit opens: List<Cells>,
) -> Bool {
  @steps += 1
  opens.push(open)
  layers = @layers_under(open, unused)
  for word in 0..4 {
    var remaining = layers[word]
    while remaining != 0 {
      if @lay(64 * word + remaining.trailing_zeros(), level, open, unused, edit opens) {
        return true
      }

      remaining &= remaining - 1
    }
  }

  false
}

inline fn each_layer(layers: Layers, visit: fn(Int)) {
  for word in 0..4 { grid.each_bit(layers[word], bit => visit(64 * word + bit)) }
}

// Returns the layers that would show something, and nothing that's wrong.
inline fn Search.layers_under(self, open: Cells, unused: u64) -> Layers {
  var layers = [u64(0); 4]
  for word in 0..(@cards + 7) / 8 {
    layers[word] = masks.bitmask_x64(
      k => (@wrong[64 * word + k] & open == 0) & (@solid[64 * word + k] & open != 0)
    ) & spread[Int((unused >> (8 * word)) & 0xff)]
  }

  layers
}

const spread: [u64; 256] = spread_bits()

fn spread_bits() -> [u64; 256] {
  var words = [u64(0); 256]
  for n in 0..256 {
    for bit in 0..8 { words[n] |= u64((n >> bit) & 1) * (u64(0xff) << (8 * bit)) }
  }

  words
}

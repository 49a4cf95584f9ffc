// Finds a stack that comes close to a picture, for a draft that may not show it yet.
//
// It has a lane for each pose. Cards keep still, and the picture and its open cells are moved onto
// them, so that a card whose colors change needn't be turned eight ways.
import masks
import random { Rng }
import ./draft { Depth, Draft, max_depth }
import ./grid { Cells, Grid, Lanes }
import ./paint { Paint }
import ./row { Route, Row }
import ./slot { Slot }
import ./stack { CardIndex, Layer, Stack, max_cards }

// The first four lanes have the card's front, and the others its back.
type Look { planes: [Lanes; 3] = [[0; 8]; 3], claimed: Lanes = [0; 8] }

// How many cells a layer shows.
type Count = u8 where it <= 64

pub type Scout {
  pub readonly found: Stack = [],
  looks: [Look; max_cards] = [Look {}; max_cards],  // by card
  right: [Lanes; max_cards] = [[0; 8]; max_cards],  // by card
  targets: List<[Lanes; 3]>,                        // by picture
  // These are by slot, in rows of eight cards.
  shown: [Count; 256] = [0; 256],
  shown_right: [Count; 256] = [0; 256],
  choices: [u64; 4],  // has a bit for each slot whose pose is allowed
  all_open: Lanes,    // A pose that isn't allowed has no open cells.
}

pub fn Scout.new(sketch: Draft) -> Scout {
  var choices = [u64(0); 4]
  for n in 0..8 * sketch.cards {
    choices[n / 64] |= u64(sketch.size.allows(slot.pose_in(u8(n)))) << (n % 64)
  }

  var all_open = [Cells(0); 8]
  for pose in 0..8 {
    if sketch.size.allows(pose) { all_open[pose] = sketch.size.cells() }
  }

  targets = sketch.goals.map(goal => on_each_pose(goal.picture, sketch.size))
  Scout { targets, choices, all_open }
}

fn on_each_pose(picture: Paint, size: Grid) -> [Lanes; 3] {
  var planes = [[Cells(0); 8]; 3]
  for pose in 0..8 {
    if not size.allows(pose) { continue }
    for k in 0..3 {
      planes[k][pose] = size.place(picture.planes[k], grid.relative(0, pose))
    }
  }

  planes
}

// This has to be called for each face whose votes or windows have changed.
pub inline fn Scout.look_at(edit self, sketch: Draft, index: CardIndex, is_back: Bool) {
  (winners, claimed) = sketch.face(index, is_back)
  edit look = @looks[index]
  first = 4 * Int(is_back)
  for k in 0..3 {
    for turns in 0..4 { look.planes[k][first + turns] = winners.planes[k] }
  }

  for turns in 0..4 { look.claimed[first + turns] = claimed }
}

pub inline fn Scout.look_at_plan(edit self, sketch: Draft, index: Size) {
  for layer in sketch.goals[index].plan {
    @look_at(sketch, layer.card, grid.is_flipped(layer.pose))
  }
}

// Puts a stack of `depth` cards in `found`. Going down, it takes the card with the fewest faults,
// which are its wrong cells and the cells by which it misses its share. Ties are broken at random.
// A cell that no other picture has claimed can take any color, so it's never wrong.
pub inline fn Scout.near_miss(edit self, sketch: Draft, index: Size, depth: Depth, edit rng: Rng) {
  require depth <= sketch.cards

  target = @targets[index]
  for card in 0..sketch.cards {
    (look, solid) = (@looks[card], sketch.solid(card))
    for pose in 0..8 {
      differences = (look.planes[0][pose] ^ target[0][pose])
        | (look.planes[1][pose] ^ target[1][pose])
        | (look.planes[2][pose] ^ target[2][pose])
      @right[card][pose] = solid & ~(differences & look.claimed[pose])
    }
  }

  share = draft.fair_share(sketch.size, depth)
  var open = copy @all_open, choices = copy @choices
  @found.clear()
  for cards_below in reverse 0..depth {
    for card in 0..sketch.cards {
      solid = sketch.solid(card)
      for pose in 0..8 {
        @shown[slot.position(card, pose)] = u8((open[pose] & solid).count_ones())
      }

      for pose in 0..8 {
        @shown_right[slot.position(card, pose)] = u8((open[pose] & @right[card][pose]).count_ones())
      }
    }

    best =
      @cheapest(sketch.cards, choices, open[0].count_ones(), share, share * cards_below, edit rng)
    layer = slot.layer_in(best)
    @found.push(layer)
    choices[best / 64] &= ~(u64(0xff) << (8 * (layer.card % 8)))
    var solids = [Cells(0); 8]
    for pose in 0..8 { solids[pose] = sketch.solid(layer.card, pose) }
    for pose in 0..8 { open[pose] &= ~solids[Int(seen_from[layer.pose][pose])] }
  }
}

type PoseIndex = u64 where it < 8

const seen_from: [[PoseIndex; 8]; 8] = relative_poses()

fn relative_poses() -> [[PoseIndex; 8]; 8] {
  var poses: [[PoseIndex; 8]; 8] = [[0; 8]; 8]
  for pose in 0..8 {
    for viewer in 0..8 { poses[pose][viewer] = u64(grid.relative(pose, viewer)) }
  }

  poses
}

// No choice costs this much, since a layer shows at most `reserved` cells too many.
const dearest: u8 = 255

// Returns a layer's slot. A fault costs 2, and a cell that's left open costs 1 while a lower card
// may still get it right. The cards below need `reserved` cells. Costs are only compared, so they
// leave out whatever is the same for every choice.
inline fn Scout.cheapest(
  self,
  cards: Int,
  choices: [u64; 4],
  open: Int,
  share: Int,
  reserved: Int,
  edit rng: Rng,
) -> Slot {
  require 0 <= cards <= max_cards, 0 <= open <= 64, 0 <= share <= 32, 0 <= reserved <= 30

  (least, most) = (u8(share), u8(max(open - reserved, 0)))
  var best = 0, best_cost = dearest, ties = 0
  for block in 0..(cards + 7) / 8 {
    var costs = [u8(0); 64]
    for k in 0..64 {
      (shown, right) = (@shown[64 * block + k], @shown_right[64 * block + k])
      missed = max(least, shown) - shown + (max(most, shown) - most)
      cost = 2 * (64 - right + missed) + (if reserved == 0 { 0 } else { shown })
      costs[k] = if (choices[block] >> k) & 1 == 1 { cost } else { dearest }
    }

    // A choice takes part in the draw if none before it is cheaper.
    lows = running_minimums(costs)
    grid.each_bit(
      choices[block] & masks.bitmask_x64(k => costs[k] <= min(lows[k], best_cost)),
      k => {
        ties = ties * Int(costs[k] == best_cost) + 1
        best_cost = costs[k]
        best += (64 * block + k - best) * Int(rng.below(ties) == 0)
      },
    )
  }

  u8(best)
}

const backward_steps: [Route; 6] = steps_back()

fn steps_back() -> [Route; 6] {
  var routes: [Route; 6] = [[0; 64]; 6]
  for step in 0..6 {
    for k in 0..64 { routes[step][k] = u8(max(k - (1 << step), 0)) }
  }

  routes
}

inline fn running_minimums(costs: Row) -> Row {
  var lows = costs
  for step in 0..6 {
    earlier = row.moved(lows, backward_steps[step])
    for k in 0..64 { lows[k] = min(lows[k], earlier[k]) }
  }

  lows
}

// The plain version, which tests compare the program with, seed for seed. It has to follow any
// change to the rules, but mustn't share the code that it checks.
//
// A deck that's being designed. It has each card's windows, and a planned stack for each picture.
// The colors follow from those: each cell of a picture votes for its color on the face that's seen
// there. A vote that loses is a wrong cell, and so is a cell that no card covers.
//
// The designer opens and closes millions of windows, so each change updates only the votes that it
// moves, which is at most one for each picture.
import ../draft { Depth, max_depth }
import ../grid { Cell, Cells, Grid, Pose }
import ../paint { Color, Paint }
import ../pictures { Gallery }
import ../stack { CardIndex, Stack }

pub type Draft {
  pub readonly size: Grid,
  pub readonly solids: List<Cells>,
  pub readonly goals: List<Goal>,
  pub readonly wrong_cells: Int = 0,
  // How many more cells would have to be seen for every planned card to show its share.
  pub readonly shortfall: Int = 0,
  routes: Routes,
  uses: List<List<Use>>,  // by card
  ballots: List<Ballot>,  // by `ballot_index`
}

// A picture that has no plan yet casts no votes.
pub type Goal {
  pub readonly picture: Paint,
  pub readonly plan: Stack = [],
  colors: [Color; 64],
  share: Int = 0,
  covers: [u8; 64] = [0; 64],  // For each cell, this has a bit for each layer that's solid there.
  seen: [Int; max_depth] = [0; max_depth],  // This counts the cells that each layer shows.
}

type Use { goal: Size, level: Int where 0 <= it < max_depth, pose: Pose }

// Where each cell of a card lands in each pose, and the way back.
type Routes { to_picture: [[u8; 64]; 8], to_card: [[u8; 64]; 8] }

// The votes for each color, on one cell of one face. `most` is the winner's count.
type Ballot { votes: [i32; 8] = [0; 8], most: i32 = 0 }

// A card earns its place in a stack by showing at least half of an even split of the picture.
pub fn fair_share(size: Grid, depth: Depth) -> Int { size.area().ceil_div(2 * depth) }

pub fn Draft.new(gallery: Gallery, take solids: List<Cells>) -> Draft {
  Draft {
    size: gallery.size,
    goals: gallery.pictures.map(picture => Goal.new(picture.paint)),
    routes: Routes.new(gallery.size),
    uses: List.filled(solids.size, List<Use>()),
    ballots: List.filled(128 * solids.size, Ballot {}),
    solids,
  }
}

fn Goal.new(picture: Paint) -> Goal {
  var colors = [Color.white; 64]
  for cell in 0..64 { colors[cell] = picture.color(cell) }
  Goal { picture, colors }
}

fn Routes.new(size: Grid) -> Routes {
  var routes = Routes { to_picture: [[0; 64]; 8], to_card: [[0; 64]; 8] }
  for pose in 0..8 {
    if not size.allows(pose) { continue }
    grid.each_bit(size.cells(), cell => {
      spot = size.place(grid.only(cell), pose).trailing_zeros()
      routes.to_picture[pose][cell] = u8(spot)
      routes.to_card[pose][spot] = u8(cell)
    })
  }

  routes
}

// A draft with no faults shows every picture by its plan.
pub fn Draft.faults(self) -> Int { @wrong_cells + @shortfall }

// Gives a picture another plan, which may be empty, and returns its old one.
pub fn Draft.replan(edit self, index: Size, take plan: Stack) -> Stack {
  @count_plan(index, -1)
  for layer in @goals[index].plan { @uses[layer.card].retain(use => use.goal != index) }

  edit goal = @goals[index]
  goal.covers.fill(0)
  for level, layer in plan {
    @uses[layer.card].push(Use { goal: index, level, pose: layer.pose })
    covered = @size.place(@solids[layer.card], layer.pose)
    grid.each_bit(covered, spot => { goal.covers[spot] |= u8(1) << level })
  }

  if not plan.is_empty() { goal.share = fair_share(@size, plan.size) }
  previous = replace(edit goal.plan, plan)
  @count_plan(index, 1)
  previous
}

// Opens or closes a window. Doing it again undoes it.
pub fn Draft.toggle(edit self, index: CardIndex, cell: Cell) {
  @solids[index] ^= grid.only(cell)
  for i in 0..@uses[index].size {
    Use { goal, level, pose } = @uses[index][i]
    spot = Int(@routes.to_picture[pose][cell])
    is_seen = @goals[goal].covers[spot].trailing_zeros() >= level
    if is_seen { @count_cell(goal, spot, -1) }
    @goals[goal].covers[spot] ^= u8(1) << level
    if is_seen { @count_cell(goal, spot, 1) }
  }
}

fn Draft.count_plan(edit self, index: Size, change: i32) {
  if @goals[index].plan.is_empty() { return }
  @shortfall += @goals[index].share * @goals[index].plan.size * change
  grid.each_bit(@size.cells(), spot => @count_cell(index, spot, change))
}

// Adds one cell of a picture to the totals if `change` is 1, or takes it out if that's -1.
inline fn Draft.count_cell(edit self, index: Size, spot: Cell, change: i32) {
  edit goal = @goals[index]
  if goal.covers[spot] == 0 {
    @wrong_cells += change
    return
  }

  level = goal.covers[spot].trailing_zeros()
  lacking = goal.share - goal.seen[level]
  goal.seen[level] += change
  @shortfall += max(lacking - change, 0) - max(lacking, 0)

  layer = goal.plan[level]
  cell = Int(@routes.to_card[layer.pose][spot])
  edit ballot = @ballots[ballot_index(layer.card, grid.is_flipped(layer.pose), cell)]
  @wrong_cells += ballot.vote(goal.colors[spot], change)
}

fn ballot_index(index: CardIndex, is_back: Bool, cell: Cell) -> Int {
  128 * index + 64 * Int(is_back) + cell
}

// Returns the change in the number of losing votes.
inline fn Ballot.vote(edit self, color: Color, change: i32) -> Int {
  @votes[Int(color)] += change
  var most: i32 = 0
  for k in 0..8 { most = max(most, @votes[k]) }
  change - (most - replace(edit @most, most))
}

// Returns a face's winning colors, and the cells that have any votes. The others are left white.
pub fn Draft.face(self, index: CardIndex, is_back: Bool) -> (Paint, Cells) {
  var winners = Paint {}, claimed: Cells = 0
  grid.each_bit(@solids[index], cell => {
    ballot = @ballots[ballot_index(index, is_back, cell)]
    if ballot.most == 0 { return }
    winners.set(cell, Color.all[ballot.votes.find(ballot.most) else panic("no color has won")])
    claimed |= grid.only(cell)
  })

  (winners, claimed)
}

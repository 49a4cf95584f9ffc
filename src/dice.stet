// Decides which changes to keep, at some temperature.
import random { Rng }

// Dearer changes are never kept.
pub const cost_limit = 128

pub type Heat {
  chances: [Int; cost_limit],  // For each cost, this is the chance in 2^32 that a change is kept.
  ceilings: [Ceiling; 256],    // No dearer change is kept by a draw that has this top byte.
}

pub fn Heat.new(temperature: F64) -> Heat {
  ratio = (-1.0 / temperature).exp()
  var chances = [0; cost_limit], chance = F64(1 << 32)
  for edit entry in chances {
    entry = chance.floor().to_int() else panic("a chance is out of range")
    chance *= ratio
  }

  var ceilings: [Ceiling; 256] = [0; 256], top = 0
  for cost in reverse 0..cost_limit {
    while top << 24 < chances[cost] {
      ceilings[top] = i32(cost)
      top += 1
    }
  }

  Heat { chances, ceilings }
}

pub fn Heat.accepts(self, cost: Int, edit rng: Rng) -> Bool {
  cost <= 0 or (cost < cost_limit and Int(rng.next() >> 32) < @chances[cost])
}

const block_size = 64

type Ceiling = i32 where 0 <= it < cost_limit

// A ring of a generator's next 256 numbers, so that many changes can be weighed at once. A place in
// the ring is a u8, which is meant to wrap.
pub type Dice {
  heat: Heat,
  rng: Rng,
  pub next: u8 = 0,  // the first number that hasn't been used
  filled_blocks: Size = 0,
  block_starts: [Rng; 4],
  numbers: [u32; 256] = [0; 256],       // the top half of each
  ceilings: [Ceiling; 272] = [0; 272],  // The last 16 repeat the first, so a stretch needn't wrap.
}

pub fn Dice.new(heat: Heat, rng: Rng) -> Dice { Dice { heat, rng, block_starts: [rng; 4] } }

inline fn Dice.ready(self) -> u8 { u8(@filled_blocks % 4 * block_size) -% @next }

// Makes sure that there's a number for each cell of a card.
pub inline fn Dice.top_up(edit self) {
  if @ready() < block_size { @fill_block() }
}

simd fn Dice.fill_block(edit self) {
  block = @filled_blocks % 4
  @block_starts[block] = @rng
  var rng = @rng
  for i in block * block_size..(block + 1) * block_size {
    number = rng.next()
    @numbers[i] = u32(number >> 32)
    @ceilings[i] = @heat.ceilings[Int(number >> 56)]
  }

  if block == 0 {
    for i in 0..16 { @ceilings[256 + i] = @ceilings[i] }
  }

  @rng = rng
  @filled_blocks += 1
}

// Returns, for each of 16 numbers, a cost above which it keeps no change.
pub inline fn Dice.ceilings_from(self, place: u8) -> [i32; 16] {
  var found = [i32(0); 16]
  for k in 0..16 { found[k] = @ceilings[Int(place) + k] }
  found
}

// Any number keeps a change that costs nothing.
pub inline fn Dice.keeps(self, place: u8, cost: Int) -> Bool {
  cost < cost_limit and @numbers[place] < @heat.chances[max(cost, 0)]
}

// This does as Heat.accepts would with the generator.
pub inline fn Dice.accepts(edit self, cost: Int) -> Bool {
  is_kept = @keeps(@next, cost)
  @next +%= u8((cost > 0) & (cost < cost_limit))
  is_kept
}

// Returns the generator as it would be if only the used numbers had been drawn.
pub fn Dice.rewound(self) -> Rng {
  if @ready() == 0 { return @rng }
  var rng = @block_starts[@next / block_size]
  for _ in 0..@next % block_size { _ = rng.next() }
  rng
}

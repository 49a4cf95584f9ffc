// Fits all the pictures onto one deck, by simulated annealing. Each pass asks the scout for a
// better stack for every picture, and then opens and closes windows to mend what's still wrong.
import random { Rng }
import ./cutter { Cutter }
import ./dice { Dice, Heat }
import ./draft { Depth, Draft }
import ./pictures { Gallery }
import ./scout { Scout }
import ./stack { CardCount, Layer }
import ./sweep { Sweeper, fault_cost }

// Temperatures are in edges to cut, as costs are.
const first_temperature = 11.0
const last_temperature = 1.0
const sweeps_per_pass = 6

// Plans a stack of `depths[i]` cards for picture i. The result may still have faults.
pub fn anneal(
  gallery: Gallery,
  cards: CardCount,
  depths: [Depth],
  passes: Size,
  edit rng: Rng,
) -> Draft {
  require depths.size == gallery.pictures.size, passes > 0

  knife = Cutter.new(gallery.size)
  var sketch = Draft.new(gallery, List.filled_by(cards, _ => knife.random_card(edit rng)))
  var sweeper = Sweeper.new(gallery.size), finder = Scout.new(sketch)
  for pass in 0..passes {
    cooling = (last_temperature / first_temperature).pow(F64(pass + 1) / F64(passes))
    heat = Heat.new(first_temperature * cooling)
    try_other_plans(edit sketch, edit finder, depths, heat, edit rng)
    var rolls = Dice.new(heat, rng)
    for _ in 0..sweeps_per_pass {
      for index in 0..cards { sweeper.sweep(edit sketch, index, edit rolls) }
    }

    rng = rolls.rewound()
  }

  sketch
}

simd fn try_other_plans(
  edit sketch: Draft,
  edit finder: Scout,
  depths: [Depth],
  heat: Heat,
  edit rng: Rng,
) {
  for index in 0..sketch.cards {
    for is_back in [false, true] { finder.look_at(sketch, index, is_back) }
  }

  for index, depth in depths {
    sketch.withdraw(index)
    finder.look_at_plan(sketch, index)
    finder.near_miss(sketch, index, depth, edit rng)
    if is_worth_taking(sketch, index, finder.found, heat, edit rng) {
      sketch.set_plan(index, finder.found)
    } else {
      sketch.keep_plan(index)
    }

    finder.look_at_plan(sketch, index)
  }
}

// The picture's votes have been withdrawn, so both plans are weighed against the other pictures'.
inline fn is_worth_taking(
  sketch: Draft,
  index: Size,
  plan: [Layer],
  heat: Heat,
  edit rng: Rng,
) -> Bool {
  previous = sketch.goals[index].plan
  if previous.is_empty() { return true }
  if plan == previous { return false }
  added = sketch.faults_with(index, plan) - sketch.faults_with(index, previous)
  heat.accepts(fault_cost * added, edit rng)
}

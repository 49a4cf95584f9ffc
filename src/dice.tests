import random

test "dice decide as the generator would, and hand it back in step" (
  seed: Int,
  heat: u8,
  cards: u8,
) {
  weather = Heat.new(1.0 + F64(heat) / 25.0)
  var rng = random.new(seed), costs = random.stream(seed, 1)
  var dice = Dice.new(weather, rng)
  for _ in 0..cards % 16 {
    dice.top_up()
    for _ in 0..64 {
      cost = if cards < 128 { costs.between(1, 20) } else { costs.between(-20, 140) }
      ceiling = dice.ceilings_from(dice.next -% 15)[15]
      is_kept = dice.accepts(cost)
      expect is_kept == weather.accepts(cost, edit rng)
      expect cost <= ceiling or not is_kept
    }
  }

  var rewound = dice.rewound()
  expect rewound.next() == rng.next()
}

import random

test "it finds the winners that plain counts do" (seed: Int, voters: u8) {
  var rng = random.new(seed), tallies = Tallies.new(2, voters), counts = [[0; 8]; 64]
  for _ in 0..voters {
    var colors = [u8(0); 64], withdrawn: Cells = 0
    for cell in 0..64 {
      color = rng.below(1 + cell % 8)
      if rng.below(8) < cell / 8 { continue }
      colors[cell] = u8(1) << color
      is_withdrawn = counts[cell][color] > 0 and rng.chance(0.2)
      counts[cell][color] += if is_withdrawn { -1 } else { 1 }
      if is_withdrawn { withdrawn |= u64(1) << cell }
    }

    tallies.cast(0, colors, withdrawn)
  }

  tallies.copy_face(0, 1)
  first = tallies.first_winners(1)
  for cell, votes in counts {
    most = votes.max() else panic("there are eight colors")
    expect tallies.winners(1)[cell]
      == u8([0, 1, 2, 3, 4, 5, 6, 7].sum(n => Int(votes[n] == most) << n))
    expect votes.find(most) == first[cell].trailing_zeros() and first[cell].count_ones() == 1
    expect (tallies.voted(1) >> cell) & 1 == u64(most > 0)
  }
}

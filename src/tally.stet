// Counts the votes for each color, in every cell of some faces.
//
// The counts are binary numbers that are stored a digit at a time. In the row for a digit, bit n of
// a cell's byte belongs to color n. So one ripple of carries casts a vote in all 64 cells.
import ./grid { Cells }
import ./row { Row }

type Digits = Int where 1 <= it <= 64

pub type Tallies {
  digits: Digits,
  counts: List<Row>,  // `digits` rows for each face, from the lowest
  // For each face, this has the colors with the most votes. Where there are none, all eight tie.
  pub readonly winners: List<Row>,
}

// No color may get more than `voters` votes in a cell.
pub fn Tallies.new(faces: Size, voters: Size) -> Tallies {
  digits = max(u64(voters).bit_width(), 1)
  Tallies {
    digits,
    counts: List.filled(faces * digits, [u8(0); 64]),
    winners: List.filled(faces, [u8(0xff); 64]),
  }
}

// Adds a vote in each cell that has a color, or takes it back if the cell is one of `withdrawn`.
pub inline fn Tallies.cast(edit self, face: u8, colors: Row, withdrawn: Cells) {
  borrowing = row.within([0xff; 64], withdrawn)
  edit counts = @counts.chunk(face, @digits)
  var carry = colors
  for edit digit in counts {
    before = copy digit
    for k in 0..64 { digit[k] = before[k] ^ carry[k] }
    for k in 0..64 { carry[k] &= before[k] ^ borrowing[k] }
  }

  var leaders = [u8(0xff); 64]
  for digit in reverse counts {
    for k in 0..64 {
      leaders[k] = if leaders[k] & digit[k] != 0 { leaders[k] & digit[k] } else { leaders[k] }
    }
  }

  @winners[face] = leaders
}

// Returns each cell's winner. A tie goes to the color with the lowest number.
pub inline fn Tallies.first_winners(self, face: u8) -> Row {
  tied = @winners[face]
  var first = [u8(0); 64]
  for k in 0..64 { first[k] = tied[k] & (0 -% tied[k]) }
  first
}

// Returns the cells that have any votes.
pub inline fn Tallies.voted(self, face: u8) -> Cells {
  var colors = [u8(0); 64]
  for digit in @counts.chunk(face, @digits) {
    for k in 0..64 { colors[k] |= digit[k] }
  }

  row.having(colors, 0xff)
}

pub inline fn Tallies.copy_face(edit self, from: u8, to: u8) {
  for digit in 0..@digits {
    @counts[to * @digits + digit] = @counts[from * @digits + digit]
  }

  @winners[to] = @winners[from]
}

// Gives a spare face another's winners, with the ties broken.
pub inline fn Tallies.keep_first_winners(edit self, from: u8, to: u8) {
  @winners[to] = @first_winners(from)
}

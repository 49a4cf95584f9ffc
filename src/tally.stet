// Counts the votes for each color, in every cell of some faces.
//
// The counts are binary numbers that are stored a digit at a time. In the row for a digit, bit n of
// a cell's byte belongs to color n. So one ripple of carries casts a vote in all 64 cells.
import ./grid { Cells }
import ./row { Row }

const low_digits = 4

// `winners` has the colors with the most votes. Where there are none, all eight tie.
type Tally { winners: Row = [0xff; 64], digits: [Row; low_digits] = [[0; 64]; low_digits] }

pub type Face = u8 where it < 64

pub type Tallies {
  faces: List<Tally>,
  // Few counts need more than the low digits, so the rest are only touched for a `tall` face.
  high_digits: Size,
  high: List<Row>,  // by face, and then from the lowest
  tall: u64 = 0,
}

// No color may get more than `voters` votes in a cell.
pub fn Tallies.new(faces: Size, voters: Size) -> Tallies {
  high_digits = max(u64(voters).bit_width() - low_digits, 0)
  Tallies {
    faces: List.filled(faces, Tally {}),
    high_digits,
    high: List.filled(faces * high_digits, [u8(0); 64]),
  }
}

// Adds a vote in each cell that has a color, or takes it back if the cell is one of `withdrawn`.
pub inline fn Tallies.cast(edit self, face: Face, colors: Row, withdrawn: Cells) {
  borrowing = row.within([0xff; 64], withdrawn)
  edit tally = @faces[face]
  var carry = colors, digits = [[u8(0); 64]; low_digits], leaders = [u8(0xff); 64]
  for n in 0..low_digits {
    digits[n] = add_digit(tally.digits[n], edit carry, borrowing)
    tally.digits[n] = digits[n]
  }

  if row.having(carry, 0xff) | ((@tall >> face) & 1) != 0 {
    edit high = @high.chunk(face, @high_digits)
    var counted: Cells = 0
    for edit digit in high {
      digit = add_digit(digit, edit carry, borrowing)
      counted |= row.having(digit, 0xff)
    }

    for digit in reverse high { narrow(edit leaders, digit) }
    @tall = (@tall & ~(u64(1) << face)) | (u64(counted != 0) << face)
  }

  for n in 0..low_digits { narrow(edit leaders, digits[low_digits - 1 - n]) }
  tally.winners = leaders
}

inline fn add_digit(digit: Row, edit carry: Row, borrowing: Row) -> Row {
  var sum = [u8(0); 64]
  for k in 0..64 { sum[k] = digit[k] ^ carry[k] }
  for k in 0..64 { carry[k] &= digit[k] ^ borrowing[k] }
  sum
}

// Keeps the leaders that have this digit, if any do.
inline fn narrow(edit leaders: Row, digit: Row) {
  for k in 0..64 {
    leaders[k] = if leaders[k] & digit[k] != 0 { leaders[k] & digit[k] } else { leaders[k] }
  }
}

pub inline fn Tallies.winners(self, face: Face) -> Row { @faces[face].winners }

// Returns each cell's winner. A tie goes to the color with the lowest number.
pub inline fn Tallies.first_winners(self, face: Face) -> Row {
  tied = @winners(face)
  var first = [u8(0); 64]
  for k in 0..64 { first[k] = tied[k] & (0 -% tied[k]) }
  first
}

// Returns the cells that have any votes.
pub inline fn Tallies.voted(self, face: Face) -> Cells {
  var colors = [u8(0); 64]
  for n in 0..low_digits {
    for k in 0..64 { colors[k] |= @faces[face].digits[n][k] }
  }

  if (@tall >> face) & 1 == 1 {
    for digit in @high.chunk(face, @high_digits) {
      for k in 0..64 { colors[k] |= digit[k] }
    }
  }

  row.having(colors, 0xff)
}

pub inline fn Tallies.copy_face(edit self, from: Face, to: Face) {
  for n in 0..low_digits { @faces[to].digits[n] = @faces[from].digits[n] }
  @faces[to].winners = @faces[from].winners
  if ((@tall >> from) | (@tall >> to)) & 1 == 1 {
    for n in 0..@high_digits {
      @high[to * @high_digits + n] = @high[from * @high_digits + n]
    }

    @tall |= u64(1) << to
  }
}

// Gives a spare face another's winners, with the ties broken.
pub inline fn Tallies.keep_first_winners(edit self, from: Face, to: Face) {
  @faces[to].winners = @first_winners(from)
}

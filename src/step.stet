// A step is one byte that says where the outline in a square goes next.
//
// Squares are stored a column at a time, eight to a column. An ordinary step is the distance to the
// next square's byte, plus `bias`, so following an outline takes just a load and an add a square.
import ./square { Corners, Side }
import ./tiles { height }

pub const bias = 9

// The square has no piece of outline, or none that's still to be followed.
pub const blank: u8 = 0

// The square has two pieces, so the way out depends on the way in.
pub const saddle: u8 = 18

// Added to a step that leaves its band, and so isn't the distance.
pub const far: u8 = 32

pub table toward(exit: Side) -> u8 {
  :left   => 1
  :top    => 8
  :bottom => 10
  :right  => 17
}

pub inline fn reversed(step: u8) -> u8 {
  proved require step <= 2 * bias

  2 * bias - step
}

// The step for each case. A case has a bit for each deep corner, as `corners_of` reads them.
pub const by_case: [u8; 16] = copy List.filled_by(16, case => of_corners(corners_of(case)))

pub fn corners_of(case: Int) -> Corners {
  Corners {
    top_left: case & 1 != 0,
    bottom_left: case & 2 != 0,
    top_right: case & 4 != 0,
    bottom_right: case & 8 != 0,
  }
}

pub fn of_corners(corners: Corners) -> u8 {
  if corners.is_saddle() { return saddle }

  entry = Side.all.first_where(side => corners.is_entry(side)) else return blank
  toward(corners.exit(entry))
}

// Returns the step that would leave the band from one of its rows, or a byte that's no step at all.
pub fn leaving(row: Int) -> u8 {
  if row == 0 { toward(:top) } else if row == height - 1 { toward(:bottom) } else { u8.max_value() }
}

// The steps of a saddle's two pieces: the one that's being followed, and the one that's left.
pub data Parting { exit: u8 = blank, other: u8 = blank }

// The saddle's parting for each step that can lead into it, and each row of a band.
pub const partings: [[Parting; height]; 18] = {
  var all = [[Parting {}; height]; 18]
  for entry in Side.all {
    for row in 0..height { all[reversed(toward(entry))][row] = parting(entry, row) }
  }

  all
}

// The way out of a saddle is always a right turn, and its other piece leaves the opposite way.
fn parting(entry: Side, row: Int) -> Parting {
  exit = toward(match entry {
    :top => :left
    :right => :top
    :bottom => :right
    :left => :bottom
  })

  Parting { exit: in_row(exit, row), other: in_row(reversed(exit), row) }
}

pub fn in_row(step: u8, row: Int) -> u8 {
  if step == leaving(row) { step | far } else { step }
}

// How many pieces of outline a square with this step has.
pub spec fn pieces_in(step: u8) -> Int { Int(step != blank) + Int(step == saddle) }

// The tables give the way out that the rules for a square do, by whichever side it's entered.
pub proof fn steps_follow_the_rules(case: Int, entry: Side, row: Int) {
  require 0 <= case < 16, 0 <= row < height, corners_of(case).is_entry(entry)

  spec exit = toward(corners_of(case).exit(entry))

  claim if by_case[case] == saddle {
    partings[reversed(toward(entry))][row].exit == in_row(exit, row)
  } else {
    by_case[case] == exit
  }
}

// Once one of a saddle's pieces has been followed, the step that's left is the other piece's.
pub proof fn saddles_keep_their_other_piece(case: Int, first: Side, second: Side, row: Int) {
  require 0 <= case < 16, 0 <= row < height, first != second
  require corners_of(case).is_entry(first), corners_of(case).is_entry(second)

  claim by_case[case] == saddle
  claim partings[reversed(toward(first))][row].other
    == in_row(toward(corners_of(case).exit(second)), row)
}

// A square is blank just if its corners are all shallow or all deep.
claim every case in 0..16 { (by_case[case] == blank) == (case is 0 | 15) }

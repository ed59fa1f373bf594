// A step is one byte that says where the outline in a square goes next.
//
// Squares are stored a column at a time, eight to a column. An ordinary step is the distance to the
// next square's byte, plus `bias`, so following an outline takes just a load and an add a square.
import ./square { Corners, Side }

pub const bias = 9

// The square has no piece of outline, or none that's still to be followed.
pub const blank: u8 = 0

// The square has two pieces, so the way out depends on the way in.
pub const saddle: u8 = 18

// Added to a step that may leave its band or the grid, and then isn't the distance.
pub const far: u8 = 32

pub table toward(exit: Side) -> u8 {
  :left   => 1
  :top    => 8
  :bottom => 10
  :right  => 17
}

pub inline fn is_ordinary(step: u8) -> Bool { blank < step < saddle }

pub inline fn reversed(step: u8) -> u8 { 2 * bias - step }

// The step for each case. A case has a bit for each deep corner, as `corners_of` reads them.
pub const by_case: [u8; 16] = copy List.filled_by(16, case => of_corners(corners_of(case)))

pub fn corners_of(case: Int) -> Corners {
  Corners {
    top_left: case & 1 != 0,
    bottom_left: case & 2 != 0,
    top_right: case & 4 != 0,
    bottom_right: case & 8 != 0,
  }
}

pub fn of_corners(corners: Corners) -> u8 {
  if corners.is_saddle() { return saddle }

  entry = Side.all.first_where(side => corners.is_entry(side)) else return blank
  toward(corners.exit(entry))
}

// Returns the way out of a saddle, given the step that led into it. That's always a right turn, and
// the saddle's other piece leaves the opposite way.
pub inline fn through_saddle(previous: u8) -> u8 {
  if previous == toward(:bottom) { return toward(:left) }
  if previous == toward(:left) { return toward(:top) }
  if previous == toward(:top) { toward(:right) } else { toward(:bottom) }
}

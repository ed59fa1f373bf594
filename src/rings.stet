// Finds a grid's unsurveyed patches, and follows the rings round them.
//
// A ring runs from sounding to sounding, along the sides of squares. At each sounding it turns as
// an outline does in a square, with the four squares that meet there as the corners, and the
// surveyed ones as deep water. So its patch is on its left, and squares that touch stay joined.
import ./grid { View }
import ./outline { Patch, Point }
import ./square { Corners, Side }

// For each sounding, the number of the patch whose ring runs between it and the one below.
type Owners = List<Size?>

// Scans the rows of squares, and follows each ring from the first side of it that's met. A new ring
// on the way into unsurveyed squares is a patch's outer one, and one on the way out is a hole's.
pub fn patches(grid: View) -> List<Patch> {
  var found = List<Patch>()
  if not grid.has_gaps or grid.columns < 2 or grid.rows < 2 { return found }

  var owners = Owners.filled(grid.depths.size, none)
  for y in 0..grid.rows - 1 {
    // The patch that the square on the left belongs to.
    var current: Size? = none
    for x in 0..grid.columns {
      if is_unsurveyed(grid, x, y) == (current is not none) { continue }

      at = y * grid.columns + x
      if current is some(patch) {
        if owners[at] is none {
          found[patch].inner_rings.push(follow(grid, x, y, :bottom, patch, edit owners))
        }

        current = none
      } else {
        if owners[at] is none {
          outer_ring = follow(grid, x, y, :right, found.size, edit owners)
          found.push(Patch { outer_ring, inner_rings: [] })
        }

        current = owners[at]
      }
    }
  }

  found
}

// Returns the ring that comes to this sounding from one side, and marks it as the patch's. The
// sounding is the leftmost of the ring's topmost, so the ring turns there, and passes it only once.
fn follow(
  grid: View,
  left: Int,
  top: Int,
  from: Side,
  patch: Size,
  edit owners: Owners,
) -> List<Point> {
  var ring = List<Point>(), x = left, y = top, entry = from
  loop {
    exit = surveyed_round(grid, x, y).exit(entry)
    if exit != opposite(entry) { ring.push(Point { x: F64(x), y: F64(y) }) }

    match exit {
      :top => {
        y -= 1
        owners[y * grid.columns + x] = patch
      }
      :bottom => {
        owners[y * grid.columns + x] = patch
        y += 1
      }
      :right => x += 1
      :left => x -= 1
    }

    entry = opposite(exit)
    if x == left and y == top { break }
  }

  ring.push(Point { x: F64(left), y: F64(top) })
  ring
}

table opposite(side: Side) -> Side {
  :top    => :bottom
  :right  => :left
  :bottom => :top
  :left   => :right
}

// Which of the four squares that meet at a sounding are surveyed, or are outside the grid.
fn surveyed_round(grid: View, x: Int, y: Int) -> Corners {
  Corners {
    top_left: not is_unsurveyed(grid, x - 1, y - 1),
    top_right: not is_unsurveyed(grid, x, y - 1),
    bottom_right: not is_unsurveyed(grid, x, y),
    bottom_left: not is_unsurveyed(grid, x - 1, y),
  }
}

inline fn is_unsurveyed(grid: View, x: Int, y: Int) -> Bool {
  0 <= x < grid.columns - 1 and 0 <= y < grid.rows - 1 and grid.is_unsurveyed(y * grid.columns + x)
}

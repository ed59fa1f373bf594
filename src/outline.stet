// What tracing returns.
//
// A wrapper can only hand a type to Swift, Kotlin, Python or Rust if it's declared in a pub module.
// Programs still have to get these from contours.stet, since they can't import from src/.

pub module

// A place on the grid. The sounding in column 3 of row 5 is at x = 3, y = 5.
pub data Point { x: F64, y: F64 }

// A line with one point wherever it passes between two neighboring soundings. With row 0 drawn at
// the top, the deeper water is on its right.
//
// A closed outline repeats its first point at the end. Any other begins and ends at the edge of the
// grid. Points can coincide where a sounding is exactly on the level, or beside a gap.
//
// Line `i` runs from `points[i]` to `points[i + 1]`. `unsure_lines` lists, in order, those that
// were traced through a square with a gap at any corner.
//
// Tracing gives every closed outline an `interior`, and no open one. The points alone can't say
// what it is, since they may all be in one place, or have been mirrored.
pub data Outline {
  points: List<Point>,
  is_closed: Bool,
  unsure_lines: List<Size> = [],
  interior: Interior? = none,
}

// What's just inside a closed outline. A hollow is deeper than the level, and a shoal isn't, or is
// a gap.
pub type Interior = hollow | shoal

// Whether the line from `points[line]` to the next point is one of the unsure ones.
pub fn Outline.is_unsure(self, line: Int) -> Bool {
  claim never panics
  claim terminates
  claim if @unsure_lines.is_sorted() {
    result == any unsure in @unsure_lines { unsure == line }
  }

  at = @unsure_lines.partition_point(unsure => unsure < line)
  at < @unsure_lines.size and @unsure_lines[at] == line
}

// All the outlines at one depth.
pub data Contour { level: F32, outlines: List<Outline> }

// Unsurveyed squares that are joined by their sides or corners, with an inner ring round each hole.
//
// A ring follows the sides of squares, with the patch on its left when row 0 is at the top. It has
// points only where it turns, starts at the leftmost of its topmost, and repeats that at its end.
// It may pass twice through a point where two of the patch's squares touch.
pub data Patch { outer_ring: List<Point>, inner_rings: List<List<Point>> }

// What tracing returns.

// A place on the grid. The sounding in column 3 of row 5 is at x = 3, y = 5.
pub data Point { x: F64, y: F64 }

// A line with one point wherever it passes between two neighboring soundings. With row 0 drawn at
// the top, the deeper water is on its right.
//
// A closed outline repeats its first point at the end. Any other begins and ends at the edge of the
// grid. Points can coincide where a sounding is exactly on the level.
pub data Outline { points: List<Point>, is_closed: Bool }

// All the outlines at one depth.
pub data Contour { level: F32, outlines: List<Outline> }

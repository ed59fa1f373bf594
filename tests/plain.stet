// Textbook marching squares, to check the package against. It classifies one square at a time, and
// shares only the package's types.
import contours { Contour, Grid, Outline, Point }

// The line between two neighboring soundings, each a (column, row), with the top or left one first.
data Edge { from: (Int, Int), to: (Int, Int) }

pub fn trace_levels(grid: Grid, levels: [F32]) -> List<Contour> {
  levels.map(level => Contour { level, outlines: outlines(grid, level) })
}

fn outlines(grid: Grid, level: F32) -> List<Outline> {
  var next = Map<Edge, Edge>()
  for y in 0..grid.rows - 1 {
    for x in 0..grid.columns - 1 { add_pieces(grid, level, x, y, edit next) }
  }

  // An open outline starts where no piece ends. Whatever is left after those is closed.
  ends = Set.of(next.values())
  starts = next.keys().filter(edge => not ends.has(edge)) + next.keys()

  var found = List<Outline>()
  for start in starts {
    if not next.has(start) { continue }

    var edge = start, points: List<Point> = [crossing(grid, level, start)]
    while next.swap_remove(edge) is some(following) {
      edge = following
      points.push(crossing(grid, level, edge))
    }

    found.push(Outline { points, is_closed: edge == start })
  }

  found
}

// Records the edges that one square's pieces of outline run from and to.
fn add_pieces(grid: Grid, level: F32, x: Int, y: Int, edit next: Map<Edge, Edge>) {
  top = Edge { from: (x, y), to: (x + 1, y) }
  right = Edge { from: (x + 1, y), to: (x + 1, y + 1) }
  bottom = Edge { from: (x, y + 1), to: (x + 1, y + 1) }
  left = Edge { from: (x, y), to: (x, y + 1) }

  // The bits are the deep corners, clockwise from the top left.
  var case = 0
  for corner in [(x, y), (x + 1, y), (x + 1, y + 1), (x, y + 1)] {
    case = 2 * case + Int(depth(grid, corner) > level)
  }

  match case {
    0b1000 => next[top] = left
    0b0100 => next[right] = top
    0b0010 => next[bottom] = right
    0b0001 => next[left] = bottom
    0b1100 => next[right] = left
    0b0110 => next[bottom] = top
    0b0011 => next[left] = right
    0b1001 => next[top] = bottom
    0b0111 => next[left] = top
    0b1011 => next[top] = right
    0b1101 => next[right] = bottom
    0b1110 => next[bottom] = left
    0b1010 => {
      next[top] = left
      next[bottom] = right
    }
    0b0101 => {
      next[right] = top
      next[left] = bottom
    }
    else => {}
  }
}

fn crossing(grid: Grid, level: F32, edge: Edge) -> Point {
  (from, to) = (F64(depth(grid, edge.from)), F64(depth(grid, edge.to)))
  share = (F64(level) - from) / (to - from)
  Point {
    x: F64(edge.from.0) + share * F64(edge.to.0 - edge.from.0),
    y: F64(edge.from.1) + share * F64(edge.to.1 - edge.from.1),
  }
}

fn depth(grid: Grid, place: (Int, Int)) -> F32 { grid.depths[place.1 * grid.columns + place.0] }

// Walks from one crossed square to the next, to join their crossings into outlines.
import ./classify { Squares }
import ./grid { View }
import ./outline { Outline, Point }
import ./square { Side }

// The place where an outline comes into a square.
data Entry { column: Int, row: Int, side: Side }

// `points` is scratch space, so that each outline is allocated once, at its final size.
type Tracer { grid: View, level: F32, squares: Squares, points: List<Point> = [] }

// Returns the open outlines and then the closed ones, each in the order of their first squares.
pub fn outlines(grid: View, level: F32) -> List<Outline> {
  var found = List<Outline>()
  if grid.columns < 2 or grid.rows < 2 { return found }

  var tracer = Tracer { grid, level, squares: Squares.new(grid, level) }
  tracer.add_open_outlines(edit found)
  tracer.add_closed_outlines(edit found)
  found
}

// Follows each outline that comes in across the edge of the grid.
fn Tracer.add_open_outlines(edit self, edit found: List<Outline>) {
  last_column = @grid.columns - 2
  last_row = @grid.rows - 2
  for row in 0..=last_row {
    step = if row == 0 or row == last_row { 1 } else { max(last_column, 1) }
    for column in 0..=last_column by step {
      corners = @squares.corners(row * @grid.columns + column)
      for side in Side.all {
        if corners.is_entry(side) and @next_entry(column, row, side) is none {
          found.push(@follow(Entry { column, row, side }))
        }
      }
    }
  }
}

// Once the open outlines are done, the first crossed square that's left is the first of a closed
// one. That can't reach the square above or the one to the left, which come earlier, so it joins
// this square's bottom and right sides.
fn Tracer.add_closed_outlines(edit self, edit found: List<Outline>) {
  var from: Size = 0
  while @squares.next_crossed(from) is some(square) {
    side: Side = if @squares.corners(square).is_entry(:bottom) { :bottom } else { :right }
    found.push(@follow(Entry { column: square % @grid.columns, row: square / @grid.columns, side }))
    from = square + 1
  }
}

// Follows an outline until it leaves the grid or is back at its start, and forgets its squares.
// Only sides decide where it goes, never coordinates, so points that coincide can't mislead it.
fn Tracer.follow(edit self, start: Entry) -> Outline {
  @points.clear()
  @points.push(@crossing(start.column, start.row, start.side))

  var entry = start
  loop {
    square = entry.row * @grid.columns + entry.column
    corners = @squares.corners(square)
    exit = corners.exit(entry.side)
    @points.push(@crossing(entry.column, entry.row, exit))

    // A saddle is kept for the piece through its bottom side, since a closed outline may start
    // there. None can start at its other piece.
    if not corners.is_saddle() or entry.side is :bottom or exit is :bottom {
      @squares.forget(square)
    }

    entry = @next_entry(entry.column, entry.row, exit)
      else return Outline { points: copy @points, is_closed: false }

    if entry == start { return Outline { points: copy @points, is_closed: true } }
  }
}

// Returns the same side as seen from the square beyond it, or none at the edge of the grid.
inline fn Tracer.next_entry(self, column: Int, row: Int, side: Side) -> Entry? {
  next = match side {
    :top => Entry { column, row: row - 1, side: :bottom }
    :right => Entry { column: column + 1, row, side: :left }
    :bottom => Entry { column, row: row + 1, side: :top }
    :left => Entry { column: column - 1, row, side: :right }
  }

  if 0 <= next.column < @grid.columns - 1 and 0 <= next.row < @grid.rows - 1 { next } else { none }
}

// Returns where the level crosses a side. It's always measured from the top or left end, so both of
// the side's squares get the same point.
inline fn Tracer.crossing(self, column: Int, row: Int, side: Side) -> Point {
  x = column + Int(side is :right)
  y = row + Int(side is :bottom)
  at = y * @grid.columns + x
  match side {
    :top | :bottom => Point { x: F64(x) + @fraction(at, at + 1), y: F64(y) }
    :left | :right => Point { x: F64(x), y: F64(y) + @fraction(at, at + @grid.columns) }
  }
}

// Returns how far the level is along the way between two soundings, from 0 to 1. Their difference
// could overflow an F32.
inline fn Tracer.fraction(self, from: Int, to: Int) -> F64 {
  start = F64(@grid.depths[from])
  (F64(@level) - start) / (F64(@grid.depths[to]) - start)
}

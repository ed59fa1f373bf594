// What a boater relies on, checked from the soundings and the drawn lines alone. The plain version
// could share a mistake with the package, so it isn't used here.
import contours { Grid, Outline, Point }
import ./samples { levels, rough_bed, smooth_bed }

type Span = Int where 2 <= it <= 12

data Segment { from: Point, to: Point }

fn any_bed(columns: Span, rows: Span, seed: u64) -> Grid {
  if seed % 2 == 0 { rough_bed(columns, rows, seed) } else { smooth_bed(columns, rows, seed) }
}

fn outlines_at(grid: Grid, level: F32) -> List<Outline> {
  contours.trace_levels(grid, [level])[0].outlines
}

fn segments_of(outlines: [Outline]) -> List<Segment> {
  outlines.flat_map(line => {
    List.filled_by(line.points.size - 1, i => Segment {
      from: line.points[i],
      to: line.points[i + 1],
    })
  })
}

fn depth(grid: Grid, x: Int, y: Int) -> F32 { grid.depths[y * grid.columns + x] }

fn is_on_edge(grid: Grid, point: Point) -> Bool {
  [0.0, F64(grid.columns - 1)].has(point.x) or [0.0, F64(grid.rows - 1)].has(point.y)
}

test "every outline closes or ends at the edge" (columns: Span, rows: Span, seed: u64) {
  grid = any_bed(columns, rows, seed)
  for line in levels.flat_map(level => outlines_at(grid, level)) {
    [first, .., last] = line.points else panic("an outline has at least two points")
    expect if line.is_closed {
      first == last
    } else {
      is_on_edge(grid, first) and is_on_edge(grid, last)
    }
  }
}

test "each interval that a level lies in is crossed exactly once" (
  columns: Span,
  rows: Span,
  seed: u64,
) {
  grid = any_bed(columns, rows, seed)
  for level in levels {
    var points = outlines_at(grid, level).flat_map(line => copy line.points[Int(line.is_closed)..])
    for at in 0..columns * rows {
      (x, y) = (at % columns, at / columns)
      for (dx, dy) in [(1, 0), (0, 1)] {
        if x + dx == columns or y + dy == rows { continue }
        (near, far) = (depth(grid, x, y), depth(grid, x + dx, y + dy))
        if not (min(near, far) <= level < max(near, far)) { continue }

        // The samples' depths are small multiples of a quarter, so only the division rounds.
        along = F64(level - near) / F64(far - near)
        wanted = Point { x: F64(x) + along * F64(dx), y: F64(y) + along * F64(dy) }
        _ = points.swap_remove(points.find(wanted) else panic("a crossing is missing"))
      }
    }

    expect points == []
  }
}

// Positive if the point is on the segment's right, with row 0 at the top.
fn Segment.side_of(self, point: Point) -> F64 {
  (@to.x - @from.x) * (point.y - @from.y) - (@to.y - @from.y) * (point.x - @from.x)
}

// Counts how many times closed outlines go clockwise around a point.
fn winding(segments: [Segment], point: Point) -> Int {
  segments.count(s => s.from.y <= point.y < s.to.y and s.side_of(point) > 0.0)
    - segments.count(s => s.to.y <= point.y < s.from.y and s.side_of(point) < 0.0)
}

// Replaces the outermost soundings with land, so that every outline closes.
fn with_shore(grid: Grid) -> Grid {
  depths = List.filled_by(grid.depths.size, at => {
    place = Point { x: F64(at % grid.columns), y: F64(at / grid.columns) }
    if is_on_edge(grid, place) { F32(-9) } else { grid.depths[at] }
  })

  Grid.new(grid.columns, grid.rows, depths)
}

test "outlines enclose the deep soundings and no shallow one" (
  columns: Span,
  rows: Span,
  seed: u64,
) {
  grid = with_shore(any_bed(columns, rows, seed))
  for level in levels {
    segments = segments_of(outlines_at(grid, level))
    for at, sounding in grid.depths {
      // A sounding that's on the level may be on an outline too, and so neither in nor out.
      if sounding == level { continue }
      place = Point { x: F64(at % columns), y: F64(at / columns) }
      expect winding(segments, place) == Int(sounding > level)
    }
  }
}

test "the water between two diagonal shoals is never deep" (columns: Span, rows: Span, seed: u64) {
  grid = with_shore(rough_bed(columns, rows, seed))
  for level in levels {
    segments = segments_of(outlines_at(grid, level))
    for y in 0..rows - 1 {
      for x in 0..columns - 1 {
        falling = max(depth(grid, x, y), depth(grid, x + 1, y + 1))
        rising = max(depth(grid, x + 1, y), depth(grid, x, y + 1))
        if min(falling, rising) < level {
          expect winding(segments, Point { x: F64(x) + 0.5, y: F64(y) + 0.5 }) == 0
        }
      }
    }
  }
}

// Whether the other segment has an end on each side of this one's line. Touching doesn't count.
fn Segment.splits(self, other: Segment) -> Bool { @side_of(other.from) * @side_of(other.to) < 0.0 }

test "no two lines cross, at one level or at different ones" (
  columns: Span,
  rows: Span,
  seed: u64,
) {
  grid = any_bed(columns, rows, seed)
  segments = levels.flat_map(level => segments_of(outlines_at(grid, level)))
  for i, a in segments {
    expect not segments[..i].any(b => a.splits(b) and b.splits(a))
  }
}

// A point of an outline, with the directions of the lines to the points before and after it.
data Bend { at: Point, angles: [F64; 2] }

fn bends_of(line: Outline) -> List<Bend> {
  var points = copy line.points
  points.dedup()
  if line.is_closed and points.size > 1 { points.push(points[1]) }
  List.filled_by(max(points.size - 2, 0), i => {
    at = points[i + 1]
    Bend { at, angles: [direction(at, points[i]), direction(at, points[i + 2])] }
  })
}

fn direction(from: Point, to: Point) -> F64 { (to.y - from.y).atan2(to.x - from.x) }

// Whether the other outline comes to the same point from one side, and leaves on the other.
fn Bend.is_crossed_by(self, other: Bend) -> Bool {
  (low, high) = (min(@angles[0], @angles[1]), max(@angles[0], @angles[1]))
  @at == other.at
    and other.angles.any(angle => low < angle < high)
    and other.angles.any(angle => angle < low or high < angle)
}

fn cross_where_they_touch(outlines: [Outline]) -> Bool {
  bends = outlines.flat_map(bends_of)
  for i, bend in bends {
    if bends[..i].any(earlier => bend.is_crossed_by(earlier)) { return true }
  }

  false
}

test "two holes that meet at a sounding would cross if they were joined as a figure of eight" {
  rows: List<List<F32>> = [
    [0.0, 0.0, 0.0, 0.0, 0.0],
    [0.0, 4.0, 2.0, 4.0, 0.0],
    [0.0, 0.0, 0.0, 0.0, 0.0],
  ]

  holes = outlines_at(Grid.new(5, 3, rows.flatten()), 2.0)
  expect holes.size == 2 and not cross_where_they_touch(holes)

  // The same lines, with the second hole's taken backward.
  places = [(1.0, 0.5), (2.0, 1.0), (3.0, 1.5), (3.5, 1.0), (3.0, 0.5), (2.0, 1.0), (1.0, 1.5)]
  eight = Outline { points: places.map(((x, y)) => Point { x, y }), is_closed: false }
  expect cross_where_they_touch([eight])
}

// One level's outlines touch at a sounding that's exactly on it. Different levels touch beside land
// so high that their points round to the same place.
test "outlines that touch don't cross there" (columns: Span, rows: Span, seed: u64) {
  land = each(F32(0), -F32.max_value())
  depths = any_bed(columns, rows, seed).depths.map(depth => if depth == 0.0 { land } else { depth })
  grid = Grid.new(columns, rows, depths)
  expect not cross_where_they_touch(levels.flat_map(level => outlines_at(grid, level)))
}

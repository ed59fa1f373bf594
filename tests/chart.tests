// What a boater relies on, checked from the soundings and the drawn lines alone. The plain version
// could share a mistake with the package, so it isn't used here.
import contours { Grid, Outline, Point }
import random
import ./answers { Segment, outlines_at, segments_of, sure_segments_of, winding }
import ./samples {
  any_bed, each_dropout_rate, filled, grid_of, levels, rough_bed, with_dropouts, with_shore,
}

type Span = Int where 2 <= it <= 12

fn depth(grid: Grid, x: Int, y: Int) -> F32 { grid.depths[y * grid.columns + x] }

fn is_on_edge(grid: Grid, point: Point) -> Bool {
  [0.0, F64(grid.columns - 1)].has(point.x) or [0.0, F64(grid.rows - 1)].has(point.y)
}

test "every outline closes or ends at the edge" (columns: Span, rows: Span, seed: u64) {
  grid = each_dropout_rate(any_bed(columns, rows, seed), 3, seed)
  for line in levels.flat_map(level => outlines_at(grid, level)) {
    [first, .., last] = line.points else panic("an outline has at least two points")
    expect if line.is_closed {
      first == last
    } else {
      is_on_edge(grid, first) and is_on_edge(grid, last)
    }
  }
}

test "each interval that a level lies in is crossed exactly once" (
  columns: Span,
  rows: Span,
  seed: u64,
) {
  grid = each_dropout_rate(any_bed(columns, rows, seed), 3, seed)
  for level in levels {
    var points = outlines_at(grid, level).flat_map(line => copy line.points[Int(line.is_closed)..])
    for at in 0..columns * rows {
      (x, y) = (at % columns, at / columns)
      for (dx, dy) in [(1, 0), (0, 1)] {
        if x + dx == columns or y + dy == rows { continue }
        (near, far) = (depth(grid, x, y), depth(grid, x + dx, y + dy))
        if not (min(near, far) <= level < max(near, far)) { continue }

        // The samples' depths are small multiples of a quarter, so only the division rounds.
        along = match (near.is_finite(), far.is_finite()) {
          (true, true) => F64(level - near) / F64(far - near)
          (true, false) => 0.0
          (false, _) => 1.0
        }

        wanted = Point { x: F64(x) + along * F64(dx), y: F64(y) + along * F64(dy) }
        _ = points.swap_remove(points.find(wanted) else panic("a crossing is missing"))
      }
    }

    expect points == []
  }
}

fn is_beside_a_gap(grid: Grid, x: Int, y: Int) -> Bool {
  [(-1, 0), (1, 0), (0, -1), (0, 1)].any(((dx, dy)) => not depth(grid, x + dx, y + dy).is_finite())
}

test "outlines enclose the deep soundings, and no shallow one or gap" (
  columns: Span,
  rows: Span,
  seed: u64,
) {
  grid = each_dropout_rate(with_shore(any_bed(columns, rows, seed)), 3, seed)
  for level in levels {
    segments = segments_of(outlines_at(grid, level))
    for at, sounding in grid.depths {
      // A sounding that's on the level may be on an outline too, and so neither in nor out.
      if sounding == level { continue }

      // A deep one that's beside a gap is on an outline.
      (x, y) = (at % columns, at / columns)
      place = Point { x: F64(x), y: F64(y) }
      is_deep = sounding.is_finite() and sounding > level
      if is_deep and is_beside_a_gap(grid, x, y) {
        expect segments.any(segment => segment.from == place)
      } else {
        expect winding(segments, place) == Int(is_deep)
      }
    }
  }
}

test "the water between two diagonal shoals is never deep" (columns: Span, rows: Span, seed: u64) {
  grid = each_dropout_rate(with_shore(rough_bed(columns, rows, seed)), 3, seed)
  for level in levels {
    segments = segments_of(outlines_at(grid, level))
    for y in 0..rows - 1 {
      for x in 0..columns - 1 {
        falling = max(depth(grid, x, y), depth(grid, x + 1, y + 1))
        rising = max(depth(grid, x + 1, y), depth(grid, x, y + 1))
        if min(falling, rising) < level {
          expect winding(segments, Point { x: F64(x) + 0.5, y: F64(y) + 0.5 }) == 0
        }
      }
    }
  }
}

// Whether the other segment has an end on each side of this one's line. Touching doesn't count.
fn Segment.splits(self, other: Segment) -> Bool { @side_of(other.from) * @side_of(other.to) < 0.0 }

test "no two lines cross, at one level or at different ones" (
  columns: Span,
  rows: Span,
  seed: u64,
) {
  grid = each_dropout_rate(any_bed(columns, rows, seed), 3, seed)
  segments = levels.flat_map(level => segments_of(outlines_at(grid, level)))
  for i, a in segments {
    expect not segments[..i].any(b => a.splits(b) and b.splits(a))
  }
}

// A point of an outline, with the directions of the lines to the points before and after it.
data Bend { at: Point, angles: [F64; 2] }

fn bends_of(line: Outline) -> List<Bend> {
  var points = copy line.points
  points.dedup()
  if line.is_closed and points.size > 1 { points.push(points[1]) }
  List.filled_by(max(points.size - 2, 0), i => {
    at = points[i + 1]
    Bend { at, angles: [direction(at, points[i]), direction(at, points[i + 2])] }
  })
}

fn direction(from: Point, to: Point) -> F64 { (to.y - from.y).atan2(to.x - from.x) }

// Whether the other outline comes to the same point from one side, and leaves on the other.
fn Bend.is_crossed_by(self, other: Bend) -> Bool {
  (low, high) = (min(@angles[0], @angles[1]), max(@angles[0], @angles[1]))
  @at == other.at
    and other.angles.any(angle => low < angle < high)
    and other.angles.any(angle => angle < low or high < angle)
}

fn cross_where_they_touch(outlines: [Outline]) -> Bool {
  bends = outlines.flat_map(bends_of)
  for i, bend in bends {
    if bends[..i].any(earlier => bend.is_crossed_by(earlier)) { return true }
  }

  false
}

test "two holes that meet at a sounding would cross if they were joined as a figure of eight" {
  holes = outlines_at(grid_of("0 0 0 0 0 / 0 4 2 4 0 / 0 0 0 0 0"), 2.0)
  expect holes.size == 2 and not cross_where_they_touch(holes)

  // The same lines, with the second hole's taken backward.
  places = [(1.0, 0.5), (2.0, 1.0), (3.0, 1.5), (3.5, 1.0), (3.0, 0.5), (2.0, 1.0), (1.0, 1.5)]
  eight = Outline { points: places.map(((x, y)) => Point { x, y }), is_closed: false }
  expect cross_where_they_touch([eight])
}

// One level's outlines touch at a sounding that's exactly on it. Different levels touch beside land
// so high that their points round to the same place.
test "outlines that touch don't cross there" (columns: Span, rows: Span, seed: u64) {
  land = each(F32(0), -F32.max_value())
  depths = any_bed(columns, rows, seed).depths.map(depth => if depth == 0.0 { land } else { depth })
  grid = each_dropout_rate(Grid.new(columns, rows, depths), 3, seed)
  expect not cross_where_they_touch(levels.flat_map(level => outlines_at(grid, level)))
}

// Outlines that run together have no sides to compare. But each is within a hair of the outline
// round a very high rock in the gap's place, and those keep apart.
test "outlines that run together beside gaps don't cross" (columns: Span, rows: Span, seed: u64) {
  grid = with_dropouts(any_bed(columns, rows, seed), 4, seed)
  rocky = filled(grid, () => -1_000_000.0)
  between: [F32] = [-1.25, 0.25, 0.75, 2.25, 3.75]
  found = between.flat_map(level => segments_of(outlines_at(grid, level)))
  apart = between.flat_map(level => segments_of(outlines_at(rocky, level)))
  expect found.size == apart.size
  for i, a in apart {
    expect are_near(a.from, found[i].from) and are_near(a.to, found[i].to)
    expect not apart[..i].any(b => a.splits(b) and b.splits(a))
  }
}

fn are_near(a: Point, b: Point) -> Bool { (a.x - b.x).hypot(a.y - b.y) < 0.00001 }

// Traces each square that has all four soundings as a grid of its own, and counts the lines.
fn count_in_surveyed_squares(grid: Grid, level: F32) -> Int {
  var count = 0
  for y in 0..grid.rows - 1 {
    for x in 0..grid.columns - 1 {
      corners = List.filled_by(4, k => depth(grid, x + k % 2, y + k / 2))
      if corners.all(corner => corner.is_finite()) {
        count += outlines_at(Grid.new(2, 2, corners), level).size
      }
    }
  }

  count
}

test "a sure line is drawn the same whatever the gaps held" (columns: Span, rows: Span, seed: u64) {
  grid = with_dropouts(any_bed(columns, rows, seed), 8, seed)
  var rng = random.new(seed)
  truth = filled(grid, () => F32(rng.below(12) - 4))
  for level in levels {
    sure = outlines_at(grid, level).flat_map(sure_segments_of)
    var lines = segments_of(outlines_at(truth, level))
    for segment in sure {
      _ = lines.swap_remove(lines.find(segment) else panic("it has moved"))
    }

    // Calling every line unsure would pass that, so they're counted too.
    expect sure.size == count_in_surveyed_squares(grid, level)
  }
}

// Checks the patches against a flood fill, which follows no rings.
import contours { Grid, Point }
import ./flood { Place, by_sides, by_sides_or_corners, flooded }
import ./samples { rough_bed, with_dropouts }

type Span = Int where 2 <= it <= 30
type Rarity = Int where 2 <= it <= 16

// One side of a square, by the squares on a ring's left and right as it runs along it.
data Border { left: Place, right: Place }

// The grid's squares and a frame of others round them, row by row.
fn framed_squares(grid: Grid) -> List<Place> {
  across = grid.columns + 1
  List.filled_by(across * (grid.rows + 1), at => Place { x: at % across - 1, y: at / across - 1 })
}

fn is_unsurveyed(grid: Grid, square: Place) -> Bool {
  if not (0 <= square.x < grid.columns - 1 and 0 <= square.y < grid.rows - 1) { return false }
  at = square.y * grid.columns + square.x
  [0, 1, grid.columns, grid.columns + 1].any(corner => not grid.depths[at + corner].is_finite())
}

fn borders_between(patch: Set<Place>, beyond: Set<Place>) -> List<Border> {
  patch.keys()
    .flat_map(left => by_sides.map(((x, y)) => Border { left, right: left.plus(x, y) }))
    .filter(border => beyond.has(border.right))
}

fn place_of(point: Point) -> Place {
  expect point.x == point.x.floor() and point.y == point.y.floor()
  Place { x: point.x.to_int_clamped(), y: point.y.to_int_clamped() }
}

// Returns the sides that a ring runs along, having checked its points.
fn borders_along(points: [Point]) -> List<Border> {
  ring = points.map(place_of)
  expect ring.first() == ring.min() and ring.last() == ring.min()

  var borders = List<Border>()
  for i, from in ring[..ring.size - 1] {
    (to, after) = (ring[i + 1], ring[(i + 2) % (ring.size - 1)])
    expect (from.x == to.x) != (from.y == to.y)
    expect (from.x == to.x) != (to.x == after.x)
    for y in from.y..to.y {
      borders.push(Border { left: Place { x: to.x, y }, right: Place { x: to.x - 1, y } })
    }

    for y in to.y..from.y {
      borders.push(Border { left: Place { x: to.x - 1, y }, right: Place { x: to.x, y } })
    }

    for x in from.x..to.x {
      borders.push(Border { left: Place { x, y: to.y - 1 }, right: Place { x, y: to.y } })
    }

    for x in to.x..from.x {
      borders.push(Border { left: Place { x, y: to.y }, right: Place { x, y: to.y - 1 } })
    }
  }

  borders
}

// Each patch has to have a ring for what's outside it, and then one for each hole, in order. A ring
// that parted two squares at a corner would close early, and miss some of its region's borders.
fn expect_flooded_patches(grid: Grid) {
  squares = framed_squares(grid)
  expected = flooded(squares.filter(square => is_unsurveyed(grid, square)), by_sides_or_corners)
  found = contours.unsurveyed_patches(grid)
  expect found.size == expected.size
  for number, patch in expected {
    regions = flooded(squares.filter(square => not patch.has(square)), by_sides)
    rings = [found[number].outer_ring] + found[number].inner_rings
    expect rings.size == regions.size
    for i, ring in rings {
      (along, between) = (borders_along(ring), borders_between(patch, regions[i]))
      expect along.size == between.size and Set.of(along) == Set.of(between)
    }
  }
}

fn with_gaps_at(columns: Int, rows: Int, places: [(Int, Int)]) -> Grid {
  var depths = List.filled(columns * rows, F32(1))
  for (x, y) in places { depths[y * columns + x] = F32.nan() }
  Grid.with_gaps(columns, rows, depths, [])
}

test "every pattern of gaps on a grid of 4 by 3" {
  for pattern in 0..1 << 12 {
    depths = List.filled_by(12, at => F32((pattern >> at) & 1))
    expect_flooded_patches(Grid.with_gaps(4, 3, depths, [0.0]))
  }
}

test "scattered gaps" (columns: Span, rows: Span, rarity: Rarity, seed: u64) {
  expect_flooded_patches(with_dropouts(rough_bed(columns, rows, seed), rarity, seed))
}

test "a hole that only corners close off" {
  grid = with_gaps_at(7, 7, [(3, 1), (1, 3), (5, 3), (3, 5)])
  expect contours.unsurveyed_patches(grid).map(patch => patch.inner_rings.size) == [1]
  expect_flooded_patches(grid)
}

test "holes that touch at corners, like a chessboard's squares, have a ring each" {
  places = List.filled_by(12, k => ((2 * k + 1) % 5 * 2 + 1, (2 * k + 1) / 5 * 2 + 1))
  grid = with_gaps_at(11, 11, places)
  expect contours.unsurveyed_patches(grid).map(patch => patch.inner_rings.size) == [5]
  expect_flooded_patches(grid)
}

test "patches in one another's holes are listed on their own" {
  depths = List.filled_by(21 * 21, at => F32(max((at % 21 - 10).abs(), (at / 21 - 10).abs()) % 3))
  grid = Grid.with_gaps(21, 21, depths, [1.0])
  expect contours.unsurveyed_patches(grid).map(patch => patch.inner_rings.size) == [1, 1, 1, 0]
  expect_flooded_patches(grid)
}

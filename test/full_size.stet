// Traces ten million soundings at twenty levels, and compares the result with the plain version's.
// Other tests run vector code a lane at a time, so this is where the real instructions are checked.
// The last beds have gaps, and their patches are timed and checked too.
import contours { Grid, Patch }
import ../demo/lake
import ../tests/plain

const time_limit = 5s

fn main() -> u8 {
  levels = List.filled_by(20, i => F32(2 * i))

  // The first width is a whole number of tiles, the second is odd, and the third is a narrow canal.
  // Noise adds saddles and tiny rings, and the last bed is little else.
  beds = [
    (3968, 2521, 0.0),
    (3163, 3163, 0.0),
    (5, 100_000, 0.0),
    (4000, 2500, 0.03),
    (100_000, 5, 0.03),
    (203, 150, 20.0),
  ]

  var passed = refuses_non_finite()
  for (columns, rows, noise) in beds {
    if not check(columns, rows, lake.soundings(columns, rows, noise), false, levels) {
      passed = false
    }
  }

  for (columns, rows, noise) in [(4000, 2500, 0.03), (5, 100_000, 0.03), (203, 150, 20.0)] {
    var depths = lake.soundings(columns, rows, noise)
    lake.make_patchy(edit depths)
    if not check(columns, rows, depths, true, levels) { passed = false }
  }

  if passed { 0 } else { 1 }
}

// A vector's minimum or maximum can drop a NaN, so one is tried in every lane and row of a tile.
fn refuses_non_finite() -> Bool {
  (columns, rows) = (50, 27)
  for bad in [F32.nan(), F32.infinity(), -F32.infinity()] {
    for at in 0..columns * rows {
      var depths = List.filled(columns * rows, F32(1))
      depths[at] = bad
      _ = Grid.new(columns, rows, depths) catch e {
        if e == :not_finite(at % columns, at / columns) { continue }
        fail e
      }

      Log.line("a grid with {bad} at index {at} was accepted")
      return false
    }
  }

  true
}

// Making the grid is timed too, since that's what reads every sounding.
fn check(columns: Size, rows: Size, take depths: List<F32>, has_gaps: Bool, levels: [F32]) -> Bool {
  start = Clock.monotonic()
  grid = if has_gaps {
    Grid.with_gaps(columns, rows, depths, [lake.blank])
  } else {
    Grid.new(columns, rows, depths)
  }

  found = contours.trace_levels(grid, levels)
  patches = contours.unsurveyed_patches(grid)
  traced = Clock.monotonic()
  expected = plain.trace_levels(grid, levels)
  plain_time = Clock.monotonic() - traced

  outlines = found.sum(contour => contour.outlines.size)
  points = found.sum(contour => contour.outlines.sum(line => line.points.size))
  Console.print(
    "{grid.columns} by {grid.rows}: {outlines} outlines with {points} points, and {patches.size} patches"
  )
  Console.print("  traced in {traced - start}, and by the plain version in {plain_time}")

  if found != expected { Log.line("the contours differ from the plain version's") }
  if traced - start > time_limit { Log.line("tracing took more than {time_limit}") }
  is_covered = are_covered(grid, patches)
  if not is_covered {
    Log.line("the patches don't cover just the unsurveyed squares")
  }

  found == expected and is_covered and traced - start <= time_limit
}

// Fills the rings a row at a time, as an app would, and compares the result with the soundings.
fn are_covered(grid: Grid, patches: [Patch]) -> Bool {
  var changes = List.filled(grid.depths.size, 0)
  for ring in patches.flat_map(patch => [patch.outer_ring] + patch.inner_rings) {
    for i in 1..ring.size {
      x = ring[i].x.to_int_clamped()
      (from, to) = (ring[i - 1].y.to_int_clamped(), ring[i].y.to_int_clamped())
      for y in min(from, to)..max(from, to) { changes[y * grid.columns + x] += (to - from).sign() }
    }
  }

  for y in 0..grid.rows - 1 {
    var layers = 0
    for at in y * grid.columns..(y + 1) * grid.columns - 1 {
      layers += changes[at]
      corners = [at, at + 1, at + grid.columns, at + grid.columns + 1]
      if layers != Int(corners.any(corner => not grid.depths[corner].is_finite())) { return false }
    }
  }

  true
}

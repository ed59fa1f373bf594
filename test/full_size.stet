// Traces ten million soundings at twenty levels, and compares the result with the plain version's.
// Other tests run vector code a lane at a time, so this is where the real instructions are checked.
import contours { Grid }
import ../demo/lake
import ../tests/plain

const time_limit = 5s

fn main() -> u8 {
  levels = List.filled_by(20, i => F32(2 * i))

  // The first width is a whole number of tiles, the second is odd, and the third is a narrow canal.
  // Noise adds saddles and tiny rings, and the last bed is little else.
  beds = [
    (3968, 2521, 0.0),
    (3163, 3163, 0.0),
    (5, 100_000, 0.0),
    (4000, 2500, 0.03),
    (100_000, 5, 0.03),
    (203, 150, 20.0),
  ]

  var passed = refuses_non_finite()
  for (columns, rows, noise) in beds {
    if not check(columns, rows, lake.soundings(columns, rows, noise), levels) { passed = false }
  }

  if passed { 0 } else { 1 }
}

// A vector's minimum or maximum can drop a NaN, so one is tried in every lane and row of a tile.
fn refuses_non_finite() -> Bool {
  (columns, rows) = (50, 27)
  for bad in [F32.nan(), F32.infinity(), -F32.infinity()] {
    for at in 0..columns * rows {
      var depths = List.filled(columns * rows, F32(1))
      depths[at] = bad
      _ = Grid.new(columns, rows, depths) catch e {
        if e == :not_finite(at % columns, at / columns) { continue }
        fail e
      }

      Log.line("a grid with {bad} at index {at} was accepted")
      return false
    }
  }

  true
}

// Making the grid is timed too, since that's what reads every sounding.
fn check(columns: Size, rows: Size, take depths: List<F32>, levels: [F32]) -> Bool {
  start = Clock.monotonic()
  grid = Grid.new(columns, rows, depths)
  found = contours.trace_levels(grid, levels)
  traced = Clock.monotonic()
  expected = plain.trace_levels(grid, levels)
  plain_time = Clock.monotonic() - traced

  outlines = found.sum(contour => contour.outlines.size)
  points = found.sum(contour => contour.outlines.sum(line => line.points.size))
  Console.print("{grid.columns} by {grid.rows}: {outlines} outlines with {points} points")
  Console.print("  traced in {traced - start}, and by the plain version in {plain_time}")

  if found != expected { Log.line("the contours differ from the plain version's") }
  if traced - start > time_limit { Log.line("tracing took more than {time_limit}") }
  found == expected and traced - start <= time_limit
}

// Traces ten million soundings at twenty levels, and compares the result with the plain version's.
// Other tests run vector code a lane at a time, so this is where the real instructions are checked.
import contours { Grid }
import ../demo/lake
import ../tests/plain

const time_limit = 5s

fn main() -> u8 {
  levels = List.filled_by(20, i => F32(2 * i))

  // The first width is a whole number of words, the second is odd, and the third is a narrow canal.
  var passed = true
  for (columns, rows) in [(3968, 2521), (3163, 3163), (5, 100_000)] {
    if not check(lake.survey(columns, rows), levels) { passed = false }
  }

  if passed { 0 } else { 1 }
}

fn check(grid: Grid, levels: [F32]) -> Bool {
  start = Clock.monotonic()
  found = contours.trace_levels(grid, levels)
  traced = Clock.monotonic()
  expected = plain.trace_levels(grid, levels)
  plain_time = Clock.monotonic() - traced

  outlines = found.sum(contour => contour.outlines.size)
  points = found.sum(contour => contour.outlines.sum(line => line.points.size))
  Console.print("{grid.columns} by {grid.rows}: {outlines} outlines with {points} points")
  Console.print("  traced in {traced - start}, and by the plain version in {plain_time}")

  if found != expected { Log.line("the contours differ from the plain version's") }
  if traced - start > time_limit { Log.line("tracing took more than {time_limit}") }
  found == expected and traced - start <= time_limit
}

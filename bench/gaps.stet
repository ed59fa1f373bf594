// Times the `lake` load with a third of it blank, and one in a hundred of the rest missing.
import contours { Grid }
import ../demo/lake

const columns = 4000
const rows = 2500
const rounds = 10

fn main() {
  var survey = lake.soundings(columns, rows, 0.03)
  lake.make_patchy(edit survey)
  levels = List.filled_by(20, i => F32(2 * i))

  var making = 0s, tracing = 0s, hatching = 0s, points = 0, patches = 0
  for _ in 0..rounds {
    depths = copy survey

    start = Clock.monotonic()
    grid = Grid.with_gaps(columns, rows, depths, [lake.blank])
    made = Clock.monotonic()
    found = contours.trace_levels(grid, levels)
    traced = Clock.monotonic()
    patches = contours.unsurveyed_patches(grid).size

    hatching += Clock.monotonic() - traced
    tracing += traced - made
    making += made - start
    points = found.sum(contour => contour.outlines.sum(outline => outline.points.size))
  }

  Console.print("{points} points and {patches} patches")
  Log.line(
    "{making / rounds} a grid, {tracing / rounds} a trace and {hatching / rounds} for patches"
  )
}

// Times leaving the specks out of the noisy lake at full size, and checks what's left.
import contours { Grid, Outline, Point }
import ../demo/lake
import ../tests/answers { moved }

const columns = 4000
const rows = 2500
const time_limit = 1s

fn main() -> u8 {
  grid = Grid.new(columns, rows, lake.soundings(columns, rows, 0.03))
  traced = contours.trace_levels(grid, List.filled_by(20, i => F32(2 * i)))
  Console.print("{traced.sum(contour => contour.outlines.size)} outlines were traced")

  var passed = true
  for least_area in [0.0, 4.0, 1000.0, 1e9] {
    start = Clock.monotonic()
    found = contours.without_specks(traced, least_area)
    time = Clock.monotonic() - start

    left = found.flat_map(contour => contour.outlines)
    specks = left.count(outline => outline.is_closed and rough_area(outline).abs() < least_area)
    Console.print("{least_area} leaves {left.size}, of which {specks} are specks, in {time}")

    if time >= time_limit {
      Log.line("that isn't under {time_limit}")
      passed = false
    }

    if contours.without_specks(moved(traced, north_up), least_area) != moved(found, north_up) {
      Log.line("other outlines are left with north at the top")
      passed = false
    }

    for i, contour in traced {
      if not is_fair(contour.outlines, found[i].outlines, least_area) {
        Log.line("the wrong outlines are left at level {contour.level}")
        passed = false
      }
    }
  }

  if passed { 0 } else { 1 }
}

fn north_up(point: Point) -> Point { Point { ..point, y: -point.y } }

// Whether only specks are missing, and every speck round deeper water is.
fn is_fair(traced: [Outline], left: [Outline], least_area: F64) -> Bool {
  var next = 0
  for outline in traced {
    area = rough_area(outline)
    is_speck = outline.is_closed and area.abs() < least_area
    is_left = next < left.size and left[next] == outline
    if (is_left and is_speck and area > 0.0) or not (is_left or is_speck) { return false }
    next += Int(is_left)
  }

  next == left.size
}

// A plain sum, which is near enough for this lake. It's positive round deeper water.
fn rough_area(outline: Outline) -> F64 {
  var area = 0.0
  for i in 1..outline.points.size {
    (from, to) = (outline.points[i - 1], outline.points[i])
    area += (from.x - to.x) * ((from.y + to.y) / 2.0 - outline.points[0].y)
  }

  area
}

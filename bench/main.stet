// Times the package as an app would use it. The app makes a grid, traces it five times as the water
// rises and falls, and reads every point. With no argument, the load is `lake`.
import contours { Contour, Grid }
import ../demo/lake

// `noise` is the sonar's error, in meters.
table Load | columns: Size | rows: Size | noise: F64 | levels: Size | rounds: Size {
  lake     | 4000          | 2500       | 0.03       | 20           | 60
  smooth   | 4000          | 2500       | 0.0        | 20           | 60
  shore    | 4000          | 2500       | 0.03       | 1            | 60
  pond     | 200           | 120        | 0.03       | 20           | 1000
  tiny     | 4             | 4          | 0.03       | 20           | 20_000
  canal    | 3             | 1_000_000  | 0.03       | 20           | 10
  strip    | 1_000_000     | 3          | 0.03       | 20           | 10
  static   | 1000          | 1000       | 20.0       | 20           | 2
}

const tides: [F32] = [0.0, 0.03, 0.07, 0.02, -0.04]

// The sum of the coordinates shows whether two builds gave the same answers.
type Tally { outlines: Int = 0, points: Int = 0, x: F64 = 0.0, y: F64 = 0.0 }

fn main() -> u8 {
  load = Load.from_name(Env.args().first()?.utf8_lossy() else "lake") else {
    Log.line("the loads are {Load.all.map(load => load.name).join(", ")}")
    return 2
  }

  survey = lake.soundings(load.columns, load.rows, load.noise)
  var tally = Tally {}, making = 0s, tracing = 0s, total = 0s
  for _ in 0..load.rounds {
    // A grid keeps the list that it's given, so each round starts with one of its own.
    depths = copy survey

    start = Clock.monotonic()
    grid = Grid.new(load.columns, load.rows, depths)
    making += Clock.monotonic() - start

    for tide in tides {
      levels = List.filled_by(load.levels, i => F32(2 * i) + tide)
      asked = Clock.monotonic()
      found = contours.trace_levels(grid, levels)
      tracing += Clock.monotonic() - asked
      tally.add(found)
    }

    total += Clock.monotonic() - start
  }

  traces = load.rounds * tides.size
  Console.print("{tally.outlines / traces} outlines and {tally.points / traces} points in a trace")
  Console.print("their coordinates add up to {tally.x} and {tally.y}")
  Log.line("{total} in all, with {making / load.rounds} a grid and {tracing / traces} a trace")
  0
}

fn Tally.add(edit self, found: [Contour]) {
  var x = 0.0, y = 0.0
  for contour in found {
    @outlines += contour.outlines.size
    for outline in contour.outlines {
      @points += outline.points.size
      for point in outline.points { (x, y) = (x + point.x, y + point.y) }
    }
  }

  @x += x
  @y += y
}

# contours

Turns a lake's gridded soundings into depth contours, for a boating app to draw. It uses marching
squares: vector instructions find the few squares that a level crosses, and ordinary code joins them
into outlines.

## Using it
Add this folder to your project with `stet add DIR lake/contours`. Then:

```stet
import lake/contours

fn main() {
  // Three columns and three rows, a row at a time. Greater is deeper, and land is 0 or less.
  grid = contours.Grid.new(3, 3, [0.0, 0.0, 0.0, 0.0, 4.0, 0.0, 0.0, 0.0, 0.0])

  for contour in contours.trace_levels(grid, [2.0, 3.0]) {
    for outline in contour.outlines {
      points = outline.points.map(point => "({point.x}, {point.y})")
      Console.print("{contour.level} m: {points.join(" ")}")
    }
  }
}
```
```text
2 m: (0.5, 1) (1, 0.5) (1.5, 1) (1, 1.5) (0.5, 1)
3 m: (0.75, 1) (1, 0.75) (1.25, 1) (1, 1.25) (0.75, 1)
```

| Call | Returns | Fails with |
|-|-|-|
| `Grid.new(columns, rows, depths)` | A grid, to trace as often as you like | `GridError`, unless both sizes are from 0 to 2^56, their product is the number of soundings, and every sounding is finite |
| `trace_levels(grid, levels)` | A `Contour` for each level, in the order given | `LevelNotFinite`, for a NaN or an infinity |

Soundings and levels are F32s, in any one unit. demo/main.stet draws a made-up lake:

    stet build demo/main.stet -o tmp/demo && tmp/demo > tmp/lake.svg

## What you get
- **Points** are in grid units: x is the column and y is the row. There's one wherever an outline
  passes between two neighboring soundings, placed in proportion to their depths.
- **An outline** either has `is_closed` set and repeats its first point at the end, or has both ends
  at the edge of the grid. With row 0 drawn at the top, deeper water is on its right.
- **A sounding exactly on a level counts as shallow.** The outline then runs through it, so points
  may repeat and lines may touch. A lone rock at just that depth is a closed outline with no area.
- **A square that could be joined two ways** keeps its two shallow corners joined, so the chart
  never shows a channel that nobody sounded.

## Speed
Ten million soundings at twenty levels, on an AMD EPYC with AVX-512. The lake's times are for repeated
calls, and a first call takes about half as long again.

| Bed | Points | Time |
|-|-:|-:|
| The made-up lake, by the plain version | 170,000 | 340 ms |
| The same by this package, on one core | 170,000 | 27 ms |
| The same on four cores | 170,000 | 9 ms |
| Pure noise, on four cores | 148,000,000 | 1.1 s |

Each point takes 16 bytes, and each level that's being traced needs two bits for each sounding. To
time the lake yourself:

    stet build test/full_size.stet -o tmp/full_size && tmp/full_size

## What's proved, and what's tested
Proved:
- A grid or a list of levels is refused exactly when the table above says. Otherwise the grid keeps
  your soundings, and you get one contour for each level, in order.
- The vector comparison marks exactly the soundings that are deeper than the level. Given those
  marks, the next step picks exactly the squares whose four corners differ. Leaving out the false
  square at the end of each row, and reading the marks back, are only tested.
- Within one square, every way in leads to a way out, each way out has just one way in, and no piece
  of outline passes between two shallow corners on a diagonal.

Only tested, since placing the crossings and joining them aren't proved:
- The contours are exactly those of the plain version in tests/plain.stet. That's tried on every 4
  by 4 pattern, every 3 by 3 grid with soundings above, on and below the level, generated beds, and
  the lake at full size.
- Every outline closes or ends at the edge, no crossing is missing or doubled, deep water is on the
  right, and no two lines cross.
- Tracing ends, and takes under five seconds for the full-size lake.

Most indexes and sums are checked at run time, so a bug there would panic.

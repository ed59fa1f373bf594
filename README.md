# contours

Turns a lake's gridded soundings into depth contours, for a boating app to draw. It uses marching
squares. A grid keeps the range of depths in each tile of 16 by 8 squares, vector instructions
classify the squares of the few tiles that a level crosses, and ordinary code joins them into
outlines.

## Using it
Add this folder to your project with `stet add DIR lake/contours`. Then:

```stet
import lake/contours

fn main() {
  // Three columns and three rows, a row at a time. Greater is deeper, and land is 0 or less.
  grid = contours.Grid.new(3, 3, [0.0, 0.0, 0.0, 0.0, 4.0, 0.0, 0.0, 0.0, 0.0])

  for contour in contours.trace_levels(grid, [2.0, 3.0]) {
    for outline in contour.outlines {
      points = outline.points.map(point => "({point.x}, {point.y})")
      Console.print("{contour.level} m: {points.join(" ")}")
    }
  }
}
```
```text
2 m: (0.5, 1) (1, 0.5) (1.5, 1) (1, 1.5) (0.5, 1)
3 m: (0.75, 1) (1, 0.75) (1.25, 1) (1, 1.25) (0.75, 1)
```

| Call | Returns | Fails with |
|-|-|-|
| `Grid.new(columns, rows, depths)` | A grid, to trace as often as you like | `GridError`, unless both sizes are from 0 to 2^56, their product is the number of soundings, and every sounding is finite |
| `trace_levels(grid, levels)` | A `Contour` for each level, in the order given | `LevelNotFinite`, for a NaN or an infinity |

Soundings and levels are F32s, in any one unit. You can read a grid's `columns`, `rows` and
`depths`. It has a private field too, so end a pattern for it with `..`.

demo/main.stet draws a made-up lake:

    stet build demo/main.stet -o tmp/demo && tmp/demo > tmp/lake.svg

## What you get
- **Points** are in grid units: x is the column and y is the row. There's one wherever an outline
  passes between two neighboring soundings, placed in proportion to their depths.
- **An outline** either has `is_closed` set and repeats its first point at the end, or has both ends
  at the edge of the grid. With row 0 drawn at the top, deeper water is on its right.
- **A sounding exactly on a level counts as shallow.** The outline then runs through it, so points
  may repeat and lines may touch. A lone rock at just that depth is a closed outline with no area.
- **A square that could be joined two ways** keeps its two shallow corners joined, so the chart
  never shows a channel that nobody sounded.

## Speed
Make a grid once and keep it. `Grid.new` reads every sounding, and tracing then reads only those
near a contour. Both use all cores, though each level is traced on just one.

These times are for twenty levels and repeated calls, on four cores of a shared Intel Xeon. They
vary by a quarter with its load, and are much the same without AVX-512.

| Load | Bed | Points | `Grid.new` | `trace_levels` |
|-|-|-:|-:|-:|
| `lake` | 4,000 by 2,500, with 3 cm of sonar noise | 274,000 | 0.6 ms | 0.7 ms |
| `smooth` | The same with no noise | 179,000 | 0.6 ms | 0.4 ms |
| `tiny` | 4 by 4 | 134 | under 1 us | 3 us |
| `canal` | 3 by 1,000,000 | 12,600,000 | 1.6 ms | 37 ms |
| `static` | 1,000 by 1,000, of little but noise | 14,000,000 | 0.2 ms | 55 ms |

On one core, tracing the lake takes 2.4 ms, and the plain version takes 590 ms. To time a load:

    stet build bench/main.stet -o tmp/bench && tmp/bench lake

A grid keeps the list that it's given, and adds about 2% to it for the tiles, or more if it's only a
few soundings wide or high. Each point takes 16 bytes, and a long outline's list may have room for
up to twice its points. A level that's being traced needs about 170 bytes for each tile that it
crosses, and room for a copy of its points. The `lake` load peaks at 62 MB, of which 40 are the
soundings.

## What's proved, and what's tested
Proved:
- A list of levels is refused exactly when the table above says. Otherwise you get one contour for
  each level, in order.
- A grid of the wrong size is refused. One of the right size with finite soundings never is, and it
  keeps your soundings.
- The vector comparison marks exactly the corners that are deeper than the level, among the
  soundings that it's given. Choosing those, which includes letting one stand for a tile's last
  column, and storing the marks are only tested.
- Within one square, every way in leads to a way out, each way out has just one way in, and no piece
  of outline passes between two shallow corners on a diagonal. The tables that tracing looks its
  steps up in follow those rules, for both pieces of a square that could be joined two ways.

Only tested, since measuring the tiles, classifying those at the grid's edge, placing the crossings
and joining them aren't proved:
- A sounding that isn't finite is refused. That's tried at every place in some small grids.
- A level's tiles are exactly those that have both a deep sounding and a shallow one.
- The contours are exactly those of the plain version in tests/plain.stet. That's tried on every 4
  by 4 pattern, every 3 by 3 grid with soundings above, on and below the level, sizes on either side
  of a whole tile, generated beds, and the lake at full size, with and without noise.
- Every outline closes or ends at the edge, no crossing is missing or doubled, deep water is on the
  right, and no two lines cross.
- Tracing ends, and takes under five seconds for the full-size lake.

Most indexes and sums are checked at run time, so a bug there would panic.

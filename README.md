# contours

This package turns a lake's soundings into depth contours, for a boating app to draw. You give it a
grid of depths and the levels that you want, and it returns the outlines at each level. It can also
mark where the survey has gaps, and leave out the specks that sonar noise makes. It uses marching
squares, with vector instructions to find the few squares that a contour crosses.

## From a survey to a chart
Add this folder to your project with `stet add DIR lake/contours`. Then put this program in
src/main.stet, and run it with `stet run src/main.stet`.

```stet
import lake/contours { Grid, Point }

fn main() {
  // The survey has four columns and four rows, and is given from the top. A greater number is
  // deeper, and land is 0 or less. The 3 is sonar noise, and -9999 means that there's no data.
  depths: List<F32> = [
    1.0, 1.0, 1.0, 1.0,
    1.0, 3.0, 1.0, 1.0,
    1.0, 1.0, 1.0, 1.0,
    5.0, 5.0, 5.0, -9999.0,
  ]

  grid = Grid.with_gaps(4, 4, depths, [-9999.0])

  // Hatch the squares that weren't surveyed.
  for patch in contours.unsurveyed_patches(grid) {
    Console.print("hatch {written(patch.outer_ring)}, less {patch.inner_rings.size} holes")
  }

  // The shallowest level comes last, so that it's drawn on top.
  traced = contours.trace_levels(grid, [4.0, 2.0])

  // Leave out the specks that are smaller than one square, such as the ring round the 3.
  for contour in contours.without_specks(traced, 1.0) {
    for outline in contour.outlines {
      for line in 0..outline.points.size - 1 {
        // Draw each line with round ends, so that a rock with no size still shows as a dot.
        style = if outline.is_unsure(line) { "dashed" } else { "solid" }
        Console.print("{contour.level} m, {style} {written(outline.points[line..line + 2])}")
      }
    }
  }
}

fn written(points: [Point]) -> Text { points.map(point => "({point.x}, {point.y})").join(" ") }
```
It prints what to draw:
```text
hatch (2, 2) (2, 3) (3, 3) (3, 2) (2, 2), less 0 holes
4 m, solid (0, 2.75) (1, 2.75)
4 m, solid (1, 2.75) (2, 2.75)
4 m, dashed (2, 2.75) (2, 3)
2 m, solid (0, 2.25) (1, 2.25)
2 m, solid (1, 2.25) (2, 2.25)
2 m, dashed (2, 2.25) (2, 3)
```

To see a real picture, run the demo in this folder. It draws a made-up lake as an SVG, with its gaps
hatched, its unsure lines dashed and a rock as a dot.

    stet build demo/main.stet -o tmp/demo && tmp/demo > tmp/lake.svg

## The calls
| Call | Returns | Fails with |
|-|-|-|
| `Grid.new(columns, rows, depths)` | A grid, to trace as often as you like | `GridError`, unless both sizes are from 0 to 2^56, their product is the number of soundings, and every sounding is finite |
| `Grid.with_gaps(columns, rows, depths, markers)` | A grid in which each NaN, and each sounding that equals a marker, is a gap | `GridError`, for such sizes, or for an infinity that isn't a marker |
| `trace_levels(grid, levels)` | A `Contour` for each level, in the order given | `LevelNotFinite`, for a NaN or an infinity |
| `without_specks(traced, least_area)` | A contour for each one given, less its specks, even if that leaves it empty | `InvalidLeastArea`, for one that's negative, a NaN or an infinity |
| `unsurveyed_patches(grid)` | A `Patch` for each group of squares that have a gap at a corner | |

Soundings and levels are F32s, in any one unit. You can read a grid's `columns`, `rows` and
`depths`. It has a private field too, so end a pattern for it with `..`.

## What you get
- **Points** are in grid units, so x is the column and y is the row. There's one wherever an outline
  passes between two neighboring soundings, placed in proportion to their depths.
- **An outline** either has `is_closed` set and repeats its first point at the end, or has both ends
  at the edge of the grid. With row 0 drawn at the top, deeper water is on its right.
- **A contour** lists its open outlines before its closed ones. Each kind is in the order of the
  squares where they start, row by row.
- **A closed outline's `interior`** is `:hollow` if the water just inside it is deeper than the
  level, and `:shoal` if that's shallow or a gap. An open outline has none. End a pattern for an
  `Outline` with `..`, unless it names all four fields.
- **A sounding exactly on a level counts as shallow.** The outline then runs through it, so points
  may repeat and lines may touch. A lone rock at just that depth is a closed outline with no area.
- **A square that could be joined two ways** keeps its two shallow corners joined, so the chart
  never shows a channel that nobody sounded.
- **A gap counts as shallow at every level,** so outlines go round it. Between a deep sounding and a
  gap, the point is exactly at the sounding, so outlines may touch or run together. In a grid's
  `depths`, a gap is minus infinity.
- **A line is unsure** if it was traced through an unsurveyed square, which is one with a gap at any
  corner. Line `i` runs from `points[i]` to the next point. An outline's `unsure_lines` lists them
  in order, and `is_unsure(i)` looks one up.
- **A patch** is a group of unsurveyed squares that share sides or corners. It has an `outer_ring`,
  and one of its `inner_rings` round each hole. A patch inside another's hole is listed on its own.
- **A ring** follows the sides of squares, with its patch on its left. It has points only where it
  turns, and repeats the first at the end. It may pass twice through a point where two of the
  patch's squares touch.
- **A speck** is a closed outline that encloses less than the least area, in squares of the grid.
  Trace once, and call `without_specks` with a larger area for each wider view.

## What an app has to look out for
**Name every marker.** If the survey may have gaps, use `Grid.with_gaps`, and give it every number
that your file writes for "no data". The package never guesses one. Any other finite number is taken
as a depth, so a marker of 1,000,000 that you leave out is drawn as deep water.

**Draw an outline that has no size as a dot,** whether it's open or closed. A rock that's exactly on
a level has all its points in one place, and one that's just above it has a ring too small to see.
That may be all that marks it, and most ways of drawing a path show nothing there. In SVG, set both
`stroke-linecap` and `stroke-linejoin` to `round`. Draw the shallowest level last, so that the
deeper lines round a rock don't cover its dot. demo/main.stet does both.

**A speck round a shoal or a gap stays, however small it is,** since the chart would show deep water
there without it. It only goes if it's inside a speck of its level that's round deeper water, which
goes too. So some specks remain. On a made-up lake with sonar noise, a least area of 4 leaves 1,395
of the 6,937 outlines, and 1,322 of those are small shoals.

**It's safe to mirror, shift or scale the points first,** as you might to put north at the top. The
same specks go as if you hadn't, except that areas are measured from the points that you give.
- Move all of a contour's points alike, and keep them and its outlines in order. x and y may each
  have their own scale, so long as neighboring soundings don't round to the same place.
- Change only the points, as in `Outline { ..outline, points }`. An outline's `interior` is what
  says whether it's round deeper water, and one that has lost it always stays.
- Make any other move after you leave out the specks. If you make it before, every speck round
  deeper water still goes, but it can't always be told which shoals were inside those. Turning or
  reversing outlines may then leave a shoal's speck that should have gone. Skewing or simplifying
  them may also lose one that's close to a speck that goes.

**Nothing limits the size of the answer.** Ten million soundings of pure noise give 150 million
points at twenty levels, which take 3 GB. Every level that's shallower than the water round a gap
circles it, so ten million with every second one missing give 500 million, which take 16 GB.

**Your first release takes about a minute longer.** Some indexes and sums are still checked at run
time, though they're proved never to fail. `stet add` reports no unproved guard or loop, but that
release proves those guards again. Your program may say `must terminate`. It can't say
`must not panic` in code that reaches `trace_levels`, since Stet doesn't find all of those proofs
from there. Write `claim never panics` in your function that calls it instead. Stet does prove that.

## From a phone app, Python or Rust
Write a wrapper that exports the calls you need, and build it with `--lib swift`, `kotlin`, `python`
or `rust`. It can take and return contours, outlines, points and patches, and fail with any of the
three errors. A `Grid` can't be handed over, so make it inside the call.

```stet
import lake/contours { Contour, Grid, GridError, LevelNotFinite }

export fn traced(columns: Int, rows: Int, depths: [F32], levels: [F32]) -> List<Contour>
    fails GridError | LevelNotFinite {
  contours.trace_levels(Grid.with_gaps(columns, rows, depths, []), levels)
}
```

## Speed and memory
Make a grid once and keep it. `Grid.new` reads every sounding, and keeps the range of depths in each
tile of 16 by 8 squares. Tracing then reads only the tiles that a level crosses. Both use all cores,
though each level is traced on just one. `without_specks` shares out the levels in the same way.
Gaps and patches are found on one core.

The benchmark surveys one made-up lake in several ways, and calls each way a load. These times are
for twenty levels and repeated calls. All were taken on four cores of one shared 2 GHz Intel Xeon
with AVX-512, and can be half as long again when it's busy.

| Load | Survey | Points | `Grid.new` | `trace_levels` |
|-|-|-:|-:|-:|
| `lake` | 4,000 by 2,500, with 3 cm of sonar noise | 274,000 | 1.3 ms | 1.6 ms |
| `smooth` | The same with no noise | 179,000 | 1.2 ms | 0.9 ms |
| `tiny` | 4 by 4 | 134 | under 1 us | 6 us |
| `canal` | 3 by 1,000,000 | 12,600,000 | 2.4 ms | 70 ms |
| `static` | 1,000 by 1,000, of little but noise | 14,000,000 | 0.3 ms | 100 ms |

To time a load yourself, run:

    stet build bench/main.stet -o tmp/bench && tmp/bench lake

- On one core, tracing the `lake` load takes 5 ms. A plain version, which takes one square at a
  time, needs 1.3 s.
- bench/gaps.stet blanks a third of that load, and drops one in a hundred of the rest. Then
  `Grid.with_gaps` takes 9 ms, twenty levels take 45 ms for 2,600,000 points, and the 59,000 patches
  take 95 ms. Each further marker adds up to 10 ms.
- `without_specks` takes 2 ms for the `lake` load, 70 ms with those gaps, and 300 ms for `static`.

A grid keeps the list that it's given, and adds about 2% to it for the tiles, or more if it's only a
few soundings wide or high. Each point takes 16 bytes, and a long outline's list may have room for
up to twice its points. An unsure line takes 8 bytes. A level that's being traced needs about 170
bytes for each tile that it crosses, and room for a copy of its points. Finding the patches of a
grid with gaps needs 8 bytes for each sounding, and `without_specks` returns a copy of the outlines
that are left. The `lake` load peaks at 62 MB, of which 40 are the soundings.

## What's proved
Tracing is proved for every grid and level, with or without gaps, and that includes the vector code.
The plain version is tests/plain.stet. It and the package are both proved to follow src/model.stet,
which says what a level's outlines have to be. The proofs assume that memory doesn't run out, and
that the compiler, and the library's sort and parallel loops, work as their authors say.

| Proved of the calls | Where |
|-|-|
| A grid, a level or a least area is refused exactly when the table of calls says. If several soundings or levels are at fault, the error names the first. | src/grid.stet, contours.stet |
| A grid keeps your soundings as they were, with minus infinity for each gap. | src/grid.stet |
| `trace_levels` returns a contour for each level given, and `without_specks` one for each contour given, with the same levels in the same order. | contours.stet |
| The five calls, `is_unsure` and the plain version always end, and never panic. | src/grid.stet, contours.stet, src/outline.stet, tests/plain.stet |

| Proved of the contours, as they're traced | Where |
|-|-|
| They're those that the plain version returns, bit for bit and in the same order. | tests/plain.stet |
| Every outline closes or has both ends at the edge, even if a sounding is exactly on the level. | contours.stet |
| Open outlines come before closed ones, each in the order of the squares where they start. | src/model.stet |
| In a grid of at least 2 by 2, the outlines have one point between each two neighbors that lie on opposite sides of the level, and no others. A closed outline's repeated point counts once. | src/chart.stet |
| Each line from one point to the next stays in one square. At both its ends, the sounding on its right is deeper than the level, and the one on its left isn't. | src/chart.stet |
| No line passes between two shallow corners on a square's diagonal. | src/square.stet |
| If two lines share a square, at one level or at two, their ends never alternate round its border, as those of an X do. | src/chart.stet |
| Every closed outline has an `interior`, and no open one. It's a hollow exactly when the bottom right sounding of the outline's first square is deeper than the level. | src/model.stet |
| A gap is shallow at every level. Between a deep sounding and a gap, the point is exactly at the sounding. | src/chart.stet |
| A line is listed as unsure exactly when its square has a gap at a corner, and `is_unsure` agrees with the list. | src/model.stet, src/chart.stet, src/outline.stet |
| A line that isn't unsure would be drawn just the same, whatever depths the gaps held. | src/chart.stet |

| Proved of the patches | Where |
|-|-|
| Every ring closes, and runs from sounding to sounding along rows and columns. | contours.stet, src/hatching.stet |
| Filling all the rings together, with the clockwise ones as holes, covers every unsurveyed square once, and no other. | contours.stet, src/hatching.stet |

| Proved of `without_specks` | Where |
|-|-|
| Every outline that's left is as it was given, bit for bit and in the same order. | contours.stet, src/thinning.stet |
| Open outlines stay, and so do closed ones that enclose the least area or more. | contours.stet, src/thinning.stet |
| Whatever its points are, a speck goes if its `interior` is a hollow, and stays if it has no `interior`. A contour with no hollow's speck is unchanged. | contours.stet, src/thinning.stet |

## What's only tested
- **That a speck round a shoal or a gap stays is mostly just tested.** It's proved only for a
  contour that loses no speck round deeper water. For any other, which shoals stay is tested against
  a flood fill, for contours as they were traced, and mirrored, shifted and scaled. So is the rule
  that turning or reversing them loses no shoal.
- That the sounding which decides an outline's `interior` is really inside it is only tested,
  against that flood fill.
- It's only tested that leaving out specks charts no more water as deep, and that a sure line which
  is left would be there whatever the gaps held.
- The proofs about specks take an outline's area from src/area.stet. That this measures it exactly
  is only tested, against big integers.
- That contours never cross is only partly proved. The proof is about where the lines' ends are on a
  square's border, and the step from there to the lines themselves is only tested. So is the rule
  that outlines don't cross where they touch or run together, as they may beside a gap, or at a
  sounding that's exactly on a level.
- A point is proved to be between its two soundings, and where the plain version puts it. That it's
  placed in proportion to their depths is only tested.
- Which patch each ring belongs to is only tested, against a flood fill. So are the order of patches
  and rings, where a ring starts, how it joins squares at a corner, and that it has points only
  where it turns.
- That the real vector instructions agree with the plain version is only tested, on the made-up lake
  at full size, with and without noise and gaps.
- In a lake with a shore all round, tests find that the outlines enclose every deep sounding, and
  none that's shallower than the level, nor any gap. A deep sounding that's beside a gap is on an
  outline.
- Tests find that the search for a level's tiles returns only those that it crosses. An extra one
  would just cost time.
- Speed is only tested. Making a grid of ten million soundings and tracing twenty levels takes under
  five seconds. So does the same with gaps, and finding the patches. Leaving out the noisy lake's
  specks takes under one second.
- A script checks that a wrapper which returns the package's types and errors builds for Swift,
  Kotlin, Python and Rust. It doesn't run the wrapper.
- The wording of the errors, the demo and the first example on this page are only tested.

## What each folder holds
| Where | What it holds |
|-|-|
| contours.stet | These are the calls and types that a program imports. |
| src/ | This is the code, with each module's tests beside it, and the specs that its claims use. |
| src/proofs/ | These are the lemmas behind those claims. |
| tests/ | These tests use the package as an app does. Their helpers and the plain version are here too. `stet test` runs them. |
| test/ | These scripts are built and run as programs, to check full-size lakes, wrappers and the example. `stet test --scripts` runs them too. |
| slow/ | This has a script that's too slow to run with the others. |
| bench/ and demo/ | These are the benchmarks, the demo and the made-up lake that they share. |
| proofs/ | `stet prove` saves the proofs that took a long search here. Commit them. |

A change has to pass `stet prove --thorough`, and then `stet test --thorough --scripts`. After a
change to a loop or a proof, run `sh slow/import.sh` as well. It releases a program that imports the
package, where a proof can fail that passes here. NOTES.md has the rules that must always hold.

// Turns a lake's gridded soundings into depth contours, by marching squares.
//
//     grid = contours.Grid.new(columns, rows, depths)
//     for contour in contours.trace_levels(grid, [2.0, 5.0, 10.0]) {
//       for outline in contour.outlines { draw(outline.points) }
//     }

pub module

must only panic explicitly

import parallel
import ./src/chart { is_whole }
import ./src/grid
import ./src/grid_error
import ./src/hatching { is_hatching }
import ./src/join
import ./src/model { is_contour }
import ./src/outline
import ./src/rings
import ./src/specks
import ./src/thinning { is_hollow_speck, is_thinned }

pub type Grid = grid.Grid
pub type GridError = grid_error.GridError
pub type Contour = outline.Contour
pub type Interior = outline.Interior
pub type Outline = outline.Outline
pub type Patch = outline.Patch
pub type Point = outline.Point

// The level at this index in the list is a NaN or an infinity.
pub data LevelNotFinite { index: Int }

LevelNotFinite is Shown {
  fn text(self) -> Text { "the level at index {@index} isn't finite" }
}

// The least area is negative, a NaN or an infinity.
pub data InvalidLeastArea { least_area: F64 }

InvalidLeastArea is Shown {
  fn text(self) -> Text {
    "the least area has to be finite and 0 or more, but it's {@least_area}"
  }
}

// Returns a contour for each level, in the order given. A sounding that's exactly on a level counts
// as shallow, as does a gap, and two shallow soundings on a square's diagonal count as one shoal.
//
// The levels are shared out among the cores, which makes no difference to the result.
pub inline fn trace_levels(soundings: Grid, levels: [F32]) -> List<Contour> fails LevelNotFinite {
  claim never panics
  claim terminates
  claim fails == levels.any(level => not level.is_finite())
  claim if fails LevelNotFinite { index } {
    levels.find_where(level => not level.is_finite()) == index
  }

  claim if succeeds {
    result.size == levels.size and every i, level in levels { identical(result[i].level, level) }
  }

  // The outlines are those that src/model.stet describes, one square at a time.
  claim if succeeds {
    every i, level in levels {
      is_contour(grid.view(soundings).bed(level), result[i].outlines)
    }
  }

  // Every outline closes on itself, or has both ends at the edge of the grid.
  claim if succeeds {
    result.all(
      contour => contour.outlines.all(line => is_whole(line, soundings.columns, soundings.rows))
    )
  }

  if levels.find_where(level => not level.is_finite()) is some(index) {
    fail LevelNotFinite { index }
  }

  view = grid.view(soundings)
  found = parallel.map(levels, level => Contour { level, outlines: join.outlines(view, level) })
  prove every i, level in levels {
    found[i].outlines.all(line => is_whole(line, soundings.columns, soundings.rows))
  } by {
    chart.outlines_are_whole(grid.view(soundings).bed(level), found[i].outlines)
  }

  found
}

// Returns the contours that tracing gave, less their specks. A speck is a closed outline that
// encloses less than the least area, in squares of the grid.
//
// A speck round a shoal or a gap stays, since the chart would show deep water there without it. It
// only goes if it's inside a speck that does. An outline's `interior` says what it goes round, and
// one that has none stays.
//
// The points may have been mirrored, shifted or scaled, and areas are measured from them as they're
// given. Make any other move afterward.
pub fn without_specks(traced: [Contour], least_area: F64) -> List<Contour> fails InvalidLeastArea {
  claim never panics
  claim terminates
  claim succeeds == (0.0 <= least_area < F64.infinity())
  claim if succeeds {
    result.size == traced.size and every i, contour in traced {
      identical(result[i].level, contour.level)
        and is_thinned(result[i].outlines, contour.outlines, least_area)
    }
  }

  // No shoal is lost from a contour unless a hollow is too.
  claim if succeeds {
    every i, contour in traced {
      contour.outlines.any(line => is_hollow_speck(line, least_area))
        or identical(result[i].outlines, contour.outlines)
    }
  }

  if not least_area.is_finite() or least_area < 0.0 { fail InvalidLeastArea { least_area } }

  parallel.map(traced, contour => Contour {
    level: contour.level,
    outlines: specks.without_specks(contour.outlines, least_area),
  })
}

// Returns the patches of squares that have a gap at any corner, for an app to hatch. They're in the
// order of their outer rings' first points, row by row, as are each one's inner rings.
pub inline fn unsurveyed_patches(soundings: Grid) -> List<Patch> {
  claim never panics
  claim terminates

  // They cover every unsurveyed square exactly once, and nothing else.
  claim is_hatching(grid.view(soundings).bed_at_any_level(), result)

  rings.patches(grid.view(soundings))
}

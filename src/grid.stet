// A lake's soundings, checked once so that tracing can trust them.
import ./bed { Bed, all_finite, all_finite_or_gaps }
import ./grid_error { GridError }
import ./tiles { Tiles }

// What a grid holds where there's no sounding. It's shallower than every level, so the code that
// classifies squares needs no case for it.
pub const gap = -F32.infinity()

// `depths` holds the top row from left to right, then the row below it, and so on. A gap in the
// survey is minus infinity there.
pub type Grid {
  pub readonly columns: Size,
  pub readonly rows: Size,
  pub readonly depths: List<F32>,
  tiles: Tiles,
}
  claim @depths.size == @columns * @rows
  claim all_finite_or_gaps(@depths) and if @tiles.are_finite { all_finite(@depths) }
  // Tracing needs only this: each tile's range covers its soundings.
  claim @tiles.measure(@depths, @columns, @rows)
  // Wider ranges would cover them too. But `==` compares the tiles, so the same soundings always
  // have to give the same ones.
  claim identical(@tiles, Tiles.new(@depths, @columns, @rows))

pub Grid is Equal

// A grid's parts, borrowed one by one. Tracing takes this, and `Grid.new` and `trace_levels` are
// inlined, so that no call is ever passed a whole Grid. If a caller keeps its soundings after
// making a grid of them, the compiler can then leave out the copy, which costs more than tracing
// does.
pub type View {
  pub readonly columns: Size,
  pub readonly rows: Size,
  pub readonly depths: [F32],
  pub readonly tiles: read Tiles,
  pub readonly has_gaps: Bool,
}
  claim @depths.size == @columns * @rows and all_finite_or_gaps(@depths)
  claim @has_gaps or all_finite(@depths)
  claim @tiles.measure(@depths, @columns, @rows)

pub spec fn View.bed(self, level: F32) -> Bed {
  Bed { depths: @depths, columns: @columns, rows: @rows, level }
}

// For claims about the patches, which have no level. They only ask a bed where its gaps are, and
// that's the same at every level.
pub spec fn View.bed_at_any_level(self) -> Bed { @bed(0.0) }

pub inline fn view(grid: Grid) -> View {
  View {
    columns: grid.columns,
    rows: grid.rows,
    depths: grid.depths,
    tiles: grid.tiles,
    has_gaps: not grid.tiles.are_finite,
  }
}

// Whether the square whose top left sounding has this index has a gap at any corner.
pub inline fn View.is_unsurveyed(self, at: Int) -> Bool {
  proved require 0 <= at and at + @columns + 1 < @depths.size

  (@depths[at] == gap)
    | (@depths[at + 1] == gap)
    | (@depths[at + @columns] == gap)
    | (@depths[at + @columns + 1] == gap)
}

// Makes a grid from its soundings, row by row. A greater number is deeper, so give land a depth of
// zero or less. Every finite number is taken as a depth, and a NaN is refused. For a survey that
// has gaps, use `Grid.with_gaps`.
pub inline fn Grid.new(columns: Int, rows: Int, take depths: List<F32>) -> Grid fails GridError {
  spec given = old depths

  claim never panics
  claim terminates
  claim succeeds == (fits(columns, rows, given) and given.all(depth => depth.is_finite()))
  claim (fails :wrong_size(_, _, _)) == not fits(columns, rows, given)
  claim if fails :not_finite(column, row) {
    0 <= column < columns
      and given.find_where(depth => not depth.is_finite()) == row * columns + column
  }

  claim if succeeds {
    result.columns == columns and result.rows == rows and identical(result.depths, given)
  }

  if not is_size_of(columns, rows, depths) { fail :wrong_size(columns, rows, depths.size) }

  // The tiles only tell that some sounding isn't finite, so a second pass finds the first.
  tiles = Tiles.new(depths, columns, rows)
  if not tiles.are_finite and depths.find_where(depth => not depth.is_finite()) is some(at) {
    fail :not_finite(at % columns, at / columns)
  }

  Grid { columns, rows, depths, tiles }
}

// Makes a grid from a survey that may have gaps. A sounding is a gap if it's a NaN or equals one of
// the markers. An infinity that isn't a marker is refused.
pub inline fn Grid.with_gaps(
  columns: Int,
  rows: Int,
  take depths: List<F32>,
  markers: [F32],
) -> Grid fails GridError {
  spec given = old depths

  claim never panics
  claim terminates
  claim succeeds
    == (fits(columns, rows, given) and not given.any(depth => is_stray_infinity(depth, markers)))
  claim (fails :wrong_size(_, _, _)) == not fits(columns, rows, given)
  claim if fails :not_finite(column, row) {
    0 <= column < columns
      and given.find_where(depth => is_stray_infinity(depth, markers)) == row * columns + column
  }

  claim if succeeds { result.columns == columns and result.rows == rows }
  claim if succeeds {
    every at, depth in given {
      if depth.is_nan() or markers.any(marker => marker == depth) {
        not result.depths[at].is_finite()
      } else {
        depth.is_finite() and identical(result.depths[at], depth)
      }
    }
  }

  if not is_size_of(columns, rows, depths) { fail :wrong_size(columns, rows, depths.size) }

  for at in 0..depths.size {
    if depths[at].is_nan() or markers.has(depths[at]) {
      depths[at] = gap
    } else if not depths[at].is_finite() {
      fail :not_finite(at % columns, at / columns)
    }
  }

  tiles = Tiles.new(depths, columns, rows)
  Grid { columns, rows, depths, tiles }
}

// Whether there are just enough soundings for a grid of these sizes.
spec fn fits(columns: Int, rows: Int, depths: [F32]) -> Bool {
  0 <= columns <= 1 << 56 and 0 <= rows <= 1 << 56 and columns * rows == depths.size
}

spec fn is_stray_infinity(depth: F32, markers: [F32]) -> Bool {
  depth.abs() == F32.infinity() and not markers.any(marker => marker == depth)
}

inline fn is_size_of(columns: Int, rows: Int, depths: [F32]) -> Bool {
  Size.of(columns) is not none
    and Size.of(rows) is not none
    and columns.checked_mul(rows) == depths.size
}

// A lake's soundings, checked once so that tracing can trust them.
import ./bed { Bed, all_finite }
import ./tiles { Tiles, non_finite_is_noticed }

// `depths` holds the top row from left to right, then the row below it, and so on.
pub type Grid {
  pub readonly columns: Size,
  pub readonly rows: Size,
  pub readonly depths: List<F32>,
  tiles: Tiles,
}
  claim @depths.size == @columns * @rows
  claim @depths.all(depth => depth.is_finite())
  claim @tiles.measure(@depths, @columns, @rows)
  claim identical(@tiles, Tiles.new(@depths, @columns, @rows))

pub Grid is Equal

// A grid's parts, borrowed one by one. Tracing takes this, and `Grid.new` and `trace_levels` are
// inlined, so that no call is ever passed a whole Grid. If a caller keeps its soundings after
// making a grid of them, the compiler can then leave out the copy, which costs more than tracing
// does.
pub type View {
  pub readonly columns: Size,
  pub readonly rows: Size,
  pub readonly depths: [F32],
  pub readonly tiles: read Tiles,
}
  claim @depths.size == @columns * @rows and all_finite(@depths)
  claim @tiles.measure(@depths, @columns, @rows)

pub spec fn View.bed(self, level: F32) -> Bed {
  Bed { depths: @depths, columns: @columns, rows: @rows, level }
}

pub inline fn view(grid: Grid) -> View {
  View { columns: grid.columns, rows: grid.rows, depths: grid.depths, tiles: grid.tiles }
}

pub type GridError =
  | wrong_size(columns: Int, rows: Int, soundings: Int)
  | not_finite(column: Int, row: Int)

GridError is Shown {
  fn text(self) -> Text {
    match self {
      :wrong_size(columns, rows, soundings) =>
        "{soundings} soundings don't make a grid of {columns} columns and {rows} rows"
      :not_finite(column, row) => "the sounding in column {column} of row {row} isn't finite"
    }
  }
}

// Makes a grid from its soundings, row by row. A greater number is deeper, so give land a depth of
// zero or less. A NaN is refused, since an outline would have to stop short at such a gap.
pub inline fn Grid.new(columns: Int, rows: Int, take depths: List<F32>) -> Grid fails GridError {
  spec fits =
    0 <= columns <= 1 << 56 and 0 <= rows <= 1 << 56 and columns * rows == (old depths).size

  claim never panics
  claim terminates
  claim if fits and (old depths).all(depth => depth.is_finite()) { succeeds }
  claim if succeeds { fits }
  claim (fails :wrong_size(_, _, _)) == not fits
  claim if fails :not_finite(column, row) {
    0 <= column < columns
      and (old depths).find_where(depth => not depth.is_finite()) == row * columns + column
  }

  claim if succeeds { (old depths).all(depth => depth.is_finite()) }
  claim if succeeds {
    result.columns == columns and result.rows == rows and identical(result.depths, old depths)
  }

  if Size.of(columns) is none or Size.of(rows) is none or columns.checked_mul(rows) != depths.size {
    fail :wrong_size(columns, rows, depths.size)
  }

  // The tiles only tell that some sounding isn't finite, so a second pass finds the first.
  tiles = Tiles.new(depths, columns, rows)
  if not tiles.are_finite() and depths.find_where(depth => not depth.is_finite()) is some(at) {
    fail :not_finite(at % columns, at / columns)
  }

  prove if tiles.are_finite() { depths.all(depth => depth.is_finite()) } by {
    non_finite_is_noticed(tiles, depths, columns, rows)
  }

  Grid { columns, rows, depths, tiles }
}

// The words in which claims speak of a grid's soundings. None of this is ever run.
import ./square { Corners }

// The sounding in column `x` of row `y`.
pub spec fn sounding(depths: [F32], columns: Int, x: Int, y: Int) -> F32 {
  depths.get(y * columns + x) else 0.0
}

pub spec fn all_finite(depths: [F32]) -> Bool {
  every depth in depths { depth.is_finite() }
}

// A gap in the survey is stored as minus infinity.
pub spec fn all_finite_or_gaps(depths: [F32]) -> Bool {
  every depth in depths { depth < F32.infinity() }
}

// A grid's soundings, as they stand to one level.
pub spec data Bed { depths: List<F32>, columns: Int, rows: Int, level: F32 }

pub spec fn Bed.is_valid(self) -> Bool {
  0 <= @columns
    and 0 <= @rows
    and @depths.size == @columns * @rows
    and @depths.size <= 1 << 48
    and all_finite_or_gaps(@depths)
}

// A sounding that's exactly on the level is shallow.
pub spec fn Bed.is_deep(self, x: Int, y: Int) -> Bool { sounding(@depths, @columns, x, y) > @level }

// A square is named by its top left sounding.
pub spec fn Bed.has_square(self, x: Int, y: Int) -> Bool {
  0 <= x < @columns - 1 and 0 <= y < @rows - 1
}

pub spec fn Bed.is_gap(self, x: Int, y: Int) -> Bool {
  not sounding(@depths, @columns, x, y).is_finite()
}

pub spec fn Bed.is_unsurveyed(self, x: Int, y: Int) -> Bool {
  @has_square(x, y)
    and (@is_gap(x, y) or @is_gap(x + 1, y) or @is_gap(x, y + 1) or @is_gap(x + 1, y + 1))
}

pub spec fn Bed.corners(self, x: Int, y: Int) -> Corners {
  Corners {
    top_left: @is_deep(x, y),
    top_right: @is_deep(x + 1, y),
    bottom_right: @is_deep(x + 1, y + 1),
    bottom_left: @is_deep(x, y + 1),
  }
}

pub proof fn index_is_inside(columns: Int, rows: Int, x: Int, y: Int) {
  require 0 <= x < columns, 0 <= y < rows
  claim 0 <= y * columns and y * columns + x < columns * rows
}

// Code that's given the soundings from one corner on can count from that corner.
pub proof fn counts_from_corner(depths: [F32], columns: Int, x: Int, y: Int) {
  require 0 <= x, 0 <= y, 0 <= columns, y * columns + x <= depths.size

  claim every row in y..y + 9 {
    every column in x..x + 17 {
      identical(
        sounding(depths, columns, column, row),
        sounding(depths[y * columns + x..], columns, column - x, row - y),
      )
    }
  }
}

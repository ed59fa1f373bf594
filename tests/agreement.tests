// The package has to give the plain version's outlines, bit for bit and in the same order.
import contours { Grid }
import ./plain
import ./samples { levels, rough_bed, smooth_bed, speckled_bed, with_dropouts }

type Columns = Int where 0 <= it <= 200
type Rows = Int where 0 <= it <= 12

fn expect_agreement(grid: Grid, depths: [F32]) {
  expect contours.trace_levels(grid, depths) == plain.trace_levels(grid, depths)
}

test "every pattern of deep and shallow on a grid of 4 by 4" {
  set_time_limit(120s)

  for pattern in 0..1 << 16 {
    expect_agreement(Grid.new(4, 4, List.filled_by(16, at => F32((pattern >> at) & 1))), [0.25])
  }
}

test "every grid of 3 by 3 with soundings above, on and below the level" {
  set_time_limit(120s)

  for pattern in 0..3.pow(9) {
    expect_agreement(Grid.new(3, 3, List.filled_by(9, at => F32(pattern / 3.pow(at) % 3))), [1.0])
  }
}

test "every grid of 3 by 3 with gaps, and soundings above and below the level" {
  set_time_limit(120s)

  for pattern in 0..3.pow(9) {
    depths = List.filled_by(9, at => F32(pattern / 3.pow(at) % 3))
    expect_agreement(Grid.with_gaps(3, 3, depths, [0.0]), [1.25])
  }
}

test "the narrowest grids, and those that are about four or eight tiles wide" {
  expect_agreement(rough_bed(each(2, 3, 63, 64, 65, 127, 128, 129), each(2, 3, 9), 1), levels)
}

test "sizes on either side of a whole tile" {
  (columns, rows) = (each(15, 16, 17, 18, 32, 33, 34, 49), each(7, 8, 9, 10, 16, 17, 18, 25))
  expect_agreement(rough_bed(columns, rows, 3), levels)
  expect_agreement(smooth_bed(columns, rows, 4), levels)
}

// Most tiles are uncrossed, so those that are stored side by side are seldom neighbors.
test "scattered rocks and holes" (columns: Columns, rows: Rows, seed: u64) {
  expect_agreement(speckled_bed(columns, 4 * rows, seed), levels)
}

test "tall thin grids" {
  expect_agreement(rough_bed(each(2, 3, 4), each(32, 33, 100), 2), levels)
}

test "rough beds" (columns: Columns, rows: Rows, seed: u64) {
  expect_agreement(rough_bed(columns, rows, seed), levels)
}

test "smooth beds" (columns: Columns, rows: Rows, seed: u64) {
  expect_agreement(smooth_bed(columns, 3 * rows, seed), levels)
}

test "beds with dropouts" (columns: Columns, rows: Rows, seed: u64) {
  expect_agreement(with_dropouts(rough_bed(columns, rows, seed), 4, seed), levels)
  expect_agreement(with_dropouts(smooth_bed(columns, 3 * rows, seed), 100, seed), levels)
}

test "beds whose shallows are left blank" (columns: Columns, rows: Rows, seed: u64) {
  depths = smooth_bed(columns, 3 * rows, seed).depths
  expect_agreement(Grid.with_gaps(columns, 3 * rows, depths, [0.0, 0.5, 1.0, 1.5]), levels)
}

test "soundings and levels at the extremes of an F32" (seed: u64) {
  (tiny, huge) = (F32.from_bits(1), F32.max_value())
  extremes: [F32; 7] = [-huge, -tiny, -0.0, 0.0, tiny, 1.0, huge]
  depths = rough_bed(13, 11, seed).depths
  shift = each(0, 2)
  grid = Grid.new(13, 11, depths.map(depth => extremes[shift + depth.to_int_clamped()]))
  expect_agreement(grid, extremes)
  expect_agreement(with_dropouts(grid, 5, seed), extremes)
}

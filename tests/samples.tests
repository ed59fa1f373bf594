// Grids for the other tests to trace.
import contours { Grid }
import random

// Reads rows such as "4 4 / 4 NaN", from the top. Z is land so high that a point beside it rounds
// to the other sounding.
fn soundings(rows: Str) -> List<List<F32>> {
  rows.split('/').map(row => row.words().map(word => match word {
    "NaN" => F32.nan()
    "Z" => -3.4e38
    "inf" => F32.infinity()
    "-inf" => -F32.infinity()
    else => word.to_f32() else panic("not a number")
  }))
}

// Makes a grid of such rows by `Grid.new`, so they can't have gaps.
pub fn grid_of(rows: Str) -> Grid {
  depths = soundings(rows)
  Grid.new(depths[0].size, depths.size, depths.flatten())
}

pub fn survey(rows: Str, markers: [F32] = []) -> Grid {
  depths = soundings(rows)
  Grid.with_gaps(depths[0].size, depths.size, depths.flatten(), markers)
}

// Noise with so few depths that most squares are saddles or have a sounding exactly on a level.
pub fn rough_bed(columns: Size, rows: Size, seed: u64) -> Grid {
  var rng = random.new(seed)
  Grid.new(columns, rows, List.filled_by(columns * rows, _ => F32(rng.below(5))))
}

// Waves, whose long outlines leave most squares uncrossed. Depths are in steps of a half.
pub fn smooth_bed(columns: Size, rows: Size, seed: u64) -> Grid {
  var rng = random.new(seed)
  (across, down, skew) = (0.2 * rng.float(), 0.5 * rng.float(), 0.05 * rng.float())
  depths = List.filled_by(columns * rows, at => {
    (x, y) = (F64(at % columns), F64(at / columns))
    F32((4.0 + 2.0 * (across * x).sin() + 2.0 * (down * y + skew * x).cos()).round() / 2.0)
  })

  Grid.new(columns, rows, depths)
}

// A rough bed or a smooth one, as the seed decides.
pub fn any_bed(columns: Size, rows: Size, seed: u64) -> Grid {
  if seed % 2 == 0 { rough_bed(columns, rows, seed) } else { smooth_bed(columns, rows, seed) }
}

// A smooth bed with a few soundings that are far from their neighbors.
pub fn speckled_bed(columns: Size, rows: Size, seed: u64) -> Grid {
  var rng = random.new(seed)
  depths = smooth_bed(columns, rows, seed).depths
  Grid.new(columns, rows, depths.map(d => if rng.below(150) == 0 { F32(rng.below(5)) } else { d }))
}

// Bands of deep and shallow water round the middle, so that outlines lie inside one another. Noise
// breaks some of them.
pub fn ringed_bed(columns: Size, rows: Size, seed: u64) -> Grid {
  var rng = random.new(seed)
  width = 1 + rng.below(3)
  depths = List.filled_by(columns * rows, at => {
    (x, y) = (at % columns, at / columns)
    inset = min(min(x, columns - 1 - x), min(y, rows - 1 - y))
    is_deep = (inset + width - 1) / width % 2 == 1
    F32(if rng.below(12) == 0 { rng.below(5) } else if is_deep { 4 } else { rng.below(3) })
  })

  Grid.new(columns, rows, depths)
}

// Replaces the outermost soundings with land, so that every outline closes.
pub fn with_shore(grid: Grid) -> Grid {
  depths = List.filled_by(grid.depths.size, at => {
    (x, y) = (at % grid.columns, at / grid.columns)
    if 0 < x < grid.columns - 1 and 0 < y < grid.rows - 1 { grid.depths[at] } else { F32(-9) }
  })

  Grid.new(grid.columns, grid.rows, depths)
}

// Puts an extreme depth in place of an ordinary one. Points beside it round to the other sounding,
// so a narrow hollow or shoal has no area.
pub fn with_cliffs(grid: Grid, ordinary: F32, extreme: F32) -> Grid {
  depths = grid.depths.map(depth => if depth == ordinary { extreme } else { depth })
  Grid.new(grid.columns, grid.rows, depths)
}

// Drops about one sounding in every `rarity`.
pub fn with_dropouts(grid: Grid, rarity: Int, seed: u64) -> Grid {
  var rng = random.new(~seed)
  depths = grid.depths.map(depth => if rng.below(rarity) == 0 { F32.nan() } else { depth })
  Grid.with_gaps(grid.columns, grid.rows, depths, [])
}

// A test that calls this runs on the grid as it is, with a few gaps, and with one in `rarity`.
pub fn each_dropout_rate(grid: Grid, rarity: Int, seed: u64) -> Grid {
  each(grid, with_dropouts(grid, 20, seed), with_dropouts(grid, rarity, seed))
}

// Puts a guess in each gap.
pub fn filled(grid: Grid, guess: fn() -> F32) -> Grid {
  depths = grid.depths.map(depth => if depth.is_finite() { depth } else { guess() })
  Grid.new(grid.columns, grid.rows, depths)
}

// The levels that suit these beds: on their soundings, between them, and out of their range.
pub const levels: [F32] = [-1.0, 0.0, 0.75, 1.0, 2.0, 2.25, 3.0, 4.0]

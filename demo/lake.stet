// A made-up lake, with bays, an island and a bumpy bed.
import contours { Grid }
import parallel
import random

// Surveys the lake at any resolution. It's about 42 meters deep, and is sounded to the centimeter,
// so some soundings fall exactly on a whole meter. Land has a negative depth, and is left blank
// where it's high. The sonar drops out now and then, and the boat missed most of one pass. A rock
// in the eastern basin just reaches the surface.
pub fn survey(columns: Size, rows: Size) -> Grid {
  var depths = soundings(columns, rows, 0.0)
  add_gaps(edit depths, -4.0, 3000)
  for at, edit depth in depths {
    (x, y) = (F64(at % columns) / F64(columns), F64(at / columns) / F64(rows))
    if 0.2 < x < 0.45 and (y - 0.3 * x - 0.45).abs() < 0.02 { depth = F32.nan() }
    if at == rows * 3 / 4 * columns + columns * 2 / 3 { depth = 0.0 }
  }

  Grid.with_gaps(columns, rows, depths, [blank])
}

// Blanks the shallowest third of the soundings, and drops one in a hundred of the rest.
pub fn make_patchy(edit depths: [F32]) {
  third = depths.sorted_by(depth => depth)[depths.size / 3]
  add_gaps(edit depths, third, 100)
}

// What the survey's file has where nobody took a sounding.
pub const blank: F32 = -9999.0

// Blanks whatever is shallower than `shallowest`, and drops about one in `rarity` of the rest.
fn add_gaps(edit depths: [F32], shallowest: F32, rarity: Int) {
  var rng = random.new(1)
  for edit depth in depths {
    if depth < shallowest { depth = blank } else if rng.below(rarity) == 0 { depth = F32.nan() }
  }
}

// `noise` is the standard deviation of the sonar's error, in meters.
pub fn soundings(columns: Size, rows: Size, noise: F64) -> List<F32> {
  parallel.filled_by(columns * rows, at => {
    x = 2.0 * F64(at % columns) / F64(columns) - 1.0
    y = 2.0 * F64(at / columns) / F64(rows) - 1.0
    F32((100.0 * (depth_at(x, y) + noise * error_at(at))).round() / 100.0)
  })
}

// A roughly normal number with a standard deviation of 1, which is the same on every run.
fn error_at(at: Size) -> F64 {
  var rng = random.new(u64(at))
  2.0 * (rng.float() + rng.float() + rng.float() - 1.5)
}

// x and y run from -1 to 1 across the survey.
fn depth_at(x: F64, y: F64) -> F64 {
  basins = 50.0 * mound(x + 0.35, y + 0.1, 0.5) + 40.0 * mound(x - 0.45, y - 0.2, 0.42)
  island = 42.0 * mound(x - 0.1, y + 0.05, 0.14)
  outlet = 16.0 * mound(x - 0.95, y - 0.5, 0.25)

  // Each ripple is finer than the last, and runs another way.
  var bumps = 0.0, height = 3.0, u = 5.0 * x, v = 4.0 * y
  for _ in 0..6 {
    bumps += height * (u + 1.0).sin() * (v + 2.0).sin()
    (u, v, height) = (1.7 * u + 1.2 * v, 1.7 * v - 1.2 * u, 0.5 * height)
  }

  basins + outlet - island + bumps - 8.0
}

fn mound(dx: F64, dy: F64, radius: F64) -> F64 { (-(dx * dx + dy * dy) / (radius * radius)).exp() }

import random

// The tiles that have a deep sounding and a shallow one among their corners.
fn plainly_crossed(depths: [F32], columns: Size, rows: Size, level: F32) -> List<Size> {
  var found = List<Size>(), tile: Size = 0
  for y in 0..rows by height {
    for x in 0..columns by width {
      var deep = false, shallow = false
      for row in y..min(y + height + 1, rows) {
        for column in x..min(x + width + 1, columns) {
          if depths[row * columns + column] > level { deep = true } else { shallow = true }
        }
      }

      if deep and shallow { found.push(tile) }
      tile += 1
    }
  }

  found
}

test "one odd sounding marks just the tiles that it's a corner in" {
  (columns, rows) = each((33, 17), (35, 19), (32, 16))
  (usual, odd) = each((F32(1), F32(2)), (F32(2), F32(1)))
  for at in 0..columns * rows {
    var depths = List.filled(columns * rows, usual)
    depths[at] = odd
    expect Tiles.new(depths, columns, rows).crossed_by(1.0)
      == plainly_crossed(depths, columns, rows, 1.0)
  }
}

test "minus infinity is shallow, and doesn't make a shallow tile look crossed" {
  (columns, rows) = each((33, 17), (35, 19), (32, 16))
  usual = each(F32(1), F32(2))
  for at in 0..columns * rows {
    var depths = List.filled(columns * rows, usual)
    depths[at] = -F32.infinity()
    expect Tiles.new(depths, columns, rows).crossed_by(1.0)
      == plainly_crossed(depths, columns, rows, 1.0)
  }
}

test "tiles are found across several blocks" {
  (columns, rows) = each((400, 200), (1, 5000), (9000, 2))
  var rng = random.new(1)
  depths = List.filled_by(columns * rows, _ => F32(rng.below(1000)))
  tiles = Tiles.new(depths, columns, rows)
  for level in [F32(-1), 0.0, 20.0, 998.0, 999.0] {
    expect tiles.crossed_by(level) == plainly_crossed(depths, columns, rows, level)
  }
}

test "a sounding that isn't finite is noticed wherever it is" {
  (columns, rows) = each((35, 19), (33, 17), (1, 20), (40, 1))
  bad = each(F32.nan(), F32.infinity(), -F32.infinity())
  for at in 0..columns * rows {
    var depths = List.filled(columns * rows, F32(1))
    depths[at] = bad
    expect not Tiles.new(depths, columns, rows).are_finite
  }
}

test "the largest soundings are finite" {
  depths = List.filled(35 * 19, each(F32.max_value(), -F32.max_value()))
  expect Tiles.new(depths, 35, 19).are_finite
}

import random
import ../tests/samples { grid_of }
import ./grid { Grid, view }
import ./square { Corners }

// Returns the number of each crossed square's top left sounding, with its step.
fn all_crossed(grid: Grid, level: F32) -> List<(Int, u8)> {
  squares = Squares.new(view(grid), level)
  var found = List<(Int, u8)>()
  for at, byte in squares.steps {
    if byte == step.blank { continue }
    slot = squares.slots[at / tile_size]
    (x, y) = (slot.x + at % tile_size / height, slot.y + at % height)
    found.push((y * grid.columns + x, byte % step.far))
  }

  found.sorted()
}

test "a sounding exactly on the level is shallow" {
  grid = grid_of("1 2 3 / 1 2 2")
  expect all_crossed(grid, 2.0) == [(1, step.toward(:top))]
}

test "the end of one row and the start of the next don't make a square" {
  grid = grid_of("0 0 9 / 0 0 9 / 0 0 9")
  expect all_crossed(grid, 5.0) == [(1, step.toward(:top)), (4, step.toward(:top))]
}

test "only crossed tiles get a slot, and each is linked to those above and below" {
  grid = Grid.new(48, 20, List.filled_by(48 * 20, at => F32(at % 48)))
  expect Squares.new(view(grid), 20.5).slots[1..] == [
    Slot { x: 16, y: 0, jumps: [-121, 121] },
    Slot { x: 16, y: 8, jumps: [-121, 121] },
    Slot { x: 16, y: 16, jumps: [-121, 0] },
  ]
}

test "a tile on the left edge comes after one on the right edge" {
  grid = Grid.new(48, 10, List.filled_by(48 * 10, at => F32(at % 48)))
  expect Squares.new(view(grid), 3.5).slots[1..].map(slot => (slot.x, slot.y))
    == [(0, 0), (32, 0), (0, 8)]
}

test "a saddle counts as two pieces" {
  grid = grid_of("9 0 0 / 0 9 0")
  expect Squares.new(view(grid), 5.0).pieces == 3
}

// These sizes give whole tiles, and ones that the edges cut short by every amount.
test "each square is classified as it would be alone, whatever the width" {
  columns = each(2..=130)
  rows = each(2, 5, 9 + columns % 11)
  var rng = random.new(u64(columns))
  depths = List.filled_by(columns * rows, _ => F32(rng.below(8)))

  level = F32(each(0, 3, 6))
  var expected = List<(Int, u8)>()
  for row in 0..rows - 1 {
    for column in 0..columns - 1 {
      at = row * columns + column
      wanted = step.of_corners(Corners {
        top_left: depths[at] > level,
        top_right: depths[at + 1] > level,
        bottom_right: depths[at + columns + 1] > level,
        bottom_left: depths[at + columns] > level,
      })

      if wanted != step.blank { expected.push((at, wanted)) }
    }
  }

  expect all_crossed(Grid.new(columns, rows, depths), level) == expected
}

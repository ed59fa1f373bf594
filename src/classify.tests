import random
import ./grid { Grid, view }

fn all_crossed(squares: Squares) -> List<Int> {
  var found = List<Int>(), from: Size = 0
  while squares.next_crossed(from) is some(square) {
    found.push(square)
    from = square + 1
  }

  found
}

test "a sounding exactly on the level is shallow" {
  grid = Grid.new(3, 2, [1.0, 2.0, 3.0, 1.0, 2.0, 2.0])
  expect all_crossed(Squares.new(view(grid), 2.0)) == [1]
}

test "the end of one row and the start of the next don't make a square" {
  grid = Grid.new(3, 3, [0.0, 0.0, 9.0, 0.0, 0.0, 9.0, 0.0, 0.0, 9.0])
  expect all_crossed(Squares.new(view(grid), 5.0)) == [1, 4]
}

test "a forgotten square isn't found again, and keeps its corners" {
  grid = Grid.new(3, 2, [0.0, 9.0, 0.0, 0.0, 0.0, 0.0])
  var squares = Squares.new(view(grid), 5.0)
  squares.forget(0)
  expect all_crossed(squares) == [1]
  expect squares.corners(0).top_right
}

// These widths put the row below at every offset within a word, twice over.
test "each square is classified as it would be alone, whatever the width" {
  columns = each(2..=130)
  rows = each(2, 5)
  var rng = random.new(u64(columns))
  depths = List.filled_by(columns * rows, _ => F32(rng.below(8)))
  grid = Grid.new(columns, rows, depths)

  level = F32(each(0, 3, 6))
  squares = Squares.new(view(grid), level)
  var expected = List<Int>()
  for row in 0..rows - 1 {
    for column in 0..columns - 1 {
      at = row * columns + column
      deep = [at, at + 1, at + columns + 1, at + columns].map(corner => depths[corner] > level)
      corners = squares.corners(at)
      expect [corners.top_left, corners.top_right, corners.bottom_right, corners.bottom_left]
        == deep
      if deep.has(true) and deep.has(false) { expected.push(at) }
    }
  }

  expect all_crossed(squares) == expected
}

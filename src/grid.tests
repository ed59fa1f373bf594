test "a grid keeps its soundings" {
  grid = Grid.new(3, 2, [0.0, 1.0, 2.0, -3.0, 4.0, 5.0])
  expect grid.columns == 3 and grid.rows == 2 and grid.depths[3] == -3.0
}

test "the soundings have to fill the grid exactly" {
  expect Grid.new(2, 2, [1.0, 2.0, 3.0]) fails :wrong_size(2, 2, 3)
  expect Grid.new(1, 2, [1.0, 2.0, 3.0]) fails :wrong_size(1, 2, 3)
}

test "sizes that only multiply out by their signs or by overflow are refused" {
  expect Grid.new(-1, -1, [1.0]) fails :wrong_size(-1, -1, 1)
  expect Grid.new(0, -1, []) fails :wrong_size(0, -1, 0)
  expect Grid.new(1 << 32, 1 << 32, []) fails :wrong_size(_, _, 0)
}

test "a sounding that isn't finite is refused, with its place" {
  bad = each(F32.nan(), F32.infinity(), -F32.infinity())
  expect Grid.new(3, 2, [0.0, 0.0, 0.0, 0.0, 0.0, bad]) fails :not_finite(2, 1)
}

expect "{GridError.not_finite(2, 1)}" == "the sounding in column 2 of row 1 isn't finite"
expect "{GridError.wrong_size(2, 4, 3)}" == "3 soundings don't make a grid of 2 columns and 4 rows"

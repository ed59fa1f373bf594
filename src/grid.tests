test "a grid keeps its soundings" {
  grid = Grid.new(3, 2, [0.0, 1.0, 2.0, -3.0, 4.0, 5.0])
  expect grid.columns == 3 and grid.rows == 2 and grid.depths[3] == -3.0
}

test "the soundings have to fill the grid exactly" {
  expect Grid.new(2, 2, [1.0, 2.0, 3.0]) fails :wrong_size(2, 2, 3)
  expect Grid.new(1, 2, [1.0, 2.0, 3.0]) fails :wrong_size(1, 2, 3)
}

test "sizes that only multiply out by their signs or by overflow are refused" {
  expect Grid.new(-1, -1, [1.0]) fails :wrong_size(-1, -1, 1)
  expect Grid.new(0, -1, []) fails :wrong_size(0, -1, 0)
  expect Grid.new(1 << 32, 1 << 32, []) fails :wrong_size(_, _, 0)
}

test "a sounding that isn't finite is refused, with its place" {
  bad = each(F32.nan(), F32.infinity(), -F32.infinity())
  expect Grid.new(3, 2, [0.0, 0.0, 0.0, 0.0, 0.0, bad]) fails :not_finite(2, 1)
}

test "a gap reads back as no finite number, and other soundings as they were given" {
  given: List<F32> = [F32.nan(), -9999.0, 1_000_000.0, -0.0, -9998.5, F32.max_value()]
  depths = Grid.with_gaps(3, 2, given, [1_000_000.0, -9999.0]).depths
  expect not depths[..3].any(depth => depth.is_finite())
  expect depths[3..].map(depth => depth.bits()) == given[3..].map(depth => depth.bits())
}

test "no marker is guessed" {
  given: List<F32> = [-9999.0, 1_000_000.0, -F32.max_value(), F32.max_value()]
  expect Grid.new(2, 2, given).depths == given
  expect Grid.with_gaps(2, 2, given, []) == Grid.new(2, 2, given)
  expect Grid.with_gaps(2, 2, given, [F32.nan()]) == Grid.new(2, 2, given)
}

test "a marker of zero matches either zero" {
  grid = Grid.with_gaps(2, 1, [0.0, -0.0], [each(F32(0), -F32(0))])
  expect not grid.depths.any(depth => depth.is_finite())
}

test "grids are equal however their gaps were marked" {
  expect Grid.with_gaps(2, 1, [F32.nan(), 1.0], []) == Grid.with_gaps(2, 1, [7.0, 1.0], [7.0])
}

test "the first infinity that isn't a marker is refused" {
  infinity = F32.infinity()
  given: List<F32> = [F32.nan(), infinity, 4.0, -infinity]
  expect Grid.with_gaps(2, 2, given, []) fails :not_finite(1, 0)
  expect Grid.with_gaps(2, 2, given, [-infinity]) fails :not_finite(1, 0)
  expect Grid.with_gaps(2, 2, given, [infinity]) fails :not_finite(1, 1)
  expect view(Grid.with_gaps(2, 2, given, [infinity, -infinity])).has_gaps
}

test "a grid with gaps has its sizes checked first" {
  expect Grid.with_gaps(2, 2, [F32.infinity(), F32.nan()], []) fails :wrong_size(2, 2, 2)
  expect Grid.with_gaps(-1, -1, [1.0], []) fails :wrong_size(-1, -1, 1)
  expect Grid.with_gaps(1 << 32, 1 << 32, [], []) fails :wrong_size(_, _, 0)
}

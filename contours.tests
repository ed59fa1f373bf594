import ./tests/answers { traced }
import ./tests/samples { grid_of }

test "a slope's contour runs from edge to edge, placed in proportion" {
  expect traced(grid_of("0 4 / 0 2 / 0 8"), 1.0) == ["open 0.125,2 0.5,1 0.25,0"]
}

test "a basin is circled clockwise, and a shoal the other way" {
  basin = traced(grid_of("0 0 0 / 0 4 0 / 0 0 0"), 2.0)
  expect basin == ["closed 0.5,1 1,0.5 1.5,1 1,1.5 0.5,1"]

  shoal = traced(grid_of("4 4 4 / 4 0 4 / 4 4 4"), 2.0)
  expect shoal == ["closed 1,0.5 0.5,1 1,1.5 1.5,1 1,0.5"]
}

test "a rock exactly on the level is kept, as an outline with no area" {
  expect traced(grid_of("4 4 4 / 4 2 4 / 4 4 4"), 2.0) == ["closed 1,1 1,1 1,1 1,1 1,1"]
}

test "level 0 gives the shore when land has depth 0" {
  expect traced(grid_of("0 0 0 / 0 4 0 / 0 0 0"), 0.0) == ["closed 0,1 1,0 2,1 1,2 0,1"]
}

test "a level may be above the water" {
  expect traced(grid_of("-4 0 / -4 0"), -1.0) == ["open 0.75,1 0.75,0"]
}

test "a level of -0 is traced as 0 is, and keeps its sign" {
  (slope, level) = (grid_of("0 4 / 0 4"), -F32(0))
  expect traced(slope, level) == ["open 0,1 0,0"]
  expect trace_levels(slope, [level])[0].level.bits() == 0x8000_0000
}

test "a flat bed has no contour, even at its own depth" {
  expect traced(grid_of("2 2 / 2 2"), each(1.0, 2.0, 3.0)).is_empty()
}

test "no channel is drawn across a saddle, however deep its other corners are" {
  expect traced(grid_of("9 1 / 1 9"), 2.0) == ["open 0.875,0 0,0.875", "open 0.125,1 1,0.125"]
}

test "a closed outline is found when it starts in a saddle that an open one has crossed" {
  expect traced(grid_of("4 0 0 / 0 4 0 / 0 0 0"), 2.0)
    == ["open 0.5,0 0,0.5", "closed 0.5,1 1,0.5 1.5,1 1,1.5 0.5,1"]
}

test "the largest soundings don't overflow" {
  (low, high) = (-F32.max_value(), F32.max_value())
  expect traced(grid_of("{high} {low} / {high} {low}"), 0.0) == ["open 0.5,0 0.5,1"]
}

test "a grid with no squares has no outlines" {
  (columns, rows) = each((0, 0), (0, 1 << 56), (1 << 56, 0), (1, 1), (1, 3), (3, 1))
  empty = Grid.new(columns, rows, List.filled_by(columns * rows, at => F32(at)))
  expect trace_levels(empty, [0.5]) == [Contour { level: 0.5, outlines: [] }]
}

test "levels come back as given, even if they're unsorted or repeated" {
  slope = grid_of("0 4 / 0 4")
  found = trace_levels(slope, [3.0, 1.0, 3.0])
  expect found.map(contour => contour.level) == [3.0, 1.0, 3.0]
  expect found.map(contour => contour.outlines[0].points[0].x) == [0.75, 0.25, 0.75]
  expect trace_levels(slope, []).is_empty()
}

test "a level that isn't finite is refused" {
  bad = each(F32.nan(), F32.infinity(), -F32.infinity())
  expect trace_levels(grid_of("0"), [1.0, bad]) fails LevelNotFinite { index: 1 }
}

expect "{LevelNotFinite { index: 1 }}" == "the level at index 1 isn't finite"

test "grids are equal when their sizes and soundings are" {
  expect grid_of("0 1") == grid_of("-0 1")
  expect grid_of("0 1") != grid_of("0 / 1")
  expect grid_of("0 1") != grid_of("1 0")
}

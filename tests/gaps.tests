// Small surveys with gaps, whose charts were worked out by hand.
import contours { Grid }
import ./answers { outlines_at, traced, written }
import ./samples { grid_of, survey }

// Writes a - for each of an outline's lines that's sure, and a ? for each that isn't.
fn sureness(grid: Grid, level: F32) -> List<Text> {
  outlines_at(grid, level).map(outline => {
    var marks = ""
    for line in 0..outline.points.size - 1 {
      marks.push(if outline.is_unsure(line) { '?' } else { '-' })
    }

    marks
  })
}

// Writes each patch as its rings, with the outer one first.
fn patches(grid: Grid) -> List<Text> {
  contours.unsurveyed_patches(grid).map(patch => {
    ([patch.outer_ring] + patch.inner_rings).map(ring => written(ring)).join(" less ")
  })
}

test "a marker in deep water is circled through the soundings beside it" {
  grid = survey("4 4 4 / 4 1000000 4 / 4 4 4", [1_000_000.0])
  expect traced(grid, 2.0) == ["closed 1,0 0,1 1,2 2,1 1,0"]
  expect sureness(grid, 2.0) == ["????"]
  expect traced(grid, 5.0) == []
  expect patches(grid) == ["0,0 0,2 2,2 2,0 0,0"]
}

test "a number that isn't given as a marker is a depth" {
  grid = survey("4 4 4 / 4 1000000 4 / 4 4 4")
  expect traced(grid, 2.0) == []
  expect sureness(grid, 5.0) == ["----"]
  [hole] = outlines_at(grid, 5.0) else panic("there's one outline")
  expect hole.is_closed
  expect patches(grid) == []
}

test "an outline goes round a gap that's in its way" {
  rows = "0 0 0 0 0 / 4 4 NaN 4 4 / 4 4 4 4 4"
  grid = survey(rows)
  expect traced(grid, 1.0) == ["open 0,0.25 1,0.25 1,1 2,2 3,1 3,0.25 4,0.25"]
  expect traced(grid, 3.0) == ["open 0,0.75 1,0.75 1,1 2,2 3,1 3,0.75 4,0.75"]
  expect sureness(grid, 1.0) == ["-????-"] and sureness(grid, 3.0) == ["-????-"]
  expect outlines_at(grid, 1.0)[0].unsure_lines == [1, 2, 3, 4]
  expect patches(grid) == ["1,0 1,2 3,2 3,0 1,0"]
  expect grid_of(rows) fails :not_finite(2, 1)
}

test "a line through a square with a gap is unsure, though neither end is beside the gap" {
  grid = survey("4 0 / 0 NaN")
  expect traced(grid, 2.0) == ["open 0.5,0 0,0.5"]
  expect sureness(grid, 2.0) == ["?"]
}

test "a gap and a shoal on a diagonal stay joined" {
  grid = survey("4 NaN / 0 4")
  expect traced(grid, 2.0) == ["open 0,0 0,0.5", "open 0.5,1 1,1"]
  expect sureness(grid, 2.0) == ["?", "?"]
}

test "a line along the side of an unsurveyed square is sure if it was traced through another" {
  grid = survey("4 2 NaN / 4 2 0")
  expect traced(grid, 2.0) == ["open 1,0 1,1"]
  expect sureness(grid, 2.0) == ["-"]
}

test "gaps in opposite corners" {
  grid = survey("NaN 4 4 / 4 4 4 / 4 4 NaN")
  expect traced(grid, 2.0) == ["open 0,1 1,0", "open 2,1 1,2"]
  expect sureness(grid, 2.0) == ["?", "?"]
  expect patches(grid) == ["0,0 0,1 1,1 1,2 2,2 2,1 1,1 1,0 0,0"]
}

test "two markers at the edge make two outlines and two patches" {
  grid = survey("4 9 4 4 4 4 / 4 4 4 4 4 -9999", [9.0, -9999.0])
  expect traced(grid, 2.0) == ["open 0,0 1,1 2,0", "open 5,0 4,1"]
  expect sureness(grid, 2.0) == ["??", "?"]
  expect patches(grid) == ["0,0 0,1 2,1 2,0 0,0", "4,0 4,1 5,1 5,0 4,0"]
}

test "a line that an outline doesn't have isn't unsure" {
  outline = outlines_at(survey("4 9 4 4 4 4 / 4 4 4 4 4 -9999", [9.0, -9999.0]), 2.0)[0]
  expect outline.points.size == 3
  expect not outline.is_unsure(each(-1, 2))
}

test "a gap inside a blank shore, which are shallow even at a level above their marker" {
  depths = List.filled_by(81, at => {
    if at % 9 is 0 | 8 or at / 9 is 0 | 8 { F32(-9999) } else if at == 40 { F32.nan() } else { 3.0 }
  })

  grid = Grid.with_gaps(9, 9, depths, [-9999.0])
  expect traced(grid, 3.0) == []
  expect traced(grid, each(2.0, -20_000.0)) == [
    "closed 1,1 1,1 2,1 3,1 4,1 5,1 6,1 7,1 7,1 7,2 7,3 7,4 7,5 7,6 7,7 "
      + "7,7 6,7 5,7 4,7 3,7 2,7 1,7 1,7 1,6 1,5 1,4 1,3 1,2 1,1",
    "closed 4,3 3,4 4,5 5,4 4,3",
  ]

  expect sureness(grid, each(2.0, -20_000.0)) == ["?".repeat(28), "????"]
  expect patches(grid) == ["0,0 0,8 8,8 8,0 0,0 less 1,1 7,1 7,7 1,7 1,1", "3,3 3,5 5,5 5,3 3,3"]
}

test "a lone sounding among infinite markers has a line of no length" {
  rows = "NaN inf / 4 -inf"
  expect survey(rows, [F32.infinity()]) fails :not_finite(1, 1)

  grid = survey(rows, [F32.infinity(), -F32.infinity()])
  expect traced(grid, 2.0) == ["open 0,1 0,1"]
  expect sureness(grid, 2.0) == ["?"]
  expect patches(grid) == ["0,0 0,1 1,1 1,0 0,0"]
}

test "a survey of nothing but gaps has no outlines" {
  grid = survey("NaN NaN / NaN NaN")
  expect traced(grid, each(-F32.max_value(), 0.0, 2.0, F32.max_value())) == []
  expect patches(grid) == ["0,0 0,1 1,1 1,0 0,0"]
}

test "a single row or column may have gaps" {
  grid = survey(each("NaN 4 4", "NaN / 4 / 4"))
  expect traced(grid, 2.0) == []
  expect patches(grid) == []
}

test "a grid with no soundings has no patches, however long it is" {
  (columns, rows) = each((0, 0), (0, 1 << 56), (1 << 56, 0))
  expect patches(Grid.with_gaps(columns, rows, [], [0.0])) == []
}

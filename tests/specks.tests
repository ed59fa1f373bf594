// Small charts with their specks left out, which were worked out by hand.
import contours { Contour, InvalidLeastArea, Outline, Point, without_specks }
import ../src/area { enclosed_area }
import ./answers { moved, outlines_at, outlines_left, written }
import ./samples { survey }

fn drawn(outlines: [Outline]) -> List<Text> { outlines.map(outline => written(outline.points)) }

test "an outline of exactly the least area stays, and so does a contour that's left empty" {
  both = contours.trace_levels(survey("0 0 0 / 0 4 0 / 0 0 0"), [3.0, 2.0])
  expect both.map(contour => contour.outlines.size) == [1, 1]
  expect without_specks(both, 0.125) == both
  expect without_specks(both, 0.5) == [Contour { level: 3.0, outlines: [] }, both[1]]
  expect without_specks(both, each(0.51, F64(0.5).nextafter(1.0), F64.max_value()))
    == [Contour { level: 3.0, outlines: [] }, Contour { level: 2.0, outlines: [] }]
}

test "the outlines that are left keep their order" {
  grid = survey("0 0 0 0 0 0 0 0 / 0 4 4 0 4 0 8 0 / 0 0 0 0 0 0 0 0")
  all = outlines_at(grid, 2.0)
  expect all.map(outline => outline.points[0]) == [0.5, 3.5, 5.25].map(x => Point { x, y: 1.0 })
  expect outlines_left(grid, 2.0, 1.0) == [all[0], all[2]]
  expect outlines_left(grid, 2.0, 1.25) == [all[0]]
}

test "an open outline stays, however short it is" {
  expect drawn(outlines_left(survey("4 0 / 0 0"), 2.0, 100.0)) == ["0.5,0 0,0.5"]

  dot = outlines_left(survey("NaN NaN / 4 NaN"), 2.0, 100.0)
  expect drawn(dot) == ["0,1 0,1"]
  expect dot[0].unsure_lines == [0]
}

test "a shoal's outline stays, whether or not it's a speck" {
  expect drawn(outlines_left(survey("4 4 4 / 4 0 4 / 4 4 4"), 3.0, each(1.0, 1.125, 2.0, 100.0)))
    == ["1,0.25 0.25,1 1,1.75 1.75,1 1,0.25"]
}

test "a hollow beside a gap is measured as it's drawn" {
  grid = survey("0 0 0 0 0 / 0 4 0 4 NaN / 0 0 0 0 0")
  all = outlines_at(grid, 2.0)
  expect drawn(all[1..]) == ["2.5,1 3,0.5 3,1 3,1.5 2.5,1"] and all[1].unsure_lines == [1, 2]
  expect outlines_left(grid, 2.0, 0.25) == all
  expect outlines_left(grid, 2.0, 0.3) == [all[0]]
}

test "a lone sounding among gaps is left out by any least area but 0" {
  grid = survey("NaN NaN NaN / NaN 4 NaN / NaN NaN NaN")
  expect drawn(outlines_left(grid, 2.0, each(0.0, -0.0))) == ["1,1 1,1 1,1 1,1 1,1"]
  expect outlines_left(grid, 2.0, each(0.001, F64(0).nextafter(1.0))) == []
}

test "a rock that's exactly on the level stays, though it has the same points" {
  expect drawn(outlines_left(survey("4 4 4 / 4 2 4 / 4 4 4"), 2.0, 0.001))
    == ["1,1 1,1 1,1 1,1 1,1"]
}

test "the outline round a gap stays" {
  ring = outlines_left(survey("4 4 4 / 4 NaN 4 / 4 4 4"), 2.0, 100.0)
  expect drawn(ring) == ["1,0 0,1 1,2 2,1 1,0"]
  expect ring[0].unsure_lines == [0, 1, 2, 3]
}

test "a shoal goes with the hollow that it's in, and not before" {
  middle = each("0", "2", "NaN")
  grid = survey("0 0 0 0 0 / 0 4 4 4 0 / 0 4 {middle} 4 0 / 0 4 4 4 0 / 0 0 0 0 0")
  expect outlines_at(grid, 2.0).size == 2
  expect outlines_left(grid, 2.0, 8.5) == outlines_at(grid, 2.0)
  expect outlines_left(grid, 2.0, 8.6) == []
}

test "so does a gap whose points are all on the hollow's outline" {
  gaps = "NaN NaN NaN NaN NaN"
  grid = survey("{gaps} / NaN 4 4 4 NaN / NaN 4 NaN 4 NaN / NaN 4 4 4 NaN / {gaps}")
  expect drawn(outlines_left(grid, 2.0, 4.0))[1] == "2,1 1,2 2,3 3,2 2,1"
  expect outlines_left(grid, 2.0, 4.1) == []
}

test "a shoal stays when a hollow inside it goes, though they have the same points" {
  grid = survey("4 4 4 4 4 / 4 2 2 2 4 / 4 2 4 2 4 / 4 2 2 2 4 / 4 4 4 4 4")
  [shoal, hollow] = outlines_at(grid, 2.0) else panic("there are two outlines")
  expect hollow.points.all(point => shoal.points.has(point))
  expect outlines_left(grid, 2.0, 100.0) == [shoal]
}

test "a shoal in a hollow in a shoal goes with the hollow, and the outer one stays" {
  rows = [
    "4 4 4 4 4 4 4",
    "4 0 0 0 0 0 4",
    "4 0 4 4 4 0 4",
    "4 0 4 0 4 0 4",
    "4 0 4 4 4 0 4",
    "4 0 0 0 0 0 4",
    "4 4 4 4 4 4 4",
  ].join("/")

  grid = survey(rows)
  all = outlines_at(grid, 2.0)
  expect all.filter_map(outline => outline.interior) == [:shoal, :hollow, :shoal]
  expect all.map(outline => enclosed_area(outline.points)) == [24.5, 8.5, 0.5]
  expect all.all(outline => outline.is_closed)
  expect outlines_left(grid, 2.0, 8.5) == all
  expect outlines_left(grid, 2.0, each(9.0, 100.0)) == [all[0]]
}

test "each level loses its own specks, even if the levels are unsorted or repeated" {
  grid = survey("0 0 0 0 0 / 0 4 4 4 0 / 0 4 3 4 0 / 0 4 4 4 0 / 0 0 0 0 0")
  all = contours.trace_levels(grid, [3.5, 2.0, 3.5])
  expect all.map(contour => contour.outlines.size) == [2, 1, 2]

  left = without_specks(all, 6.0)
  expect left.map(contour => contour.level) == [3.5, 2.0, 3.5]
  expect left.map(contour => contour.outlines.size) == [0, 1, 0]
}

test "a hollow that rounding has flattened goes, as does one that it touches" {
  grid = survey("0 0 0 -1e38 0 / 0 4 2 4 0 / 0 0 0 -1e38 0")
  expect outlines_at(grid, 2.0).size == 2
  expect outlines_left(grid, 2.0, 100.0) == []
}

test "a hollow that's barely under the level goes, though it's only a dot" {
  land = "-1 -1 -1 -1 -1"
  grid = survey("{land} / {land} / -1 -1 5e-17 -1 -1 / {land} / {land}")
  expect drawn(outlines_left(grid, 0.0, 0.0)) == ["2,2 2,2 2,2 2,2 2,2"]
  expect outlines_left(grid, 0.0, 4.0) == []
}

test "a hollow's dot goes, and a rock's stays" {
  (hollow, dot) = (survey("Z Z Z / Z 4 Z / Z Z Z"), "1,1 1,1 1,1 1,1 1,1")
  expect drawn(outlines_at(hollow, 2.0)) == [dot]
  expect outlines_left(hollow, 2.0, 4.0) == []

  rock = survey(each("4 4 4 / 4 2 4 / 4 4 4", "3e38 3e38 3e38 / 3e38 1 3e38 / 3e38 3e38 3e38"))
  expect drawn(outlines_left(rock, 2.0, 4.0)) == [dot]
}

test "a hollow's dot goes whatever the gaps round it held" {
  rows = [
    "0   0   0   0   0   0   0",
    "0   NaN NaN NaN NaN NaN 0",
    "0   NaN Z   Z   Z   NaN 0",
    "0   NaN Z   4   Z   NaN 0",
    "0   NaN Z   Z   Z   NaN 0",
    "0   NaN NaN NaN NaN NaN 0",
    "0   0   0   0   0   0   0",
  ].join("/")

  expect outlines_left(survey(rows.replace("NaN", each("NaN", "4"))), 2.0, 100.0) == []
}

test "with north at the top, a rock still stays and a hollow still goes" {
  rock = contours.trace_levels(survey("4 4 4 / 4 0 4 / 4 4 4"), [3.0])
  hollow = contours.trace_levels(survey("0 0 0 / 0 4 0 / 0 0 0"), [3.0])
  found = without_specks(moved(rock + hollow, point => Point { ..point, y: 2.0 - point.y }), 2.0)
  expect drawn(found[0].outlines) == ["1,1.75 0.25,1 1,0.25 1.75,1 1,1.75"]
  expect found[1].outlines == []
}

test "a hollow that's put on a map is measured in the map's units" {
  hollow = contours.trace_levels(survey("0 0 0 / 0 4 0 / 0 0 0"), [2.0])
  mapped = moved(hollow, point => Point { x: 10.0 * point.x + 500_000.0, y: 100.0 - 2.0 * point.y })
  expect drawn(without_specks(mapped, 10.0)[0].outlines)
    == ["500005,98 500010,99 500015,98 500010,97 500005,98"]
  expect without_specks(mapped, 10.5)[0].outlines == []
}

test "a mirrored shoal goes if it's in a hollow that does, and one beside that stays" {
  rows = "0 0 0 0 0 4 4 4 / 0 4 4 4 0 4 0 4 / 0 4 0 4 0 4 4 4 / 0 4 4 4 0 4 4 4 / 0 0 0 0 0 4 4 4"
  all = contours.trace_levels(survey(rows), [2.0])
  two = without_specks(all, 9.0)
  expect all[0].outlines.size == 4
  expect drawn(two[0].outlines)
    == ["4.5,4 4.5,3 4.5,2 4.5,1 4.5,0", "6,0.5 5.5,1 6,1.5 6.5,1 6,0.5"]

  expect without_specks(moved(all, point => Point { ..point, y: 4.0 - point.y }), 9.0)
    == moved(two, point => Point { ..point, y: 4.0 - point.y })
  expect without_specks(moved(all, point => Point { ..point, x: 7.0 - point.x }), 9.0)
    == moved(two, point => Point { ..point, x: 7.0 - point.x })
}

test "a shoal that was turned and reversed isn't lost with a hollow inside it" {
  grid = survey("4 4 4 4 4 4 4 / 4 2 1 1 0 1 4 / 4 1 4 4 1 0 4 / 4 0 NaN 1 1 4 4 / 4 4 4 4 4 4 4")
  turned = outlines_at(grid, 1.0).map(outline => Outline {
    ..outline,
    points: outline.points.reversed().map(at => Point { x: at.x - at.y, y: at.x + at.y }),
  })

  [shoal, _] = turned else panic("there are two outlines")
  expect without_specks([Contour { level: 1.0, outlines: turned }], 1000.0)[0].outlines == [shoal]
}

test "a speck that an app has rebuilt without its interior stays, even in a hollow that goes" {
  all = outlines_at(survey("0 0 0 0 0 / 0 4 4 4 0 / 0 4 0 4 0 / 0 4 4 4 0 / 0 0 0 0 0"), 2.0)
  rebuilt = Outline { points: all[each(0, 1)].points, is_closed: true }
  expect without_specks([Contour { level: 2.0, outlines: [all[0], rebuilt] }], 100.0)[0].outlines
    == [rebuilt]
}

test "a least area that makes no sense is refused, even with no contours" {
  given = each([], contours.trace_levels(survey("4 0 / 0 0"), [2.0]))
  bad = each(-1.0, F64(0).nextafter(-1.0), F64.nan(), F64.infinity(), -F64.infinity())
  expect without_specks(given, bad) fails InvalidLeastArea { .. }
}

expect without_specks([], 4.0) == []

expect "{InvalidLeastArea { least_area: -1.0 }}"
  == "the least area has to be finite and 0 or more, but it's -1"

// Helpers for getting and reading the package's answers. This isn't a .tests file, so that the
// scripts in test/ can import it too.
import contours { Contour, Grid, Outline, Point }

pub fn outlines_at(grid: Grid, level: F32) -> List<Outline> {
  contours.trace_levels(grid, [level])[0].outlines
}

// Returns what's left at one level once its specks are left out.
pub fn outlines_left(grid: Grid, level: F32, least_area: F64) -> List<Outline> {
  contours.without_specks(contours.trace_levels(grid, [level]), least_area)[0].outlines
}

pub fn written(points: [Point]) -> Text { points.map(point => "{point.x},{point.y}").join(" ") }

// Writes each outline at one level as text, such as "open 0.5,0 0.5,1".
pub fn traced(grid: Grid, level: F32) -> List<Text> {
  outlines_at(grid, level).map(line => {
    "{if line.is_closed { "closed" } else { "open" }} {written(line.points)}"
  })
}

// Changes each point, and nothing else.
pub fn moved(given: [Contour], move: fn(Point) -> Point) -> List<Contour> {
  given.map(contour => Contour {
    level: contour.level,
    outlines: contour.outlines.map(line => Outline { ..line, points: line.points.map(move) }),
  })
}

// The line from one of an outline's points to the next.
pub data Segment { from: Point, to: Point }

pub fn segments_of(outlines: [Outline]) -> List<Segment> {
  outlines.flat_map(line => {
    List.filled_by(line.points.size - 1, i => Segment {
      from: line.points[i],
      to: line.points[i + 1],
    })
  })
}

pub fn sure_segments_of(outline: Outline) -> List<Segment> {
  var sure = List<Segment>()
  for line, segment in segments_of([outline]) {
    if not outline.is_unsure(line) { sure.push(segment) }
  }

  sure
}

// Positive if the point is on the segment's right, with row 0 at the top.
pub fn Segment.side_of(self, point: Point) -> F64 {
  (@to.x - @from.x) * (point.y - @from.y) - (@to.y - @from.y) * (point.x - @from.x)
}

// Counts how many times closed outlines go clockwise around a point.
pub fn winding(segments: [Segment], point: Point) -> Int {
  segments.count(s => s.from.y <= point.y < s.to.y and s.side_of(point) > 0.0)
    - segments.count(s => s.to.y <= point.y < s.from.y and s.side_of(point) < 0.0)
}

// Prints a chart of a made-up lake as an SVG picture.
import contours { Contour, Grid, Outline, Patch, Point }
import markup
import ./lake

const levels: [F32] = [0.0, 2.0, 5.0, 10.0, 15.0, 20.0, 25.0, 30.0, 35.0, 40.0]
const paper = "#f6efd9"

fn main() {
  grid = lake.survey(480, 320)
  Console.print(chart(grid, contours.trace_levels(grid, levels)).text())
}

// The shallowest lines are drawn last, so that those round a steep rock don't cover its dot. A
// margin of one square leaves room for a dot at the edge.
fn chart(grid: Grid, traced: [Contour]) -> Html {
  solids = traced.sorted_by(contour => -contour.level).map(solid)
  """
    <svg xmlns="http://www.w3.org/2000/svg" viewBox="-1 -1 {grid.columns + 1} {grid.rows + 1}">
    <pattern id="hatch" width="3" height="3" patternUnits="userSpaceOnUse">
    <path stroke="#999" stroke-width="0.4" d="M-1,1 L1,-1 M0,3 L3,0 M2,4 L4,2"/>
    </pattern>
    <rect x="-1" y="-1" width="100%" height="100%" fill="{paper}"/>
    {contours.unsurveyed_patches(grid).map(hatched)}{traced.map(dashed)}{solids}</svg>
    """
}

// Inner rings run the other way from the outer one, so SVG leaves the holes unfilled.
fn hatched(patch: Patch) -> Html {
  rings = [patch.outer_ring] + patch.inner_rings
  path = rings.map(ring => "{path_through(ring)} Z").join(" ")
  "<path fill='url(#hatch)' d='{path}'/>\n"
}

// Several levels run together beside a gap, where each one's dashes would fill in the others'. So
// each is drawn on a line of bare paper.
fn dashed(contour: Contour) -> Html {
  path = contour.outlines.flat_map(outline => paths_of(outline, true)).join(" ")
  color = color_of(contour.level)
  """
    <path fill='none' stroke='{paper}' stroke-width='1' d='{path}'/>
    <path fill='none' stroke='{color}' stroke-width='0.8' stroke-dasharray='1.5' d='{path}'/>

    """
}

// An outline may have all its points in one place, as a rock's does if it's exactly on the level.
// Round ends and corners make that a dot. Without them, SVG draws nothing.
fn solid(contour: Contour) -> Html {
  path = contour.outlines.flat_map(outline => paths_of(outline, false)).join(" ")
  width = if contour.level == 0.0 { 1.6 } else { 0.8 }
  color = color_of(contour.level)
  """
    <path fill='none' stroke='{color}' stroke-width='{width}' stroke-linecap='round' stroke-linejoin='round' d='{path}'/>

    """
}

// The shore is brown, and the other lines are a darker blue the deeper they are.
fn color_of(level: F32) -> Text {
  if level == 0.0 { return "rgb(110,80,40)" }
  shade = (200.0 - 4.5 * level).to_int_clamped(0, 200)
  "rgb({shade / 3},{shade},{shade / 2 + 130})"
}

// Returns a path for each run of an outline's unsure lines, or for each run of its sure ones.
fn paths_of(outline: Outline, is_unsure: Bool) -> List<Text> {
  lines = outline.points.size - 1
  var paths = List<Text>(), start = 0
  for end in 0..=lines {
    if end < lines and outline.is_unsure(end) == is_unsure { continue }
    if start < end {
      is_loop = outline.is_closed and end - start == lines
      paths.push("{path_through(outline.points[start..=end])}{if is_loop { " Z" } else { "" }}")
    }

    start = end + 1
  }

  paths
}

fn path_through(points: [Point]) -> Text {
  "M{points.map(point => "{point.x.to_fixed(2)},{point.y.to_fixed(2)}").join(" L")}"
}

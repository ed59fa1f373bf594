// Prints a chart of a made-up lake as an SVG picture.
import contours { Contour, Grid, Outline }
import markup
import ./lake

const levels: [F32] = [0.0, 2.0, 5.0, 10.0, 15.0, 20.0, 25.0, 30.0, 35.0, 40.0]

fn main() {
  grid = lake.survey(480, 320)
  Console.print(chart(grid, contours.trace_levels(grid, levels)).text())
}

fn chart(grid: Grid, traced: [Contour]) -> Html {
  """
    <svg xmlns="http://www.w3.org/2000/svg" viewBox="0 0 {grid.columns - 1} {grid.rows - 1}">
    <rect width="100%" height="100%" fill="#f6efd9"/>
    {traced.map(drawn)}</svg>
    """
}

// The shore is a heavy brown line, and the others are a darker blue the deeper they are.
fn drawn(contour: Contour) -> Html {
  shade = (200.0 - 4.5 * contour.level).to_int_clamped(0, 200)
  (color, width) = if contour.level == 0.0 {
    ("rgb(110,80,40)", 1.6)
  } else {
    ("rgb({shade / 3},{shade},{shade / 2 + 130})", 0.8)
  }

  path = contour.outlines.map(path_of).join(" ")
  "<path fill='none' stroke='{color}' stroke-width='{width}' d='{path}'/>\n"
}

fn path_of(outline: Outline) -> Text {
  points = outline.points.map(point => "{point.x.to_fixed(2)},{point.y.to_fixed(2)}")
  "M{points.join(" L")}{if outline.is_closed { " Z" } else { "" }}"
}

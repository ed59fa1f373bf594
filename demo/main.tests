import system { FakeLog, FakeStdout }
import ../tests/answers { outlines_at, sure_segments_of }
import ../tests/samples { grid_of, rough_bed, survey, with_cliffs, with_dropouts }

test "the chart has a solid path for each level, dashed ones beside gaps, and hatched patches" {
  var stdout = FakeStdout.new()
  code = with Console = edit stdout, Log = FakeLog.new() { main() }
  expect code == 0

  svg = stdout.out.utf8_lossy()
  expect svg.starts_with("<svg ") and svg.ends_with("</svg>\n")
  lines = svg.lines().filter(line => line.contains("stroke='rgb(") and line.contains(" d='M"))
  expect lines.count(line => not line.contains("dasharray")) == levels.size

  // No gap touches the deepest contour.
  expect lines.count(line => line.contains("dasharray")) == levels.size - 1
  expect svg.count("<path fill='url(#hatch)' d='M")
    == contours.unsurveyed_patches(lake.survey(480, 320)).size
}

test "only a closed outline's path is closed" {
  peak = grid_of("4 0 0 / 0 4 0 / 0 0 0")
  expect outlines_at(peak, 2.0).flat_map(line => paths_of(line, false))
    == ["M0.50,0.00 L0.00,0.50", "M0.50,1.00 L1.00,0.50 L1.50,1.00 L1.00,1.50 L0.50,1.00 Z"]
}

test "an outline is split into its sure and unsure runs" {
  slope = survey("0 0 9 0 0 / 4 4 4 4 4", [9.0])
  outline = outlines_at(slope, 2.0)[0]
  expect paths_of(outline, false) == ["M0.00,0.50 L1.00,0.50", "M3.00,0.50 L4.00,0.50"]
  expect paths_of(outline, true) == ["M1.00,0.50 L2.00,1.00 L3.00,0.50"]
}

test "a patch's holes are in the same path as its outer ring" {
  grid = survey("NaN NaN NaN NaN / NaN 1 1 NaN / NaN 1 1 NaN / NaN NaN NaN NaN")
  path = hatched(contours.unsurveyed_patches(grid)[0])
  expect path.text()
    == "<path fill='url(#hatch)' d='M0.00,0.00 L0.00,3.00 L3.00,3.00 L3.00,0.00 L0.00,0.00 Z "
      + "M1.00,1.00 L2.00,1.00 L2.00,2.00 L1.00,2.00 L1.00,1.00 Z'/>\n"
}

fn attribute(element: Str, name: Str) -> Str? {
  rest = try element.cut_text(" {name}='").1
  rest.cut('\'').0
}

fn number(text: Str) -> F64 { text.to_float() else panic("not a number") }

// A disc of ink that a chart is sure to have.
data Dot { color: Text, width: F64, center: Point }

// Returns them in the order that they're painted. By SVG's rules, a solid path has one at each of
// its points if its ends and its corners are round. Any other may draw nothing, or just a sliver.
fn dots_in(svg: Str) -> List<Dot> {
  var dots = List<Dot>()
  for path in svg.lines() {
    is_round = ["stroke-linecap", "stroke-linejoin"].all(name => attribute(path, name) == "round")
    if not is_round or attribute(path, "stroke-dasharray") is not none { continue }
    [color, width, steps] = ["stroke", "stroke-width", "d"].filter_map(
      name => attribute(path, name)
    ) else panic("a path has all three")

    for step in steps.words() {
      (x, some(y)) = step.trim_chars(ascii_set("ML")).cut(',') else continue
      dots.push(Dot { color, width: number(width), center: Point { x: number(x), y: number(y) } })
    }
  }

  dots
}

fn shore_dot(center: Point) -> Dot { Dot { color: "rgb(110,80,40)", width: 1.6, center } }

fn charted(grid: Grid, chosen: [F32]) -> Text {
  chart(grid, contours.trace_levels(grid, chosen)).text()
}

test "a rock at the surface, or just above it, is a dot in the shore's color" {
  rock = grid_of("1.5 1.5 1.5 / 1.5 {each("0", "-0.004")} 1.5 / 1.5 1.5 1.5")
  expect dots_in(charted(rock, [0.0, 2.0])).has(shore_dot(Point { x: 1.0, y: 1.0 }))
}

test "so is one at the edge, whose outline is open" {
  rock = grid_of("1.5 0 1.5 / 1.5 1.5 1.5")
  expect dots_in(charted(rock, [0.0, 2.0])).has(shore_dot(Point { x: 1.0, y: 0.0 }))
}

test "the demo's lake has such a rock" {
  (grid, rock) = (lake.survey(480, 320), Point { x: 320.0, y: 240.0 })
  shore = outlines_at(grid, 0.0)
  expect shore.any(outline => outline.points.all(point => point == rock))
  expect dots_in(charted(grid, levels)).last_where(dot => dot.center == rock) == shore_dot(rock)
}

type Span = Int where 2 <= it <= 6

test "every sure line leaves a whole mark, which no deeper line covers" (
  columns: Span,
  rows: Span,
  seed: u64,
) {
  bed = rough_bed(columns, rows, seed)
  steep = each(bed, with_cliffs(bed, 4.0, 500.0), with_cliffs(bed, 1.0, -F32.max_value()))
  grid = each(steep, with_dropouts(steep, 6, seed))
  chosen: [F32] = [2.0, 0.0, 3.0, 1.0]
  svg = charted(grid, chosen)
  dots = dots_in(svg)

  for contour in contours.trace_levels(grid, chosen) {
    (color, width) = (color_of(contour.level), if contour.level == 0.0 { 1.6 } else { 0.8 })
    own = dots.filter(dot => dot.color == color and dot.width >= width)
    for line in contour.outlines.flat_map(sure_segments_of) {
      for at in [line.from, line.to] {
        expect own.any(dot => (dot.center.x - at.x).hypot(dot.center.y - at.y) < 0.01)
      }
    }

    deeper = chosen.filter(level => level > contour.level).map(color_of)
    first = dots.find_where(dot => dot.color == color) else continue
    expect not dots[first..].any(dot => deeper.has(dot.color))
  }

  // None is cut off by the picture's edge.
  [left, top, across, down] = view_box(svg) else panic("it has four numbers")
  for dot in dots {
    radius = dot.width / 2.0 - 1e-9
    expect left <= dot.center.x - radius and dot.center.x + radius <= left + across
    expect top <= dot.center.y - radius and dot.center.y + radius <= top + down
  }
}

fn view_box(svg: Str) -> List<F64> {
  rest = svg.cut_text(" viewBox=\"").1 else panic("a chart has one")
  rest.cut('"').0.words().map(number)
}

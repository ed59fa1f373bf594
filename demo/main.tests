import system { FakeLog, FakeStdout }

test "the chart has a path for each level" {
  var stdout = FakeStdout.new()
  code = with Console = edit stdout, Log = FakeLog.new() { main() }
  expect code == 0

  svg = stdout.out.utf8_lossy()
  expect svg.starts_with("<svg ") and svg.ends_with("</svg>\n")
  expect svg.count(" d='M") == levels.size
}

test "only a closed outline's path is closed" {
  peak = Grid.new(3, 3, [4.0, 0.0, 0.0, 0.0, 4.0, 0.0, 0.0, 0.0, 0.0])
  expect contours.trace_levels(peak, [2.0])[0].outlines.map(path_of)
    == ["M0.50,0.00 L0.00,0.50", "M0.50,1.00 L1.00,0.50 L1.50,1.00 L1.00,1.50 L0.50,1.00 Z"]
}

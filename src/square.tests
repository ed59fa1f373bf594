// Reads a picture of a square, in which # is a deep corner.
fn drawn(top: Str, bottom: Str) -> Corners {
  Corners {
    top_left: top[0] == '#',
    top_right: top[1] == '#',
    bottom_right: bottom[1] == '#',
    bottom_left: bottom[0] == '#',
  }
}

fn pieces(corners: Corners) -> List<(Side, Side)> {
  Side.all.filter(side => corners.is_entry(side)).map(entry => (entry, corners.exit(entry)))
}

test "a square that's all deep or all shallow has no outline" {
  expect pieces(drawn("##", "##")).is_empty()
  expect pieces(drawn("..", "..")).is_empty()
}

test "an outline keeps deep water on its right" {
  expect pieces(drawn("#.", "#.")) == [(:top, :bottom)]
  expect pieces(drawn("##", "..")) == [(:right, :left)]
  expect pieces(drawn("..", ".#")) == [(:bottom, :right)]
  expect pieces(drawn("##", "#.")) == [(:right, :bottom)]
}

test "a saddle's deep corners are cut off" {
  expect pieces(drawn("#.", ".#")) == [(:top, :left), (:bottom, :right)]
  expect pieces(drawn(".#", "#.")) == [(:right, :top), (:left, :bottom)]
}

test "only a saddle has two pieces" (corners: Corners) {
  expect corners.is_saddle() == (pieces(corners).size == 2)
}

// What the model means for someone who reads the chart. None of this is ever run.
part proofs/chart, proofs/gaps, proofs/nesting

import ./bed { Bed, index_is_inside, sounding }
import ./model {
  Drawing, Piece, are_traced, beyond, coordinate, entry_point, is_all_drawn, is_at, is_contour,
  is_inside, is_piece, next, share, starts_at_edge,
}
import ./outline { Outline, Point }
import ./pen
import ./square { Side }

// Whether an outline closes on itself, or has both ends at the edge of the grid.
pub spec fn is_whole(line: Outline, columns: Int, rows: Int) -> Bool {
  [first, .., last] = line.points else return false
  if line.is_closed {
    first == last
  } else {
    is_on_edge(first, columns, rows) and is_on_edge(last, columns, rows)
  }
}

spec fn is_on_edge(point: Point, columns: Int, rows: Int) -> Bool {
  point.x == 0.0
    or point.y == 0.0
    or point.x == coordinate(columns - 1)
    or point.y == coordinate(rows - 1)
}

// The line from one sounding to its neighbor on the right, or to the one below.
pub spec data Interval { x: Int, y: Int, is_down: Bool }

// The column and row of that neighbor.
spec fn Interval.end_x(self) -> Int { @x + Int(not @is_down) }

spec fn Interval.end_y(self) -> Int { @y + Int(@is_down) }

// The side by which a piece comes in.
spec fn interval_of(piece: Piece) -> Interval {
  Interval {
    x: piece.x + Int(piece.entry is :right),
    y: piece.y + Int(piece.entry is :bottom),
    is_down: piece.entry is :left | :right,
  }
}

// Whether both its ends are in the grid, and on opposite sides of the level.
spec fn Interval.is_crossed(self, bed: Bed) -> Bool {
  0 <= @x
    and @end_x() < bed.columns
    and 0 <= @y
    and @end_y() < bed.rows
    and bed.is_deep(@x, @y) != bed.is_deep(@end_x(), @end_y())
}

spec fn Interval.has(self, point: Point) -> Bool {
  coordinate(@x) <= point.x <= coordinate(@end_x())
    and coordinate(@y) <= point.y <= coordinate(@end_y())
}

// Both ends of a piece are on its square, between the right soundings, however the sums round.
pub proof fn pieces_stay_in_their_squares(bed: Bed, piece: Piece) {
  require bed.is_valid(), is_piece(bed, piece)
  claim interval_of(piece).has(entry_point(bed, piece))
  claim interval_of(next(bed, piece)).has(entry_point(bed, next(bed, piece)))

  crossing_is_on_its_side(bed, piece)
}

// Every outline closes on itself or ends at the edge, even if a sounding is exactly on the level.
pub proof fn outlines_are_whole(bed: Bed, outlines: [Outline]) {
  require bed.is_valid(), is_contour(bed, outlines)
  claim every line in outlines { is_whole(line, bed.columns, bed.rows) }

  prove every drawing: Drawing {
    if are_traced(bed, drawing.pieces, outlines) {
      every line in outlines { is_whole(line, bed.columns, bed.rows) }
    }
  } by {
    traced_outlines_are_whole(bed, drawing.pieces, outlines)
  }
}

pub spec data Intervals { intervals: List<Interval> }

// A closed outline's last point only repeats its first, so it's left out.
spec fn points_of(outlines: [Outline]) -> [Point] {
  last = outlines.last() else return []
  points_of(outlines[..outlines.size - 1])
    + last.points[..max(0, last.points.size - Int(last.is_closed))]
}

// Whether each point is in its interval, and those are the intervals that the level crosses, once
// each.
spec fn fill_the_intervals(bed: Bed, points: [Point], intervals: [Interval]) -> Bool {
  opaque

  intervals.size == points.size
    and (every i, interval in intervals { interval.has(points[i]) })
    and (every interval: Interval { intervals.has(interval) == interval.is_crossed(bed) })
    and every j in 0..intervals.size {
      every i in 0..j { intervals[i] != intervals[j] }
    }
}

// Wherever two neighbors lie on opposite sides of the level, one outline passes between them, once.
// None passes anywhere else.
pub proof fn each_interval_is_crossed_once(bed: Bed, outlines: [Outline]) {
  require bed.is_valid(), bed.has_square(0, 0), is_contour(bed, outlines)
  claim any found: Intervals {
    fill_the_intervals(bed, points_of(outlines), found.intervals)
  }

  prove every drawing: Drawing {
    if are_traced(bed, drawing.pieces, outlines) and is_all_drawn(bed, drawing.pieces) {
      any found: Intervals {
        fill_the_intervals(bed, points_of(outlines), found.intervals)
      }
    }
  } by {
    gates_fill_the_intervals(bed, drawing.pieces, outlines)
  }
}

// Whether the straight line from one point to the next is a piece, from its way in to its way out.
spec fn is_stroke(bed: Bed, from: Point, to: Point) -> Bool {
  opaque

  any piece: Piece {
    is_piece(bed, piece)
      and identical(from, entry_point(bed, piece))
      and identical(to, entry_point(bed, next(bed, piece)))
  }
}

// Nothing is drawn but pieces, so the rules about pieces hold for every line on the chart.
pub proof fn only_pieces_are_drawn(bed: Bed, outlines: [Outline]) {
  require is_contour(bed, outlines)
  claim are_strokes(bed, outlines)

  prove every drawing: Drawing {
    if are_traced(bed, drawing.pieces, outlines) { are_strokes(bed, outlines) }
  } by {
    traced_lines_are_pieces(bed, drawing.pieces, outlines)
  }
}

spec fn are_strokes(bed: Bed, outlines: [Outline]) -> Bool {
  every line in outlines {
    every i in 1..line.points.size { is_stroke(bed, line.points[i - 1], line.points[i]) }
  }
}

// The soundings to the right and to the left of a boat as it comes into a square, with row 0 on
// top.
spec fn has_deep_on_its_right(bed: Bed, boat: Piece) -> Bool {
  (x, y) = (boat.x, boat.y)
  (right, left) = match boat.entry {
    :top => (bed.is_deep(x, y), bed.is_deep(x + 1, y))
    :right => (bed.is_deep(x + 1, y), bed.is_deep(x + 1, y + 1))
    :bottom => (bed.is_deep(x + 1, y + 1), bed.is_deep(x, y + 1))
    :left => (bed.is_deep(x, y + 1), bed.is_deep(x, y))
  }

  right and not left
}

// At both ends of a piece, the sounding on its right is deeper than the level, and the other isn't.
pub proof fn deep_water_is_on_the_right(bed: Bed, piece: Piece) {
  require is_piece(bed, piece)
  claim has_deep_on_its_right(bed, piece)
  claim has_deep_on_its_right(bed, next(bed, piece))
}

// A place on a square's border.
spec data Mark { side: Side, point: Point }

// Going clockwise from the top left corner.
spec fn Mark.is_before(self, other: Mark) -> Bool {
  if @side != other.side { return Int(@side) < Int(other.side) }
  match @side {
    :top => @point.x < other.point.x
    :right => @point.y < other.point.y
    :bottom => @point.x > other.point.x
    :left => @point.y > other.point.y
  }
}

spec fn ends_of(bed: Bed, piece: Piece) -> [Mark] {
  [
    Mark { side: piece.entry, point: entry_point(bed, piece) },
    Mark { side: model.exit(bed, piece), point: entry_point(bed, next(bed, piece)) },
  ]
}

// Two straight lines in a square can only cross if their ends take turns around its border.
spec fn take_turns(a: [Mark], b: [Mark]) -> Bool {
  require a.size == 2, b.size == 2

  any i in 0..2 {
    any j in 0..2 {
      a[i].is_before(b[j]) and b[j].is_before(a[1 - i]) and a[1 - i].is_before(b[1 - j])
    }
  }
}

// No two pieces in a square cross, at one level or at two, however the sums round.
pub proof fn pieces_never_cross(bed: Bed, piece: Piece, level: F32, entry: Side) {
  spec other_bed = Bed { ..bed, level }
  spec other = Piece { ..piece, entry }

  require bed.is_valid(), is_piece(bed, piece), is_piece(other_bed, other)

  claim not take_turns(ends_of(bed, piece), ends_of(other_bed, other))

  if bed.level <= level {
    // Whichever level is deeper keeps to the deep side of the other.
    pieces_nest(bed, piece, level, entry)
  } else {
    pieces_nest(other_bed, other, bed.level, piece.entry)
  }
}

// A gap is shallow at every level, so the rules above keep it on each line's left.
pub proof fn gaps_are_never_deep(bed: Bed, x: Int, y: Int) {
  require bed.is_valid(), bed.is_gap(x, y)
  claim not bed.is_deep(x, y)
}

// If a piece comes in by a side that has a gap at one end, whether it does so at the other end.
spec fn keeps_off_gaps(bed: Bed, piece: Piece) -> Bool {
  (side, point) = (interval_of(piece), entry_point(bed, piece))
  (if bed.is_gap(side.x, side.y) { is_at(point, side.end_x(), side.end_y()) })
    and (if bed.is_gap(side.end_x(), side.end_y()) { is_at(point, side.x, side.y) })
}

// Between a deep sounding and a gap, the point is exactly at the sounding.
pub proof fn points_keep_off_gaps(bed: Bed, piece: Piece) {
  require bed.is_valid(), is_piece(bed, piece)
  claim keeps_off_gaps(bed, piece) and keeps_off_gaps(bed, next(bed, piece))

  // Both ends of a piece are on sides that the level crosses.
  crossing_keeps_off_gaps(bed, piece)
  crossing_keeps_off_gaps(bed, next(bed, piece))
}

// Whether two beds differ only in what's at the first one's gaps.
spec fn agree_where_sounded(bed: Bed, truth: Bed) -> Bool {
  identical(truth, Bed { ..bed, depths: truth.depths })
    and truth.depths.size == bed.depths.size
    and every at, depth in bed.depths {
      if depth.is_finite() { identical(truth.depths[at], depth) }
    }
}

spec fn have_line(outlines: [Outline], from: Point, to: Point) -> Bool {
  opaque

  any outline in outlines {
    any i in 1..outline.points.size {
      identical(outline.points[i - 1], from) and identical(outline.points[i], to)
    }
  }
}

// Whether each line that's not marked as unsure is in the other outlines too.
spec fn are_sure_lines_in(outlines: [Outline], others: [Outline]) -> Bool {
  every outline in outlines {
    every line in 0..outline.points.size - 1 {
      (any unsure in outline.unsure_lines { unsure == line })
        or have_line(others, outline.points[line], outline.points[line + 1])
    }
  }
}

// A line that isn't unsure would be drawn just the same, whatever depths the gaps really held.
pub proof fn sure_lines_stand(bed: Bed, outlines: [Outline], truth: Bed, true_outlines: [Outline]) {
  require agree_where_sounded(bed, truth)
  require is_contour(bed, outlines), is_contour(truth, true_outlines)
  claim are_sure_lines_in(outlines, true_outlines)

  prove every drawing: Drawing {
    if are_traced(bed, drawing.pieces, outlines) { are_sure_lines_in(outlines, true_outlines) }
  } by {
    traced_sure_lines_stand(bed, drawing.pieces, outlines, truth, true_outlines)
  }
}

// Each outline's unsure lines are in order, as `Outline.is_unsure` needs.
pub proof fn unsure_lines_are_sorted(bed: Bed, outlines: [Outline]) {
  require is_contour(bed, outlines)
  claim every outline in outlines { outline.unsure_lines.is_sorted() }

  prove every drawing: Drawing {
    if are_traced(bed, drawing.pieces, outlines) {
      every outline in outlines { outline.unsure_lines.is_sorted() }
    }
  } by {
    traced_unsure_lines_are_sorted(bed, drawing.pieces, outlines)
  }
}

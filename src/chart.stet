// What the model means for someone who reads the chart. None of this is ever run.
import ./bed { Bed, index_is_inside, sounding }
import ./model {
  Drawing, Piece, are_traced, beyond, coordinate, entry_point, is_all_drawn, is_contour, is_inside,
  is_piece, next, share, starts_at_edge,
}
import ./outline { Outline, Point }

// Whether an outline closes on itself, or has both ends at the edge of the grid.
pub spec fn is_whole(line: Outline, columns: Int, rows: Int) -> Bool {
  [first, .., last] = line.points else return false
  if line.is_closed {
    first == last
  } else {
    is_on_edge(first, columns, rows) and is_on_edge(last, columns, rows)
  }
}

spec fn is_on_edge(point: Point, columns: Int, rows: Int) -> Bool {
  point.x == 0.0
    or point.y == 0.0
    or point.x == coordinate(columns - 1)
    or point.y == coordinate(rows - 1)
}

proof fn quotient_is_a_fraction(part: F64, whole: F64) {
  require whole.is_finite(), whole != 0.0, 0.0 <= part <= whole or whole <= part <= 0.0
  claim 0.0 <= part / whole <= 1.0 by { cases whole > 0.0 }
}

proof fn gap_is_not_zero(from: F64, to: F64) {
  require from.is_finite(), to.is_finite(), from != to
  claim to - from != 0.0
}

proof fn share_is_a_fraction(level: F32, from: F32, to: F32) {
  require from.is_finite(), to.is_finite(), (from > level) != (to > level)
  claim 0.0 <= share(level, from, to) <= 1.0

  (part, whole) = (F64(level) - F64(from), F64(to) - F64(from))
  gap_is_not_zero(F64(from), F64(to))
  prove whole.is_finite() and whole != 0.0
  prove 0.0 <= part <= whole or whole <= part <= 0.0
  quotient_is_a_fraction(part, whole)
}

proof fn fraction_stays_between(n: Int, part: F64) {
  require 0 <= n <= 1 << 48, 0.0 <= part <= 1.0
  claim coordinate(n) + part * coordinate(0) == coordinate(n)
  claim coordinate(n) <= coordinate(n) + part * coordinate(1) <= coordinate(n + 1)

  prove coordinate(n) + part * coordinate(0) == F64(n) + part * 0.0
  prove F64(n) + 1.0 == F64(n + 1)
  prove part * 1.0 == part
  prove F64(n) + part <= F64(n) + 1.0
  prove F64(n) <= F64(n) + part
}

// Whether a piece comes in between two of the grid's soundings that are on opposite sides of the
// level.
spec fn is_crossing(bed: Bed, piece: Piece) -> Bool {
  (x, y) = (piece.x + Int(piece.entry is :right), piece.y + Int(piece.entry is :bottom))
  (end_x, end_y) = (piece.x + Int(piece.entry is not :left), piece.y + Int(piece.entry is not :top))
  0 <= x
    and end_x < bed.columns
    and 0 <= y
    and end_y < bed.rows
    and bed.is_deep(x, y) != bed.is_deep(end_x, end_y)
}

// Whether a point is on the side by which a piece comes in.
pub spec fn is_on_side(point: Point, piece: Piece) -> Bool {
  (x, y) = (piece.x + Int(piece.entry is :right), piece.y + Int(piece.entry is :bottom))
  (end_x, end_y) = (piece.x + Int(piece.entry is not :left), piece.y + Int(piece.entry is not :top))
  coordinate(x) <= point.x <= coordinate(end_x) and coordinate(y) <= point.y <= coordinate(end_y)
}

proof fn crossing_is_on_its_side(bed: Bed, piece: Piece) {
  require bed.is_valid(), is_crossing(bed, piece)
  claim is_on_side(entry_point(bed, piece), piece) by { cases piece.entry }

  (x, y) = (piece.x + Int(piece.entry is :right), piece.y + Int(piece.entry is :bottom))
  (end_x, end_y) = (piece.x + Int(piece.entry is not :left), piece.y + Int(piece.entry is not :top))
  index_is_inside(bed.columns, bed.rows, end_x, end_y)
  prove x <= 1 << 48 and y <= 1 << 48
  (from, to) =
    (sounding(bed.depths, bed.columns, x, y), sounding(bed.depths, bed.columns, end_x, end_y))
  share_is_a_fraction(bed.level, from, to)
  fraction_stays_between(x, share(bed.level, from, to))
  fraction_stays_between(y, share(bed.level, from, to))
}

// Both ends of a piece are on its square, between the right soundings, however the sums round.
pub proof fn pieces_stay_in_their_squares(bed: Bed, piece: Piece) {
  require bed.is_valid(), is_piece(bed, piece)
  claim is_on_side(entry_point(bed, piece), piece)
  claim is_on_side(entry_point(bed, next(bed, piece)), next(bed, piece))

  crossing_is_on_its_side(bed, piece)
  prove next(bed, piece) == beyond(piece.x, piece.y, model.exit(bed, piece))
  prove is_crossing(bed, next(bed, piece)) by { cases model.exit(bed, piece) }
  crossing_is_on_its_side(bed, next(bed, piece))
}

proof fn traced_outlines_are_whole(bed: Bed, drawn: [Piece], outlines: [Outline]) {
  require bed.is_valid(), are_traced(bed, drawn, outlines)
  claim every line in outlines { is_whole(line, bed.columns, bed.rows) }
  decreases outlines.size

  if outlines.last() is some(line) {
    start = drawn.size - (line.points.size - 1)
    traced_outlines_are_whole(bed, drawn[..start], outlines[..outlines.size - 1])

    route = drawn[start..]
    (first, last) = (route[0], route[route.size - 1])
    prove model.is_chain(bed, drawn[..start], route)
    pieces_stay_in_their_squares(bed, first)
    pieces_stay_in_their_squares(bed, last)
    prove identical(line.points[0], entry_point(bed, first))
    prove identical(line.points[line.points.size - 1], entry_point(bed, next(bed, last)))
    if starts_at_edge(bed, first) {
      prove next(bed, last) == beyond(last.x, last.y, model.exit(bed, last))
        and not is_inside(bed, next(bed, last))
      prove is_on_edge(entry_point(bed, first), bed.columns, bed.rows) by { cases first.entry }
      prove is_on_edge(entry_point(bed, next(bed, last)), bed.columns, bed.rows) by {
        cases model.exit(bed, last)
      }
    } else {
      prove next(bed, last) == first
    }

    prove is_whole(line, bed.columns, bed.rows)
  }
}

pub proof fn outlines_are_whole(bed: Bed, outlines: [Outline]) {
  require bed.is_valid(), is_contour(bed, outlines)
  claim every line in outlines { is_whole(line, bed.columns, bed.rows) }

  prove every drawing: Drawing {
    if are_traced(bed, drawing.pieces, outlines) {
      every line in outlines { is_whole(line, bed.columns, bed.rows) }
    }
  } by {
    traced_outlines_are_whole(bed, drawing.pieces, outlines)
  }
}

// What a level's outlines have to be, said one square at a time. None of this is ever run.
//
// `is_contour` is the whole rule. It knows nothing of tiles, slots or steps.
part proofs/model

import ./bed { Bed, index_is_inside, sounding }
import ./outline { Interior, Outline, Point }
import ./square { Side }

// A piece of outline, by its square and the side where it comes in.
pub spec data Piece { x: Int, y: Int, entry: Side }

// What comes into the neighboring square, on leaving a square by one side.
pub spec fn beyond(x: Int, y: Int, side: Side) -> Piece {
  match side {
    :top => Piece { x, y: y - 1, entry: :bottom }
    :right => Piece { x: x + 1, y, entry: :left }
    :bottom => Piece { x, y: y + 1, entry: :top }
    :left => Piece { x: x - 1, y, entry: :right }
  }
}

pub spec fn is_inside(bed: Bed, piece: Piece) -> Bool { bed.has_square(piece.x, piece.y) }

// Whether the level's outlines really have this piece.
pub spec fn is_piece(bed: Bed, piece: Piece) -> Bool {
  is_inside(bed, piece) and bed.corners(piece.x, piece.y).is_entry(piece.entry)
}

pub spec fn exit(bed: Bed, piece: Piece) -> Side { bed.corners(piece.x, piece.y).exit(piece.entry) }

// The piece that comes next, which may be outside the grid.
pub spec fn next(bed: Bed, piece: Piece) -> Piece {
  opaque

  beyond(piece.x, piece.y, exit(bed, piece))
}

pub spec fn starts_at_edge(bed: Bed, piece: Piece) -> Bool {
  not is_inside(bed, beyond(piece.x, piece.y, piece.entry))
}

// Row by row, and clockwise within a square.
pub spec fn is_earlier(a: Piece, b: Piece) -> Bool {
  a.y < b.y or (a.y == b.y and (a.x < b.x or (a.x == b.x and Int(a.entry) < Int(b.entry))))
}

// Whether a piece is still to be drawn.
pub spec fn is_left(bed: Bed, drawn: [Piece], piece: Piece) -> Bool {
  is_piece(bed, piece) and not drawn.has(piece)
}

// The next outline starts with the earliest piece that's left, taking those at the edge first.
pub spec fn is_next_start(bed: Bed, drawn: [Piece], start: Piece) -> Bool {
  opaque

  is_left(bed, drawn, start) and every other: Piece {
    if is_left(bed, drawn, other) {
      if starts_at_edge(bed, other) == starts_at_edge(bed, start) {
        not is_earlier(other, start)
      } else {
        starts_at_edge(bed, start)
      }
    }
  }
}

// Whether each of these pieces is left, comes just once, and leads to the one after it.
pub spec fn is_chain(bed: Bed, drawn: [Piece], route: [Piece]) -> Bool {
  (every piece in route { is_left(bed, drawn, piece) })
    and (every j in 0..route.size {
      every i in 0..j { route[i] != route[j] }
    })
    and every i in 1..route.size { route[i] == next(bed, route[i - 1]) }
}

// A route runs from one edge of the grid to another, or else back to where it started.
pub spec fn is_next_route(bed: Bed, drawn: [Piece], route: [Piece]) -> Bool {
  opaque

  if route.size == 0 { return false }
  end = next(bed, route[route.size - 1])
  is_next_start(bed, drawn, route[0])
    and is_chain(bed, drawn, route)
    and if starts_at_edge(bed, route[0]) { not is_inside(bed, end) } else { end == route[0] }
}

// How far the level lies from one depth to another. Beside a gap, it's right at the sounding.
pub spec fn share(level: F32, from: F32, to: F32) -> F64 {
  if not from.is_finite() { return 1.0 }
  if not to.is_finite() { return 0.0 }
  (F64(level) - F64(from)) / (F64(to) - F64(from))
}

// No grid is too large for this to be exact.
pub spec fn coordinate(n: Int) -> F64 {
  if -(1 << 53) <= n <= 1 << 53 { F64(n) } else { 0.0 }
}

pub spec fn is_at(point: Point, x: Int, y: Int) -> Bool {
  point.x == coordinate(x) and point.y == coordinate(y)
}

// Where a piece comes in. The side is measured from its top or left end.
pub spec fn entry_point(bed: Bed, piece: Piece) -> Point {
  opaque

  (x, y) = (piece.x + Int(piece.entry is :right), piece.y + Int(piece.entry is :bottom))
  (along_x, along_y) = if piece.entry is :top | :bottom { (1, 0) } else { (0, 1) }
  from = sounding(bed.depths, bed.columns, x, y)
  part = share(bed.level, from, sounding(bed.depths, bed.columns, x + along_x, y + along_y))
  Point {
    x: coordinate(x) + part * coordinate(along_x),
    y: coordinate(y) + part * coordinate(along_y),
  }
}

// An outline has a point where its route comes in, and one where each piece goes out.
pub spec fn are_points(bed: Bed, start: Piece, route: [Piece], points: [Point]) -> Bool {
  points.size == route.size + 1
    and identical(points[0], entry_point(bed, start))
    and every i in 1..points.size {
      identical(points[i], entry_point(bed, next(bed, route[i - 1])))
    }
}

// The numbers of the lines that a route draws through unsurveyed squares, in order.
pub spec fn unsure_lines(bed: Bed, route: [Piece]) -> [Int] {
  last = route.last() else return []
  unsure_lines(bed, route[..route.size - 1])
    + if bed.is_unsurveyed(last.x, last.y) { [route.size - 1] } else { [] }
}

// What the outline that starts with this piece goes round. A closed one starts in the first square
// that it crosses, so that square's bottom right sounding is the first that's inside it.
pub spec fn interior(bed: Bed, start: Piece) -> Interior? {
  if starts_at_edge(bed, start) { return none }
  if bed.is_deep(start.x + 1, start.y + 1) { :hollow } else { :shoal }
}

// Whether these are the first outlines, and `drawn` has their routes, end to end.
pub spec fn are_traced(bed: Bed, drawn: [Piece], outlines: [Outline]) -> Bool {
  last = outlines.last() else return drawn.size == 0
  start = drawn.size - (last.points.size - 1)
  0 <= start < drawn.size
    and are_traced(bed, drawn[..start], outlines[..outlines.size - 1])
    and is_next_route(bed, drawn[..start], drawn[start..])
    and are_points(bed, drawn[start], drawn[start..], last.points)
    and last.unsure_lines == unsure_lines(bed, drawn[start..])
    and last.is_closed == not starts_at_edge(bed, drawn[start])
    and last.interior == interior(bed, drawn[start])
}

pub spec fn is_all_drawn(bed: Bed, drawn: [Piece]) -> Bool {
  every piece: Piece { not is_left(bed, drawn, piece) }
}

pub spec data Drawing { pieces: List<Piece> }

// Whether these are all of the level's outlines, in order.
pub spec fn is_contour(bed: Bed, outlines: [Outline]) -> Bool {
  opaque

  any drawing: Drawing {
    are_traced(bed, drawing.pieces, outlines) and is_all_drawn(bed, drawing.pieces)
  }
}

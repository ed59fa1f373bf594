// Why following the pieces that are left always makes a whole route.
part of model

// The piece that leads to this one, which may be outside the grid.
pub spec fn previous(bed: Bed, piece: Piece) -> Piece {
  opaque

  from = beyond(piece.x, piece.y, piece.entry)
  corners = bed.corners(from.x, from.y)
  entry: Side = if corners.is_entry(:top) and corners.exit(:top) == from.entry {
    :top
  } else if corners.is_entry(:right) and corners.exit(:right) == from.entry {
    :right
  } else if corners.is_entry(:bottom) and corners.exit(:bottom) == from.entry {
    :bottom
  } else {
    :left
  }

  Piece { x: from.x, y: from.y, entry }
}

// Neighboring squares agree, so a piece leads to another unless it leaves the grid.
pub proof fn leads_on(bed: Bed, piece: Piece) {
  require is_piece(bed, piece)

  spec after = next(bed, piece)
  claim is_piece(bed, after) == is_inside(bed, after)
  claim previous(bed, after) == piece and not starts_at_edge(bed, after)
}

pub proof fn is_led_to(bed: Bed, piece: Piece) {
  require is_piece(bed, piece), not starts_at_edge(bed, piece)

  spec before = previous(bed, piece)
  spec from = beyond(piece.x, piece.y, piece.entry)
  claim before.x == from.x and before.y == from.y
  claim is_piece(bed, before) and next(bed, before) == piece
}

// Whether the drawn pieces make whole outlines, with no loose end inside the grid.
pub spec fn has_no_loose_end(bed: Bed, drawn: [Piece]) -> Bool {
  opaque

  every piece: Piece {
    if is_piece(bed, piece) and is_inside(bed, next(bed, piece)) {
      drawn.has(piece) == drawn.has(next(bed, piece))
    }
  }
}

pub proof fn route_leaves_no_loose_end(bed: Bed, drawn: [Piece], route: [Piece]) {
  require has_no_loose_end(bed, drawn), is_next_route(bed, drawn, route)
  claim has_no_loose_end(bed, drawn + route)

  prove every piece: Piece {
    if is_piece(bed, piece) and is_inside(bed, next(bed, piece)) {
      route.has(piece) == route.has(next(bed, piece))
    }
  } by {
    if route.find(next(bed, piece)) is some(i) {
      before = route[if i > 0 { i - 1 } else { route.size - 1 }]
      leads_on(bed, before)
    }
  }
}

// A number for each piece, in their order.
pub spec fn rank(bed: Bed, piece: Piece) -> Int {
  4 * (piece.y * bed.columns + piece.x) + Int(piece.entry)
}

pub proof fn chains_are_finite(bed: Bed, drawn: [Piece], route: [Piece]) {
  require is_chain(bed, drawn, route), route.size > 0
  claim route.size <= 4 * (bed.columns * bed.rows)

  prove every piece in route { 0 <= rank(bed, piece) < 4 * (bed.columns * bed.rows) }

  prove every j in 0..route.size {
    every i in 0..j { rank(bed, route[i]) != rank(bed, route[j]) }
  }

  prove is_inside(bed, route[0])

  pigeonhole_in_range(route, piece => rank(bed, piece), 0, 4 * (bed.columns * bed.rows))
}

pub spec fn is_edge_done(bed: Bed, drawn: [Piece]) -> Bool {
  opaque

  every piece: Piece {
    not (is_left(bed, drawn, piece) and starts_at_edge(bed, piece))
  }
}

// Once the outlines that come in at the edge are drawn, no other can leave the grid. If one did, it
// could be followed backward for ever, and there are only so many pieces.
pub proof fn stays_inside(bed: Bed, drawn: [Piece], route: [Piece]) {
  require has_no_loose_end(bed, drawn), is_edge_done(bed, drawn)
  require is_chain(bed, drawn, route), route.size > 0
  claim is_inside(bed, next(bed, route[route.size - 1]))
  decreases max(0, 4 * (bed.columns * bed.rows) + 1 - route.size)

  if not is_inside(bed, next(bed, route[route.size - 1])) {
    chains_are_finite(bed, drawn, route)
    is_led_to(bed, route[0])
    before = previous(bed, route[0])

    // The piece before the first is left too, and is new, so the chain can always be made longer.
    prove is_left(bed, drawn, before) and not route.has(before)
    stays_inside(bed, drawn, [before] + route)
  }
}

// Whether `route` is the first part of the next route, and leads to `reached`.
pub spec fn is_under_way(
  bed: Bed,
  drawn: [Piece],
  start: Piece,
  route: [Piece],
  reached: Piece,
) -> Bool {
  opaque

  has_no_loose_end(bed, drawn)
    and is_next_start(bed, drawn, start)
    and is_chain(bed, drawn, route)
    and if route.size == 0 {
      reached == start
    } else {
      route[0] == start and reached == next(bed, route[route.size - 1])
    }
}

pub proof fn goes_on(bed: Bed, drawn: [Piece], start: Piece, route: [Piece], reached: Piece) {
  require is_under_way(bed, drawn, start, route, reached), is_left(bed, drawn + route, reached)
  claim is_under_way(bed, drawn, start, route + [reached], next(bed, reached))
}

// A route can only run out of pieces by leaving the grid, or by coming back to its start.
pub proof fn ends_well(bed: Bed, drawn: [Piece], start: Piece, route: [Piece], reached: Piece) {
  require is_under_way(bed, drawn, start, route, reached), not is_left(bed, drawn + route, reached)
  claim route.size > 0 and route[0] == start and is_next_route(bed, drawn, route)
  claim if starts_at_edge(bed, start) { not is_inside(bed, reached) } else { reached == start }

  last = route[route.size - 1]
  leads_on(bed, last)
  if is_inside(bed, reached) {
    prove not drawn.has(reached)
    prove every i in 1..route.size { route[i] != reached } by { leads_on(bed, route[i - 1]) }
  } else if not starts_at_edge(bed, start) {
    stays_inside(bed, drawn, route)
  }
}

// Whether no piece is left in an earlier square than this one.
pub spec fn is_first_square(bed: Bed, drawn: [Piece], x: Int, y: Int) -> Bool {
  every other: Piece {
    if is_left(bed, drawn, other) { y < other.y or (y == other.y and x <= other.x) }
  }
}

// In the first square of a closed outline, what's left can only join the bottom and right sides.
pub proof fn first_square_is_a_corner(bed: Bed, drawn: [Piece], piece: Piece) {
  require has_no_loose_end(bed, drawn), is_edge_done(bed, drawn)
  require is_left(bed, drawn, piece), is_first_square(bed, drawn, piece.x, piece.y)
  claim (piece.entry, exit(bed, piece)) is (:bottom, :right) | (:right, :bottom)

  stays_inside(bed, drawn, [piece])
  is_led_to(bed, piece)
}

pub proof fn first_square_has_one_piece(bed: Bed, drawn: [Piece], piece: Piece) {
  require has_no_loose_end(bed, drawn), is_edge_done(bed, drawn)
  require is_left(bed, drawn, piece), is_first_square(bed, drawn, piece.x, piece.y)
  claim every entry: Side {
    if is_left(bed, drawn, Piece { ..piece, entry }) { entry == piece.entry }
  } by {
    first_square_is_a_corner(bed, drawn, piece)
  }
}

// Whether `after` is `before` and the next route, which has this start, these points and these
// unsure lines.
pub spec fn adds_route(
  bed: Bed,
  before: [Piece],
  after: [Piece],
  start: Piece,
  points: [Point],
  unsure: [Size],
) -> Bool {
  before.size < after.size
    and after[..before.size] == before
    and after[before.size] == start
    and is_next_route(bed, before, after[before.size..])
    and are_points(bed, start, after[before.size..], points)
    and unsure == unsure_lines(bed, after[before.size..])
}

pub proof fn one_more_outline(
  bed: Bed,
  before: [Piece],
  after: [Piece],
  start: Piece,
  outlines: [Outline],
) {
  require outlines.size > 0, are_traced(bed, before, outlines[..outlines.size - 1])

  spec last = outlines[outlines.size - 1]

  require adds_route(bed, before, after, start, last.points, last.unsure_lines)
  require last.is_closed == not starts_at_edge(bed, start), last.interior == interior(bed, start)

  claim are_traced(bed, after, outlines)
}

pub proof fn contour_is_done(bed: Bed, drawing: Drawing, outlines: [Outline]) {
  require are_traced(bed, drawing.pieces, outlines), is_all_drawn(bed, drawing.pieces)
  claim is_contour(bed, outlines)
}

proof fn next_route_is_unique(bed: Bed, drawn: [Piece], a: [Piece], b: [Piece]) {
  require is_next_route(bed, drawn, a), is_next_route(bed, drawn, b), a.size <= b.size
  claim a == b

  prove is_next_start(bed, drawn, a[0]) and is_next_start(bed, drawn, b[0])
  prove is_chain(bed, drawn, a) and is_chain(bed, drawn, b)

  // From the same start, each piece decides the next.
  prove every i in 0..a.size { a[i] == b[i] }
}

proof fn first_outlines_are_unique(
  bed: Bed,
  drawn_a: [Piece],
  a: [Outline],
  drawn_b: [Piece],
  b: [Outline],
) {
  require are_traced(bed, drawn_a, a), are_traced(bed, drawn_b, b), a.size == b.size
  claim drawn_a == drawn_b and identical(a, b)
  decreases a.size

  if a.size > 0 {
    last = a.size - 1
    start = drawn_a.size - (a[last].points.size - 1)
    start_b = drawn_b.size - (b[last].points.size - 1)
    first_outlines_are_unique(bed, drawn_a[..start], a[..last], drawn_b[..start_b], b[..last])
    if drawn_a.size <= drawn_b.size {
      next_route_is_unique(bed, drawn_a[..start], drawn_a[start..], drawn_b[start..])
    } else {
      next_route_is_unique(bed, drawn_a[..start], drawn_b[start..], drawn_a[start..])
    }
  }
}

// Once every piece is drawn, there can't be another outline.
proof fn no_outline_follows(
  bed: Bed,
  drawn_a: [Piece],
  a: [Outline],
  drawn_b: [Piece],
  b: [Outline],
) {
  require are_traced(bed, drawn_a, a), is_all_drawn(bed, drawn_a), are_traced(bed, drawn_b, b)
  claim b.size <= a.size
  decreases b.size

  if b.size > a.size {
    last = b.size - 1
    start = drawn_b.size - (b[last].points.size - 1)
    no_outline_follows(bed, drawn_a, a, drawn_b[..start], b[..last])
    first_outlines_are_unique(bed, drawn_a, a, drawn_b[..start], b[..last])
  }
}

// The model allows just one answer, down to the order of the outlines and the bits of each point.
pub proof fn contour_is_unique(bed: Bed, a: [Outline], b: [Outline]) {
  require is_contour(bed, a), is_contour(bed, b)
  claim identical(a, b)

  prove every one: Drawing {
    every other: Drawing {
      if are_traced(bed, one.pieces, a)
          and is_all_drawn(bed, one.pieces)
          and are_traced(bed, other.pieces, b)
          and is_all_drawn(bed, other.pieces) {
        identical(a, b)
      }
    }
  } by {
    no_outline_follows(bed, one.pieces, a, other.pieces, b)
    no_outline_follows(bed, other.pieces, b, one.pieces, a)
    first_outlines_are_unique(bed, one.pieces, a, other.pieces, b)
  }
}

// Why the rings cover just the unsurveyed squares. A ring's winding counts its pieces that pass a
// square on the left. Every piece is drawn once, so along a row those are the ways in and out.
part of rings

// As `passing`, for the side along which a piece comes in.
spec fn piece_passing(piece: Piece, x: Int, y: Int) -> Int {
  if piece.x > x { return 0 }
  Int(piece.entry is :top and piece.y == y + 1) - Int(piece.entry is :bottom and piece.y == y)
}

spec fn passings(pieces: [Piece], x: Int, y: Int) -> Int {
  pieces.sum(piece => piece_passing(piece, x, y))
}

proof fn coordinates_are_in_order(a: Int, b: Int) {
  require 0 <= a <= 1 << 48, 0 <= b <= 1 << 48
  claim (coordinate(a) <= coordinate(b)) == (a <= b)
}

spec fn point_of(piece: Piece) -> Point { Point { x: coordinate(piece.x), y: coordinate(piece.y) } }

spec fn is_small(bed: Bed) -> Bool { bed.columns <= 1 << 48 and bed.rows <= 1 << 48 }

// Whether `ring` has the turns of a route, and leads straight on to the piece that it has reached.
spec fn are_turns(bed: Bed, start: Piece, route: [Piece], reached: Piece, ring: [Point]) -> Bool {
  opaque

  last = ring.last() else return route.size == 0 and reached == start
  is_at(ring[0], start.x, start.y)
    and follows_sides(bed, ring)
    and (if reached.entry is :top | :bottom {
      last.x == coordinate(reached.x)
    } else {
      last.y == coordinate(reached.y)
    })
    and every y in 0..bed.rows {
      every x in 0..bed.columns {
        winding(ring, x, y) + passing(last, point_of(reached), x, y)
          == passings(route, x, y) + piece_passing(reached, x, y) - piece_passing(start, x, y)
      }
    }
}

proof fn step_passes_alike(piece: Piece, exit: Side, x: Int, y: Int) {
  spec after = beyond(piece.x, piece.y, exit)

  require 0 <= x <= 1 << 48, 0 <= y <= 1 << 48, 0 <= piece.x <= 1 << 48
  require 0 <= piece.y <= 1 << 48, 0 <= after.y <= 1 << 48

  claim passing(point_of(piece), point_of(after), x, y) == piece_passing(after, x, y)

  coordinates_are_in_order(piece.x, x)
  coordinates_are_in_order(piece.y, y)
  coordinates_are_in_order(after.y, y)
}

proof fn first_piece_turns(bed: Bed, drawn: [Piece], start: Piece) {
  require has_no_loose_end(mask(bed), drawn), is_left(mask(bed), drawn, start)
  require is_first_square(mask(bed), drawn, start.x, start.y)
  claim model.exit(mask(bed), start) != opposite(start.entry)

  mask_has_no_open_outline(bed, drawn)
  model.first_square_is_a_corner(mask(bed), drawn, start)
}

proof fn turn_is_added(
  bed: Bed,
  start: Piece,
  route: [Piece],
  piece: Piece,
  exit: Side,
  ring: [Point],
) {
  spec after = beyond(piece.x, piece.y, exit)
  spec longer = ring + [point_of(piece)]

  require is_small(bed), is_inside(mask(bed), piece), is_inside(mask(bed), after)
  require are_turns(bed, start, route, piece, ring)

  claim are_turns(bed, start, route + [piece], after, longer)

  prove every y in 0..bed.rows {
    every x in 0..bed.columns {
      winding(longer, x, y) + passing(point_of(piece), point_of(after), x, y)
        == passings(route + [piece], x, y) + piece_passing(after, x, y) - piece_passing(start, x, y)
    }
  } by {
    step_passes_alike(piece, exit, x, y)
  }
}

proof fn line_is_longer(bed: Bed, start: Piece, route: [Piece], piece: Piece, ring: [Point]) {
  spec after = beyond(piece.x, piece.y, opposite(piece.entry))

  require is_small(bed), is_inside(mask(bed), piece), is_inside(mask(bed), after)
  require are_turns(bed, start, route, piece, ring), ring.size > 0

  claim are_turns(bed, start, route + [piece], after, ring)

  last = ring[ring.size - 1]
  prove every y in 0..bed.rows {
    every x in 0..bed.columns {
      winding(ring, x, y) + passing(last, point_of(after), x, y)
        == passings(route + [piece], x, y) + piece_passing(after, x, y) - piece_passing(start, x, y)
    }
  } by {
    step_passes_alike(piece, opposite(piece.entry), x, y)
    prove passing(last, point_of(after), x, y)
      == passing(last, point_of(piece), x, y) + passing(point_of(piece), point_of(after), x, y)
  }
}

// Whether this is a ring that goes round each square as the pieces that were added do.
spec fn adds_ring(bed: Bed, before: [Piece], after: [Piece], ring: [Point]) -> Bool {
  opaque

  is_ring(bed, ring) and every y in 0..bed.rows {
    every x in 0..bed.columns {
      passings(after, x, y) == passings(before, x, y) + winding(ring, x, y)
    }
  }
}

proof fn ring_closes(bed: Bed, drawn: [Piece], start: Piece, route: [Piece], ring: [Point]) {
  spec closed = ring + [point_of(start)]

  require is_small(bed), is_inside(mask(bed), start)
  require are_turns(bed, start, route, start, ring), route.size > 0

  claim adds_ring(bed, drawn, drawn + route, closed)

  prove ring.size > 0 and is_ring(bed, closed)
  prove identical(closed[..closed.size - 1], ring)
}

// Whether the patches' rings go round each square as the drawn pieces do.
spec fn are_wound(bed: Bed, drawn: [Piece], found: [Patch]) -> Bool {
  opaque

  are_rings(bed, found) and every y in 0..bed.rows {
    every x in 0..bed.columns {
      found.sum(patch => layers(patch, x, y)) == passings(drawn, x, y)
    }
  }
}

proof fn patch_is_added(bed: Bed, before: [Piece], after: [Piece], found: [Patch], patch: Patch) {
  require are_wound(bed, before, found), adds_ring(bed, before, after, patch.outer_ring)
  require patch.inner_rings.size == 0
  claim are_wound(bed, after, found + [patch])
}

proof fn hole_is_added(
  bed: Bed,
  before: [Piece],
  after: [Piece],
  found: [Patch],
  at: Int,
  patch: Patch,
  ring: List<Point>,
) {
  require are_wound(bed, before, found), adds_ring(bed, before, after, ring), 0 <= at < found.size
  require identical(patch.outer_ring, found[at].outer_ring)
  require identical(patch.inner_rings, found[at].inner_rings + [ring])
  claim are_wound(bed, after, found.with_item_at(at, patch))
}

// A square is passed as its neighbor on the left is, and by what runs between them.
proof fn passings_add_up(bed: Bed, drawn: [Piece], x: Int, y: Int) {
  require are_pieces_once(bed, drawn)
  claim if x < 0 { passings(drawn, x, y) == 0 }
  claim passings(drawn, x, y)
    == passings(drawn, x - 1, y)
      + Int(drawn.has(Piece { x, y: y + 1, entry: :top }))
      - Int(drawn.has(Piece { x, y, entry: :bottom }))
  decreases drawn.size

  if drawn.last() is some(last) {
    rest = drawn[..drawn.size - 1]
    passings_add_up(bed, rest, x, y)
  }
}

proof fn square_is_passed(bed: Bed, drawn: [Piece], x: Int, y: Int) {
  require are_pieces_once(bed, drawn), model.is_all_drawn(mask(bed), drawn)
  require -1 <= x < bed.columns, 0 <= y < bed.rows - 1
  claim passings(drawn, x, y) == Int(bed.is_unsurveyed(x, y))
  decreases x + 1

  passings_add_up(bed, drawn, x, y)
  if x >= 0 {
    square_is_passed(bed, drawn, x - 1, y)
    mask_has_the_squares(bed, x, y)
  }
}

proof fn all_is_hatched(bed: Bed, drawn: [Piece], owners: [Size?], found: [Patch]) {
  require is_scanned(bed, drawn, owners, 0, bed.rows - 1), are_wound(bed, drawn, found)
  claim is_hatching(bed, found)

  // No ring can start in the last row of soundings.
  prove every piece: Piece {
    if is_left(mask(bed), drawn, piece) { false }
  } by {
    last_row_is_done(bed, drawn, piece)
  }

  prove every y in 0..bed.rows - 1 {
    every x in 0..bed.columns - 1 { passings(drawn, x, y) == Int(bed.is_unsurveyed(x, y)) }
  } by {
    square_is_passed(bed, drawn, x, y)
  }
}

proof fn last_row_is_done(bed: Bed, drawn: [Piece], piece: Piece) {
  require has_no_loose_end(mask(bed), drawn), is_first_square(mask(bed), drawn, 0, bed.rows - 1)
  claim not is_left(mask(bed), drawn, piece)
  decreases max(0, piece.x + 1)

  // A piece there would come from the left, and so would the one before it.
  if is_left(mask(bed), drawn, piece) {
    mask_has_no_open_outline(bed, drawn)
    mask_has_the_squares(bed, piece.x, piece.y)
    model.is_led_to(mask(bed), piece)
    before = model.previous(mask(bed), piece)
    prove is_left(mask(bed), drawn, before)
    prove piece.entry is :left
    last_row_is_done(bed, drawn, before)
  }
}

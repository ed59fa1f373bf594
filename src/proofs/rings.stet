// Why every ring comes back to its start. The rings are the outlines of another bed, so the model's
// lemmas about routes apply to them.
part of rings

// A bed with a sounding for each square and for a frame round them, which is deep unless the square
// is unsurveyed. Its own squares are at the grid's soundings.
spec fn mask(bed: Bed) -> Bed {
  Bed { depths: mask_depths(bed), columns: bed.columns + 1, rows: bed.rows + 1, level: 0.5 }
}

spec fn mask_depths(bed: Bed) -> [F32] {
  opaque

  across = max(bed.columns + 1, 1)
  range_list(0, across * (bed.rows + 1))
    .map(at => if bed.is_unsurveyed(at % across - 1, at / across - 1) { F32(0) } else { F32(1) })
}

proof fn index_has_one_place(columns: Int, x: Int, y: Int) {
  require 0 <= x < columns, 0 <= y
  claim (y * columns + x) % columns == x and (y * columns + x) / columns == y
}

proof fn mask_has_a_square(bed: Bed, x: Int, y: Int) {
  require 0 <= x <= bed.columns, 0 <= y <= bed.rows
  claim mask(bed).is_deep(x, y) == not bed.is_unsurveyed(x - 1, y - 1)

  index_has_one_place(bed.columns + 1, x, y)
}

proof fn mask_has_the_squares(bed: Bed, x: Int, y: Int) {
  require mask(bed).has_square(x, y)
  claim mask(bed).corners(x, y) == Corners {
    top_left: not bed.is_unsurveyed(x - 1, y - 1),
    top_right: not bed.is_unsurveyed(x, y - 1),
    bottom_right: not bed.is_unsurveyed(x, y),
    bottom_left: not bed.is_unsurveyed(x - 1, y),
  }

  mask_has_a_square(bed, x, y)
}

// The frame is all deep, so no ring comes in across it.
proof fn mask_has_no_open_outline(bed: Bed, drawn: [Piece]) {
  claim is_edge_done(mask(bed), drawn)

  prove every piece: Piece {
    if is_piece(mask(bed), piece) { not starts_at_edge(mask(bed), piece) }
  } by {
    mask_has_the_squares(bed, piece.x, piece.y)
  }
}

spec fn are_below(owners: [Size?], count: Int) -> Bool {
  every owner in owners {
    if owner is some(patch) { patch < count }
  }
}

// Whether the owners that have changed are all this patch now.
spec fn are_claimed_by(patch: Int, before: [Size?], after: [Size?]) -> Bool {
  after.size == before.size
    and every at, owner in after { owner == before[at] or (owner is some(new) and new == patch) }
}

// Whether a ring has run down or up between this sounding and the one below.
spec fn is_side_drawn(drawn: [Piece], x: Int, y: Int) -> Bool {
  drawn.has(Piece { x, y: y + 1, entry: :top }) or drawn.has(Piece { x, y, entry: :bottom })
}

spec fn are_marked(bed: Bed, drawn: [Piece], owners: [Size?]) -> Bool {
  opaque

  bed.columns > 0 and owners.size == bed.columns * bed.rows and every at, owner in owners {
    (owner is not none) == is_side_drawn(drawn, at % bed.columns, at / bed.columns)
  }
}

proof fn side_is_marked(bed: Bed, drawn: [Piece], owners: [Size?], x: Int, y: Int) {
  require are_marked(bed, drawn, owners), 0 <= x < bed.columns, 0 <= y < bed.rows
  claim 0 <= y * bed.columns and y * bed.columns + x < owners.size
  claim (owners[y * bed.columns + x] is not none) == is_side_drawn(drawn, x, y)
}

proof fn piece_is_marked(bed: Bed, drawn: [Piece], owners: [Size?], piece: Piece, patch: Size) {
  spec y = piece.y - Int(piece.entry is :top)
  spec at = y * bed.columns + piece.x

  require are_marked(bed, drawn, owners), is_piece(mask(bed), piece)

  claim if piece.entry is :top | :bottom {
    0 <= y * bed.columns
      and at < owners.size
      and are_marked(bed, drawn + [piece], owners.with_item_at(at, some(patch)))
  } else {
    are_marked(bed, drawn + [piece], owners)
  }

  index_has_one_place(bed.columns, piece.x, y)
}

// Whether these are pieces of rings, with none repeated.
spec fn are_pieces_once(bed: Bed, drawn: [Piece]) -> Bool {
  opaque

  every j in 0..drawn.size {
    is_piece(mask(bed), drawn[j]) and every i in 0..j { drawn[i] != drawn[j] }
  }
}

// Whether whole rings have been drawn, including all that pass a sounding before this one.
spec fn is_scanned(bed: Bed, drawn: [Piece], owners: [Size?], x: Int, y: Int) -> Bool {
  opaque

  are_marked(bed, drawn, owners)
    and are_pieces_once(bed, drawn)
    and has_no_loose_end(mask(bed), drawn)
    and is_first_square(mask(bed), drawn, x, y)
}

proof fn row_is_scanned(bed: Bed, drawn: [Piece], owners: [Size?], y: Int) {
  require is_scanned(bed, drawn, owners, bed.columns, y)
  claim is_scanned(bed, drawn, owners, 0, y + 1)
}

// A ring that hasn't been drawn can only start here if it runs along the side below the sounding.
proof fn side_is_new_or_drawn(bed: Bed, drawn: [Piece], owners: [Size?], x: Int, y: Int) {
  spec start = Piece { x, y, entry: if bed.is_unsurveyed(x, y) { :right } else { :bottom } }

  require is_scanned(bed, drawn, owners, x, y), 0 <= x < bed.columns, 0 <= y < bed.rows - 1

  claim 0 <= y * bed.columns and y * bed.columns + x < owners.size
  claim if bed.is_unsurveyed(x, y) != bed.is_unsurveyed(x - 1, y)
      and owners[y * bed.columns + x] is none {
    is_next_start(mask(bed), drawn, start)
  } else {
    is_scanned(bed, drawn, owners, x + 1, y)
  }

  side_is_marked(bed, drawn, owners, x, y)
  if bed.is_unsurveyed(x, y) != bed.is_unsurveyed(x - 1, y) and not is_side_drawn(drawn, x, y) {
    new_side_starts_a_ring(bed, drawn, x, y)
  } else {
    prove every entry: Side {
      if is_left(mask(bed), drawn, Piece { x, y, entry }) { false }
    } by {
      first_piece_has_a_new_side(bed, drawn, Piece { x, y, entry })
    }
  }
}

proof fn new_side_starts_a_ring(bed: Bed, drawn: [Piece], x: Int, y: Int) {
  spec start = Piece { x, y, entry: if bed.is_unsurveyed(x, y) { :right } else { :bottom } }

  require has_no_loose_end(mask(bed), drawn), is_first_square(mask(bed), drawn, x, y)
  require bed.is_unsurveyed(x, y) != bed.is_unsurveyed(x - 1, y), not is_side_drawn(drawn, x, y)

  claim is_next_start(mask(bed), drawn, start)

  mask_has_no_open_outline(bed, drawn)
  mask_has_the_squares(bed, x, y)
  if bed.is_unsurveyed(x, y) {
    below = Piece { x, y: y + 1, entry: :top }
    model.is_led_to(mask(bed), below)
    model.first_square_is_a_corner(mask(bed), drawn, model.previous(mask(bed), below))
  }

  model.first_square_has_one_piece(mask(bed), drawn, start)
}

proof fn first_piece_has_a_new_side(bed: Bed, drawn: [Piece], piece: Piece) {
  require are_pieces_once(bed, drawn), has_no_loose_end(mask(bed), drawn)
  require is_first_square(mask(bed), drawn, piece.x, piece.y), is_left(mask(bed), drawn, piece)
  claim bed.is_unsurveyed(piece.x, piece.y) != bed.is_unsurveyed(piece.x - 1, piece.y)
  claim not is_side_drawn(drawn, piece.x, piece.y)

  mask_has_no_open_outline(bed, drawn)
  model.first_square_is_a_corner(mask(bed), drawn, piece)
  mask_has_the_squares(bed, piece.x, piece.y)
}

// A ring has another piece until it's back at its first sounding, and then it's whole.
proof fn ring_goes_on(bed: Bed, drawn: [Piece], start: Piece, route: [Piece], piece: Piece) {
  spec after = next(mask(bed), piece)
  spec longer = route + [piece]

  require is_under_way(mask(bed), drawn, start, route, piece)
  require is_left(mask(bed), drawn + route, piece)
  require is_first_square(mask(bed), drawn, start.x, start.y)

  claim is_under_way(mask(bed), drawn, start, longer, after)
  claim if after.x == start.x and after.y == start.y {
    after == start and longer[0] == start and is_next_route(mask(bed), drawn, longer)
  } else {
    is_left(mask(bed), drawn + longer, after)
      and longer.size < 4 * (mask(bed).columns * mask(bed).rows)
  }

  mask_has_no_open_outline(bed, drawn)
  model.first_square_has_one_piece(mask(bed), drawn, start)
  if not is_left(mask(bed), drawn + longer, after) {
    model.ends_well(mask(bed), drawn, start, longer, after)
  } else {
    model.chains_are_finite(mask(bed), drawn, longer + [after])
  }
}

proof fn ring_is_scanned(
  bed: Bed,
  drawn: [Piece],
  before: [Size?],
  start: Piece,
  route: [Piece],
  owners: [Size?],
) {
  require is_scanned(bed, drawn, before, start.x, start.y), are_marked(bed, drawn + route, owners)
  require is_next_route(mask(bed), drawn, route), route.size > 0, route[0] == start
  claim is_scanned(bed, drawn + route, owners, start.x + 1, start.y)
  claim (owners.get(start.y * bed.columns + start.x) else none) is not none

  mask_has_no_open_outline(bed, drawn)
  prove model.is_chain(mask(bed), drawn, route) and is_left(mask(bed), drawn, start)
  model.route_leaves_no_loose_end(mask(bed), drawn, route)
  model.first_square_has_one_piece(mask(bed), drawn, start)
  model.first_square_is_a_corner(mask(bed), drawn, start)
  prove is_first_square(mask(bed), drawn + route, start.x + 1, start.y)
}

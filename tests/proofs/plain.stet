// Why the plain version meets the model. Its map has an entry for each piece that's left.
part of plain

// No grid is large enough for this to change a coordinate.
spec fn narrowed(n: Int) -> Int {
  claim -(1 << 60) <= result <= 1 << 60

  if -(1 << 60) <= n <= 1 << 60 { n } else { 0 }
}

// The side by which a piece comes in.
spec fn edge_of(piece: Piece) -> Edge {
  (x, y) = (narrowed(piece.x), narrowed(piece.y))
  Edge {
    from: (x + Int(piece.entry is :right), y + Int(piece.entry is :bottom)),
    to: (x + Int(piece.entry is not :left), y + Int(piece.entry is not :top)),
  }
}

spec fn link_of(bed: Bed, piece: Piece) -> MapEntry<Edge, Edge> {
  MapEntry { key: edge_of(piece), value: edge_of(model.next(bed, piece)) }
}

// Whether this is a piece, or what one leads to as it leaves the grid.
spec fn is_gate(bed: Bed, piece: Piece) -> Bool {
  -1 <= piece.x <= 1 << 48
    and -1 <= piece.y <= 1 << 48
    and is_in_grid(bed, edge_of(piece))
    and bed.corners(piece.x, piece.y).is_entry(piece.entry)
}

spec fn is_in_grid(bed: Bed, edge: Edge) -> Bool {
  0 <= edge.from.0 <= edge.to.0 < bed.columns and 0 <= edge.from.1 <= edge.to.1 < bed.rows
}

// A list can only be so long, which limits any grid that has a square.
spec fn is_small(bed: Bed) -> Bool {
  not bed.has_square(0, 0) or max(bed.columns, bed.rows) <= 1 << 48
}

proof fn leads_to_a_gate(bed: Bed, piece: Piece) {
  require is_small(bed), is_piece(bed, piece)
  claim is_gate(bed, model.next(bed, piece))
}

// Outlines cross an edge in just one direction.
proof fn gates_have_their_own_edges(bed: Bed, a: Piece, b: Piece) {
  require is_gate(bed, a), is_gate(bed, b)
  claim (edge_of(a) == edge_of(b)) == (a == b)
}

spec fn point_on(bed: Bed, edge: Edge) -> Point {
  opaque

  from = sounding(bed.depths, bed.columns, edge.from.0, edge.from.1)
  part = model.share(bed.level, from, sounding(bed.depths, bed.columns, edge.to.0, edge.to.1))
  Point {
    x: F64(edge.from.0) + part * F64(narrowed(edge.to.0 - edge.from.0)),
    y: F64(edge.from.1) + part * F64(narrowed(edge.to.1 - edge.from.1)),
  }
}

proof fn crossing_is_the_entry_point(bed: Bed, piece: Piece, point: Point) {
  require -1 <= piece.x <= 1 << 48,
    -1 <= piece.y <= 1 << 48,
    identical(point, point_on(bed, edge_of(piece)))
  claim identical(point, entry_point(bed, piece))
}

spec fn if_there(bed: Bed, piece: Piece) -> [Piece] {
  if is_piece(bed, piece) { [piece] } else { [] }
}

spec fn pieces_of(bed: Bed, x: Int, y: Int) -> [Piece] {
  if_there(bed, Piece { x, y, entry: :top })
    + if_there(bed, Piece { x, y, entry: :right })
    + if_there(bed, Piece { x, y, entry: :bottom })
    + if_there(bed, Piece { x, y, entry: :left })
}

proof fn links_of_a_square(bed: Bed, x: Int, y: Int) {
  require is_small(bed), bed.has_square(x, y)
  claim every entry: Side {
    edge_of(model.next(bed, Piece { x, y, entry }))
      == edge_of(Piece { x, y, entry: bed.corners(x, y).exit(entry) })
  }
}

spec fn are_in_order(pieces: [Piece]) -> Bool {
  every j in 0..pieces.size {
    every i in 0..j { is_earlier(pieces[i], pieces[j]) }
  }
}

// Whether these are the pieces of the squares before this one, in order.
spec fn are_pieces_before(bed: Bed, all: [Piece], x: Int, y: Int) -> Bool {
  are_in_order(all) and every piece: Piece {
    all.has(piece) == (is_piece(bed, piece) and (piece.y < y or (piece.y == y and piece.x < x)))
  }
}

spec fn are_all_pieces(bed: Bed, all: [Piece]) -> Bool {
  are_in_order(all) and every piece: Piece { all.has(piece) == is_piece(bed, piece) }
}

spec fn are_links_of(bed: Bed, next: Map<Edge, Edge>, all: [Piece]) -> Bool {
  next.entry_list() == all.map(piece => link_of(bed, piece))
}

proof fn square_is_new(bed: Bed, next: Map<Edge, Edge>, all: [Piece], x: Int, y: Int) {
  require is_small(bed),
    bed.has_square(x, y),
    are_pieces_before(bed, all, x, y),
    are_links_of(bed, next, all)
  claim are_pieces_before(bed, all + pieces_of(bed, x, y), x + 1, y)
  claim every piece in pieces_of(bed, x, y) { not next.has(edge_of(piece)) } by {
    prove every other in all { edge_of(other) != edge_of(piece) } by {
      gates_have_their_own_edges(bed, other, piece)
    }
  }

  prove every piece: Piece {
    pieces_of(bed, x, y).has(piece) == (is_piece(bed, piece) and piece.x == x and piece.y == y)
  }

  prove are_in_order(pieces_of(bed, x, y))
}

// Whether the map leads from the entry of each piece that's left to its exit, and has no more.
spec fn are_links_left(bed: Bed, next: Map<Edge, Edge>, drawn: [Piece]) -> Bool {
  every piece: Piece {
    if is_gate(bed, piece) {
      next.get(edge_of(piece))
        == if is_left(bed, drawn, piece) { some(edge_of(model.next(bed, piece))) } else { none }
    }
  }
}

proof fn link_is_left(bed: Bed, next: Map<Edge, Edge>, drawn: [Piece], piece: Piece) {
  require are_links_left(bed, next, drawn), is_gate(bed, piece)
  claim next.has(edge_of(piece)) == is_left(bed, drawn, piece)
}

proof fn links_are_complete(bed: Bed, next: Map<Edge, Edge>, all: [Piece]) {
  require is_small(bed), are_all_pieces(bed, all), are_links_of(bed, next, all)
  claim are_links_left(bed, next, [])

  prove every piece: Piece {
    if is_gate(bed, piece) {
      next.get(edge_of(piece))
        == if is_piece(bed, piece) { some(edge_of(model.next(bed, piece))) } else { none }
    }
  }
}

spec fn at_edge(bed: Bed, all: [Piece]) -> [Piece] {
  all.filter(piece => starts_at_edge(bed, piece))
}

proof fn open_starts_are_at_edge(bed: Bed, next: Map<Edge, Edge>, all: [Piece], ends: Set<Edge>) {
  require is_small(bed), are_all_pieces(bed, all), are_links_of(bed, next, all)
  require every edge: Edge { ends.has(edge) == next.values().has(edge) }
  claim next.keys() == all.map(edge_of)
  claim next.keys().filter(edge => not ends.has(edge)) == at_edge(bed, all).map(edge_of)

  prove every piece in all { starts_at_edge(bed, piece) == not ends.has(edge_of(piece)) } by {
    if starts_at_edge(bed, piece) {
      prove every other in all { edge_of(model.next(bed, other)) != edge_of(piece) } by {
        model.leads_on(bed, other)
        leads_to_a_gate(bed, other)
      }
    } else {
      model.is_led_to(bed, piece)
    }
  }
}

// Trying the pieces at the edge and then all of them, the first that's left is the next start.
proof fn order_has_the_starts(bed: Bed, all: [Piece], drawn: [Piece], at: Int) {
  spec open = at_edge(bed, all)
  spec order = open + all

  require are_all_pieces(bed, all), 0 <= at < order.size, every i in 0..at { drawn.has(order[i]) }

  claim is_piece(bed, order[at])
  claim drawn.has(order[at]) or model.is_next_start(bed, drawn, order[at])
}

// A closed outline starts on the bottom or right side of its first square, and they end at the same
// corner.
proof fn closed_start_ends_inside(bed: Bed, drawn: [Piece], start: Piece) {
  require is_small(bed), has_no_loose_end(bed, drawn), model.is_next_start(bed, drawn, start)
  claim starts_at_edge(bed, start)
    or (edge_of(start).to.0 == start.x + 1 and edge_of(start).to.1 == start.y + 1)

  if not starts_at_edge(bed, start) { model.first_square_is_a_corner(bed, drawn, start) }
}

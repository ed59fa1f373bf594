// Why each open outline starts where the model says that it does.
part of open

spec fn is_edge_entry(bed: Bed, slots: [Slot], entry: Entry) -> Bool {
  is_piece(bed, entry.piece())
    and starts_at_edge(bed, entry.piece())
    and is_index_of(bed, slots, entry.at, entry.piece())
}

// Whether these are all of the pieces that come in across the edge of the grid, in order.
spec fn are_edge_entries(bed: Bed, slots: [Slot], entries: [Entry]) -> Bool {
  opaque

  (every entry in entries { is_edge_entry(bed, slots, entry) })
    and (every j in 0..entries.size {
      every i in 0..j { model.is_earlier(entries[i].piece(), entries[j].piece()) }
    })
    and every piece: Piece {
      if is_piece(bed, piece) and starts_at_edge(bed, piece) {
        any entry in entries { entry.piece() == piece }
      }
    }
}

spec fn are_first_entries_drawn(drawn: [Piece], entries: [Entry], count: Int) -> Bool {
  every i, entry in entries { drawn.has(entry.piece()) == (i < count) }
}

proof fn edge_entry_is_next(bed: Bed, slots: [Slot], drawn: [Piece], entries: [Entry], at: Int) {
  require are_edge_entries(bed, slots, entries),
    are_first_entries_drawn(drawn, entries, at),
    0 <= at < entries.size
  claim is_edge_entry(bed, slots, entries[at]) and is_next_start(bed, drawn, entries[at].piece())
}

// An open outline only comes in once, so it draws no other edge entry.
proof fn edge_entry_is_drawn(
  bed: Bed,
  slots: [Slot],
  before: [Piece],
  after: [Piece],
  entries: [Entry],
  at: Int,
  outline: Outline,
) {
  require are_edge_entries(bed, slots, entries),
    are_first_entries_drawn(before, entries, at),
    0 <= at < entries.size
  require adds_route(bed, before, after, entries[at].piece(), outline.points, outline.unsure_lines)
  claim are_first_entries_drawn(after, entries, at + 1)

  route = after[before.size..]
  prove model.is_chain(bed, before, route)
  prove every k in 1..route.size { not starts_at_edge(bed, route[k]) }
}

// The slot whose tile has this piece's square.
spec fn slot_of(slots: [Slot], piece: Piece) -> Int {
  slot_at(slots, piece.x - piece.x % width, piece.y - piece.y % height)
}

// Whether the search has passed a piece, when it has got `count` squares along one side of a slot.
spec fn is_searched(slots: [Slot], piece: Piece, slot: Int, side: Int, count: Int) -> Bool {
  along = if piece.entry is :top | :bottom { piece.x % width } else { piece.y % height }
  slot_of(slots, piece) < slot
    or (slot_of(slots, piece) == slot
      and (Int(piece.entry) < side or (Int(piece.entry) == side and along < count)))
}

// Whether `found` has each edge entry that the search has passed, just once.
spec fn are_listed(
  bed: Bed,
  slots: [Slot],
  found: [Entry],
  slot: Int,
  side: Int,
  count: Int,
) -> Bool {
  opaque

  (every entry in found {
    is_edge_entry(bed, slots, entry) and is_searched(slots, entry.piece(), slot, side, count)
  })
    and (every j in 0..found.size {
      every i in 0..j { found[i].piece() != found[j].piece() }
    })
    and every piece: Piece {
      if is_piece(bed, piece)
          and starts_at_edge(bed, piece)
          and is_searched(slots, piece, slot, side, count) {
        any entry in found { entry.piece() == piece }
      }
    }
}

proof fn pieces_have_slots(bed: Bed, slots: [Slot]) {
  require are_laid_out(bed, slots)
  claim every piece: Piece {
    if is_piece(bed, piece) {
      slot = slot_of(slots, piece)
      1 <= slot < slots.size
        and slots[slot].is_at(piece.x - piece.x % width, piece.y - piece.y % height)
    }
  } by {
    piece_is_stored(bed, slots, piece)
  }
}

proof fn none_are_listed(bed: Bed, slots: [Slot]) {
  require are_laid_out(bed, slots)
  claim are_listed(bed, slots, [], 1, 0, 0)

  pieces_have_slots(bed, slots)
}

// Whether these really are the squares of its slot's tile, and there are some.
spec fn Tile.is_in(self, bed: Bed, slots: [Slot]) -> Bool {
  1 <= @slot < slots.size
    and slots[@slot].is_at(@left, @top)
    and @left % width == 0
    and @top % height == 0
    and bed.has_square(@left, @top)
    and @right == min(@left + width - 1, bed.columns - 2)
    and @bottom == min(@top + height - 1, bed.rows - 2)
}

spec fn Tile.is_at_edge(self, bed: Bed, side: Side) -> Bool {
  (x, y) = if side is :top | :left { (@left, @top) } else { (@right, @bottom) }
  starts_at_edge(bed, Piece { x, y, entry: side })
}

spec fn adds_entry(bed: Bed, before: [Entry], after: [Entry], slot: Int, piece: Piece) -> Bool {
  if not is_piece(bed, piece) { return after == before }
  after.size == before.size + 1
    and after[..before.size] == before
    and after[before.size].piece() == piece
    and after[before.size].at == slot * tile_size + piece.x % width * height + piece.y % height
}

proof fn square_is_listed(
  bed: Bed,
  slots: [Slot],
  before: [Entry],
  after: [Entry],
  slot: Int,
  piece: Piece,
  count: Int,
) {
  require are_laid_out(bed, slots), are_listed(bed, slots, before, slot, Int(piece.entry), count)
  require 1 <= slot < slots.size,
    slots[slot].is_at(piece.x - piece.x % width, piece.y - piece.y % height)
  require is_inside(bed, piece),
    starts_at_edge(bed, piece),
    adds_entry(bed, before, after, slot, piece)
  require count == if piece.entry is :top | :bottom { piece.x % width } else { piece.y % height }
  claim are_listed(bed, slots, after, slot, Int(piece.entry), count + 1)

  prove every other: Piece {
    if is_piece(bed, other)
        and starts_at_edge(bed, other)
        and is_searched(slots, other, slot, Int(piece.entry), count + 1) {
      other == piece or is_searched(slots, other, slot, Int(piece.entry), count)
    }
  }

  if is_piece(bed, piece) {
    prove slot_of(slots, piece) == slot by { prove are_in_order(bed, slots) }
    prove is_edge_entry(bed, slots, after[before.size])
  }
}

// A side is done after all its squares, or at once if it isn't at the edge.
proof fn side_is_listed(bed: Bed, slots: [Slot], found: [Entry], tile: Tile, side: Side) {
  spec count = if tile.is_at_edge(bed, side) { tile.length(side) } else { 0 }

  require are_laid_out(bed, slots), tile.is_in(bed, slots)
  require are_listed(bed, slots, found, tile.slot, Int(side), count)

  claim are_listed(bed, slots, found, tile.slot, Int(side) + 1, 0)
}

// A slot is done after its four sides, or at once if its tile has no squares.
proof fn slot_is_listed(bed: Bed, slots: [Slot], found: [Entry], slot: Int, sides: Int) {
  require are_laid_out(bed, slots),
    1 <= slot < slots.size,
    are_listed(bed, slots, found, slot, sides, 0)
  require sides == 4 or not bed.has_square(slots[slot].x, slots[slot].y)
  claim are_listed(bed, slots, found, slot + 1, 0, 0)
}

proof fn all_are_listed(bed: Bed, slots: [Slot], found: [Entry], sorted: [Entry]) {
  require are_laid_out(bed, slots), are_listed(bed, slots, found, slots.size, 0, 0)
  require is_permutation(sorted, found)
  require every j in 0..sorted.size {
    every i in 0..j {
      model.rank(bed, sorted[i].piece()) <= model.rank(bed, sorted[j].piece())
    }
  }

  claim are_edge_entries(bed, slots, sorted)

  prove every entry in sorted { is_edge_entry(bed, slots, entry) }
  prove every j in 0..sorted.size {
    every i in 0..j { model.is_earlier(sorted[i].piece(), sorted[j].piece()) }
  }
}

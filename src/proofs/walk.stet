// How the steps keep track of the pieces that are left, and why they lead to the right squares.
part of tracer

// Whether a step's index stands for the square of a piece, or for none if that's outside the grid.
pub spec fn is_index_of(bed: Bed, slots: [Slot], at: Int, piece: Piece) -> Bool {
  0 <= at < slots.size * tile_size
    and is_square(bed, slots, at) == is_inside(bed, piece)
    and (if is_inside(bed, piece) { x_at(slots, at) == piece.x and y_at(slots, at) == piece.y })
}

proof fn squares_are_stored_once(bed: Bed, slots: [Slot], a: Int, b: Int) {
  require are_laid_out(bed, slots), is_square(bed, slots, a), is_square(bed, slots, b)
  require x_at(slots, a) == x_at(slots, b), y_at(slots, a) == y_at(slots, b)
  claim a == b
}

pub spec fn slot_at(slots: [Slot], x: Int, y: Int) -> Int {
  opaque

  claim if any s in 1..slots.size { slots[s].is_at(x, y) } {
    1 <= result < slots.size and slots[result].is_at(x, y)
  }

  slots.find_last_where(slot => slot.is_at(x, y)) else 0
}

pub spec fn index_of(slots: [Slot], piece: Piece) -> Int {
  opaque

  (column, row) = (piece.x % width, piece.y % height)
  slot_at(slots, piece.x - column, piece.y - row) * tile_size + column * height + row
}

// A tile that has both ends of a side that's crossed isn't flat.
proof fn side_crosses_tile(bed: Bed, x: Int, y: Int, side: Side, left: Int, top: Int) {
  spec from_x = x + Int(side is :right)
  spec from_y = y + Int(side is :bottom)
  spec to_x = x + Int(side is not :left)
  spec to_y = y + Int(side is not :top)

  require bed.is_deep(from_x, from_y) != bed.is_deep(to_x, to_y)
  require left <= from_x, to_x <= left + width, to_x < bed.columns
  require top <= from_y, to_y <= top + height, to_y < bed.rows

  claim not is_flat(bed, left, top)
}

// Every piece is in a tile that's stored.
pub proof fn piece_is_stored(bed: Bed, slots: [Slot], piece: Piece) {
  spec left = piece.x - piece.x % width
  spec top = piece.y - piece.y % height

  require are_laid_out(bed, slots), is_piece(bed, piece)

  claim not is_flat(bed, left, top)
  claim is_index_of(bed, slots, index_of(slots, piece), piece)

  classify.crossed_tile_is_stored(bed, slots, left, top)
}

// The index that the walk goes on to, on leaving a square by one side.
spec fn index_beyond(slots: [Slot], at: Int, side: Side) -> Int {
  require 0 <= at < slots.size * tile_size

  jumps = slots[at / tile_size].jumps
  match side {
    :top => if at % height == 0 { at + jumps[0] } else { at - 1 }
    :right => at + height
    :bottom => if at % height == height - 1 { at + jumps[1] } else { at + 1 }
    :left => at - height
  }
}

// Every step leads to the neighboring square, or out of the grid to a step that's only padding.
proof fn steps_lead_next_door(bed: Bed, slots: [Slot], at: Int, piece: Piece) {
  require are_laid_out(bed, slots), is_piece(bed, piece), is_index_of(bed, slots, at, piece)
  claim is_index_of(bed, slots, index_beyond(slots, at, model.exit(bed, piece)), next(bed, piece))

  side = model.exit(bed, piece)
  slot = at / tile_size
  (left, top) = (slots[slot].x, slots[slot].y)
  prove left % width == 0 and top % height == 0 by { prove are_in_order(bed, slots) }
  prove next(bed, piece) == beyond(piece.x, piece.y, side)
  side_crosses_tile(bed, piece.x, piece.y, side, left, top)
  if side is :right and piece.x == left + width - 1 {
    classify.next_slot_is_on_the_right(bed, slots, slot)
  } else if side is :left and piece.x == left {
    slot_on_the_left(bed, slots, slot)
  } else if side is :bottom and piece.y == top + height - 1 {
    classify.crossed_tile_is_stored(bed, slots, left, top + height)

    // The side that's crossed is in both tiles, so both are stored and their jumps are set.
    classify.jumps_join_neighbors(bed, slots, slot, slot_at(slots, left, top + height))
  } else if side is :top and piece.y == top {
    if top > 0 {
      classify.crossed_tile_is_stored(bed, slots, left, top - height)
    } else {
      // There's no tile above, so the step that it comes to is in slot 0.
      classify.top_jumps_to_the_blank_slot(bed, slots, slot)
    }
  }
}

proof fn slot_on_the_left(bed: Bed, slots: [Slot], slot: Int) {
  require are_laid_out(bed, slots), 1 <= slot < slots.size

  spec x = slots[slot].x
  spec y = slots[slot].y

  require x == 0 or not is_flat(bed, x - width, y), not is_flat(bed, x, y)

  claim if x == 0 {
    slot == 1 or slots[slot - 1].x + width >= bed.columns
  } else {
    slot > 1 and slots[slot - 1].is_at(x - width, y)
  }

  if x > 0 { classify.crossed_tile_is_stored(bed, slots, x - width, y) }
}

// The sides by which the pieces that are left come into a square.
pub spec data Entries { top: Bool, right: Bool, bottom: Bool, left: Bool }

spec fn Entries.has(self, side: Side) -> Bool {
  match side {
    :top => @top
    :right => @right
    :bottom => @bottom
    :left => @left
  }
}

spec fn Entries.without(self, side: Side) -> Entries {
  Entries {
    top: @top and side is not :top,
    right: @right and side is not :right,
    bottom: @bottom and side is not :bottom,
    left: @left and side is not :left,
  }
}

pub spec fn entries_left(bed: Bed, drawn: [Piece], x: Int, y: Int) -> Entries {
  Entries {
    top: is_left(bed, drawn, Piece { x, y, entry: :top }),
    right: is_left(bed, drawn, Piece { x, y, entry: :right }),
    bottom: is_left(bed, drawn, Piece { x, y, entry: :bottom }),
    left: is_left(bed, drawn, Piece { x, y, entry: :left }),
  }
}

pub spec fn step_for(corners: Corners, entries: Entries, row: Int) -> u8 {
  opaque

  count = Int(entries.top) + Int(entries.right) + Int(entries.bottom) + Int(entries.left)
  if count == 0 { return step.blank }
  if count > 1 { return step.saddle }
  entry: Side = if entries.top {
    :top
  } else if entries.right {
    :right
  } else if entries.bottom {
    :bottom
  } else {
    :left
  }

  step.in_row(step.toward(corners.exit(entry)), row % height)
}

// The step that stands for what's left of a square.
spec fn step_left(bed: Bed, slots: [Slot], drawn: [Piece], at: Int) -> u8 {
  opaque

  if not is_square(bed, slots, at) { return step.blank }
  (x, y) = (x_at(slots, at), y_at(slots, at))
  step_for(bed.corners(x, y), entries_left(bed, drawn, x, y), at % height)
}

// Whether the steps stand for just the pieces that haven't been drawn.
pub spec fn are_steps_left(bed: Bed, slots: [Slot], drawn: [Piece], steps: [u8]) -> Bool {
  steps.size == slots.size * tile_size
    and every at, byte in steps { byte == step_left(bed, slots, drawn, at) }
}

pub proof fn all_is_left_at_first(bed: Bed, slots: [Slot], steps: [u8]) {
  require steps.size == slots.size * tile_size
  require every at, byte in steps { byte == classify.stored_step(bed, slots, at) }
  claim are_steps_left(bed, slots, [], steps)
}

// What the walk makes of a step, when it comes in by one side.
spec fn parting_of(byte: u8, entry: Side, row: Int) -> step.Parting {
  require 0 <= row < height

  if byte == step.saddle {
    step.partings[step.reversed(step.toward(entry))][row]
  } else {
    step.Parting { exit: byte, other: step.blank }
  }
}

proof fn step_is_parted(corners: Corners, entries: Entries, entry: Side, row: Int) {
  spec byte = step_for(corners, entries, row)

  require 0 <= row < height, entries.has(entry)
  require (if entries.top { corners.is_entry(:top) }),
    (if entries.right { corners.is_entry(:right) })
  require (if entries.bottom { corners.is_entry(:bottom) }),
    (if entries.left { corners.is_entry(:left) })

  claim parting_of(byte, entry, row).exit == step.in_row(step.toward(corners.exit(entry)), row)

  claim parting_of(byte, entry, row).other == step_for(corners, entries.without(entry), row)

  claim step.pieces_in(byte) == step.pieces_in(step_for(corners, entries.without(entry), row)) + 1
}

// Taking one piece out of its square's step gives its way out, and leaves the other pieces alone.
spec fn is_taken(
  bed: Bed,
  slots: [Slot],
  drawn: [Piece],
  steps: [u8],
  at: Int,
  piece: Piece,
) -> Bool {
  require 0 <= at < steps.size

  parting = parting_of(steps[at], piece.entry, at % height)
  parting.exit == step.in_row(step.toward(model.exit(bed, piece)), at % height)
    and step.pieces_in(steps[at]) == step.pieces_in(parting.other) + 1
    and are_steps_left(bed, slots, drawn + [piece], steps.with_item_at(at, parting.other))
}

proof fn piece_is_taken(
  bed: Bed,
  slots: [Slot],
  drawn: [Piece],
  steps: [u8],
  at: Int,
  piece: Piece,
) {
  require are_laid_out(bed, slots), are_steps_left(bed, slots, drawn, steps)
  require is_left(bed, drawn, piece), is_index_of(bed, slots, at, piece)

  claim is_taken(bed, slots, drawn, steps, at, piece)

  entries = entries_left(bed, drawn, piece.x, piece.y)
  step_is_parted(bed.corners(piece.x, piece.y), entries, piece.entry, at % height)
  prove entries_left(bed, drawn + [piece], piece.x, piece.y) == entries.without(piece.entry)
  prove every other in 0..steps.size {
    if other != at {
      step_left(bed, slots, drawn + [piece], other) == step_left(bed, slots, drawn, other)
    }
  } by {
    (x, y) = (x_at(slots, other), y_at(slots, other))
    if is_square(bed, slots, other) {
      if x == piece.x and y == piece.y { squares_are_stored_once(bed, slots, at, other) }
    }
  }
}

// A step is blank just if its square has no piece left.
pub proof fn blank_means_done(bed: Bed, slots: [Slot], drawn: [Piece], steps: [u8], at: Int) {
  require are_steps_left(bed, slots, drawn, steps), 0 <= at < steps.size

  spec entries = entries_left(bed, drawn, x_at(slots, at), y_at(slots, at))
  claim (steps[at] != step.blank)
    == (is_square(bed, slots, at)
      and (entries.top or entries.right or entries.bottom or entries.left))
}

pub proof fn no_steps_means_all_drawn(bed: Bed, slots: [Slot], drawn: [Piece], steps: [u8]) {
  require are_laid_out(bed, slots), are_steps_left(bed, slots, drawn, steps)
  claim if steps.sum(step.pieces_in) == 0 { model.is_all_drawn(bed, drawn) }

  if steps.sum(step.pieces_in) == 0 {
    prove every byte in steps { byte == step.blank }
    prove every piece: Piece { not is_left(bed, drawn, piece) } by {
      if is_piece(bed, piece) {
        piece_is_stored(bed, slots, piece)
        blank_means_done(bed, slots, drawn, steps, index_of(slots, piece))
      }
    }
  }
}

// When the piece that the walk has reached isn't left, it finds a blank step, and so stops.
proof fn walk_stops(
  bed: Bed,
  slots: [Slot],
  drawn: [Piece],
  start: Piece,
  route: [Piece],
  reached: Piece,
  steps: [u8],
  at: Int,
) {
  require model.is_under_way(bed, drawn, start, route, reached),
    not is_left(bed, drawn + route, reached)
  require are_steps_left(bed, slots, drawn + route, steps), is_index_of(bed, slots, at, reached)
  claim steps[at] == step.blank

  model.ends_well(bed, drawn, start, route, reached)
  blank_means_done(bed, slots, drawn + route, steps, at)
  if not starts_at_edge(bed, start) { model.first_square_has_one_piece(bed, drawn, start) }
}

// Whether each step that was blank still is.
pub spec fn are_fewer(steps: [u8], before: [u8]) -> Bool {
  steps.size == before.size and every at, byte in before {
    if byte == step.blank { steps[at] == step.blank }
  }
}

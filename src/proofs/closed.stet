// Why the search through a band's steps finds each closed outline at its first square.
part of closed

// What holds from one closed outline to the next.
spec fn is_closing(tracer: Tracer, bed: Bed, slots: [Slot], found: [Outline]) -> Bool {
  identical(tracer.bed(), bed)
    and tracer.slots == slots
    and is_edge_done(bed, tracer.drawn)
    and are_traced(bed, tracer.drawn, found)
}

spec fn is_blank(steps: [u8], at: Int) -> Bool { (steps.get(at) else step.blank) == step.blank }

// As in the search, `first`, `end` and `half` count halves of tiles.
spec fn is_blank_before(steps: [u8], first: Int) -> Bool {
  every at in 0..half_size * first { is_blank(steps, at) }
}

spec fn is_mask_of(steps: [u8], half: Int, mask: u64) -> Bool {
  every at in half_size * half..half_size * half + half_size {
    has_bit(mask, at % half_size) == not is_blank(steps, at)
  }
}

// Whether the mask has a bit for each place where any of these halves has a step.
spec fn are_pending(steps: [u8], first: Int, end: Int, mask: u64) -> Bool {
  every at in half_size * first..half_size * end {
    is_blank(steps, at) or has_bit(mask, at % half_size)
  }
}

// Whether the mask has no bit in its top `rows` rows.
spec fn is_below(mask: u64, rows: Int) -> Bool {
  every k in 0..half_size {
    if has_bit(mask, k) { k % height >= rows }
  }
}

spec fn are_rows_done(steps: [u8], first: Int, end: Int, rows: Int) -> Bool {
  every at in half_size * first..half_size * end { is_blank(steps, at) or at % height >= rows }
}

// Whether nothing is left before these halves, or above this row in them.
spec fn is_at_row(steps: [u8], first: Int, end: Int, row: Int) -> Bool {
  is_blank_before(steps, first) and are_rows_done(steps, first, end, row)
}

spec fn is_rest_of_band(slots: [Slot], first: Int, end: Int) -> Bool {
  opaque

  halves_per_tile <= first < end <= halves_per_tile * slots.size
    and (every half in first..end {
      slots[half / halves_per_tile].y == slots[first / halves_per_tile].y
    })
    and (end == halves_per_tile * slots.size
      or slots[end / halves_per_tile].y != slots[first / halves_per_tile].y)
}

// Whether this is the first square, row by row, that has a piece left.
spec fn is_first_step(slots: [Slot], steps: [u8], at: Int) -> Bool {
  opaque

  not is_blank(steps, at) and every other in 0..steps.size {
    is_blank(steps, other)
      or y_at(slots, at) < y_at(slots, other)
      or (y_at(slots, at) == y_at(slots, other) and x_at(slots, at) <= x_at(slots, other))
  }
}

proof fn some_step_is_left(steps: [u8], first: Int) {
  require steps.sum(step.pieces_in) > 0, is_blank_before(steps, first)
  claim half_size * first < steps.size
}

proof fn row_masks_are_rows(mask: u64, row: Int) {
  require 0 <= row < height
  claim every k in 0..half_size {
    has_bit(mask & (first_row << row), k) == (has_bit(mask, k) and k % height == row)
  }
}

proof fn step_is_first(
  bed: Bed,
  slots: [Slot],
  steps: [u8],
  first: Int,
  end: Int,
  half: Int,
  row: Int,
  pending: u64,
  left: u64,
) {
  require are_laid_out(bed, slots), steps.size == slots.size * tile_size, 0 <= row < height
  require is_rest_of_band(slots, first, end), first <= half < end
  require is_blank_before(steps, first), are_rows_done(steps, first, end, row)
  require are_pending(steps, first, half, pending), is_below(pending, row + 1)
  require is_mask_of(steps, half, left), left & (first_row << row) != 0

  spec at = half_size * half + masks.first_set_bit(left & (first_row << row))
  claim is_first_step(slots, steps, at)

  prove are_in_order(bed, slots)
  row_masks_are_rows(left, row)
  prove slots[at / tile_size].y == slots[first / halves_per_tile].y by {
    prove at / tile_size == half / halves_per_tile
  }

  prove every other in 0..steps.size {
    if not is_blank(steps, other) {
      y_at(slots, at) < y_at(slots, other)
        or (y_at(slots, at) == y_at(slots, other) and x_at(slots, at) <= x_at(slots, other))
    }
  } by {
    prove other >= half_size * first and other / tile_size == other / half_size / halves_per_tile
  }
}

proof fn half_is_done(
  steps: [u8],
  first: Int,
  end: Int,
  half: Int,
  row: Int,
  pending: u64,
  left: u64,
) {
  require 0 <= first <= half < end, 0 <= row < height, are_rows_done(steps, first, end, row)
  require are_pending(steps, first, half, pending), is_below(pending, row + 1)
  require is_mask_of(steps, half, left), left & (first_row << row) == 0
  claim are_pending(steps, first, half + 1, pending | left) and is_below(pending | left, row + 1)

  prove every k in 0..half_size {
    if has_bit(left, k) { k % height > row }
  } by {
    prove not is_blank(steps, half_size * half + k)
  }
}

proof fn first_step_is_next(bed: Bed, slots: [Slot], drawn: [Piece], steps: [u8], at: Int) {
  require are_laid_out(bed, slots), are_steps_left(bed, slots, drawn, steps)
  require has_no_loose_end(bed, drawn), is_edge_done(bed, drawn), is_first_step(slots, steps, at)

  spec x = x_at(slots, at)
  spec y = y_at(slots, at)
  spec start = Piece {
    x,
    y,
    entry: if steps.get(at) == step.toward(:right) { :bottom } else { :right },
  }

  claim is_index_of(bed, slots, at, start)
    and is_next_start(bed, drawn, start)
    and not starts_at_edge(bed, start)

  prove 0 <= at < steps.size and steps[at] != step.blank
  prove every other: Piece {
    if is_left(bed, drawn, other) { y < other.y or (y == other.y and x <= other.x) }
  } by {
    piece_is_stored(bed, slots, other)
    blank_means_done(bed, slots, drawn, steps, index_of(slots, other))
  }

  entries = entries_left(bed, drawn, x, y)
  piece = Piece {
    x,
    y,
    entry: if entries.top {
      :top
    } else if entries.right {
      :right
    } else if entries.bottom {
      :bottom
    } else {
      :left
    },
  }

  model.first_square_is_a_corner(bed, drawn, piece)
  prove steps[at] == step_for(bed.corners(x, y), entries, at % height)
}

// Where the crossed tiles are stored, and why `link` stores them so.
part of classify

pub spec fn Slot.is_at(self, x: Int, y: Int) -> Bool { @x == x and @y == y }

pub spec fn Slot.is_before(self, other: Slot) -> Bool {
  @y < other.y or (@y == other.y and @x < other.x)
}

// Whether each slot but the blank one holds a tile of the grid, in order.
pub spec fn are_in_order(bed: Bed, slots: [Slot]) -> Bool {
  slots.size >= 1
    and (every s in 1..slots.size {
      slots[s].x % width == 0
        and slots[s].x < bed.columns
        and slots[s].y % height == 0
        and slots[s].y < bed.rows
    })
    and every t in 1..slots.size {
      every s in 1..t { slots[s].is_before(slots[t]) }
    }
}

pub spec fn has_slot(slots: [Slot], x: Int, y: Int) -> Bool {
  opaque

  any s in 1..slots.size { slots[s].is_at(x, y) }
}

// Whether the slot before a tile on the left edge is the blank one, or on the right edge.
spec fn wrap_around(bed: Bed, slots: [Slot]) -> Bool {
  every s in 2..slots.size {
    if slots[s].x == 0 { slots[s - 1].x + width >= bed.columns }
  }
}

// The distance from a step in one slot's bottom row to the one in the top row of another.
spec fn jump(upper: Int, lower: Int) -> Int { (lower - upper) * tile_size - (height - 1) }

spec fn is_crossed(bed: Bed, slot: Slot) -> Bool { not is_flat(bed, slot.x, slot.y) }

spec fn jumps_are_right(bed: Bed, slots: [Slot]) -> Bool {
  (every s in 1..slots.size {
    if slots[s].y == 0 and is_crossed(bed, slots[s]) { slots[s].jumps[0] == -jump(0, s) }
  })
    and every t in 1..slots.size {
      every s in 1..t {
        if slots[t].is_at(slots[s].x, slots[s].y + height)
            and is_crossed(bed, slots[s])
            and is_crossed(bed, slots[t]) {
          slots[s].jumps[1] == jump(s, t) and slots[t].jumps[0] == -jump(s, t)
        }
      }
    }
}

// Whether every tile before `end` either has a slot or is flat.
spec fn are_stored(bed: Bed, slots: [Slot], end: Int) -> Bool {
  every tile in 0..end {
    (x, y) = (tile_x(bed.columns, tile), tile_y(bed.columns, tile))
    has_slot(slots, x, y) or is_flat(bed, x, y)
  }
}

// All that the walk needs to know of the slots.
pub spec fn are_laid_out(bed: Bed, slots: [Slot]) -> Bool {
  opaque

  are_in_order(bed, slots)
    and are_stored(bed, slots, tile_count(bed.columns, bed.rows))
    and wrap_around(bed, slots)
    and jumps_are_right(bed, slots)
}

spec fn are_flat(bed: Bed, first: Int, end: Int) -> Bool {
  every tile in first..end {
    is_flat(bed, tile_x(bed.columns, tile), tile_y(bed.columns, tile))
  }
}

// Whether `lowest` has a slot in each column of tiles, below which none is crossed.
spec fn are_lowest(bed: Bed, slots: [Slot], lowest: [Size]) -> Bool {
  lowest.size == tiles.tiles_across(bed.columns)
    and (every column, s in lowest { s < slots.size and (s == 0 or slots[s].x == column * width) })
    and every s in 1..slots.size {
      if is_crossed(bed, slots[s]) { lowest.get(slots[s].x / width) is some(low) and s <= low }
    }
}

// What holds once `last` is the last tile to have been stored, or -1 if none has.
spec fn are_linked_through(bed: Bed, slots: [Slot], lowest: [Size], last: Int) -> Bool {
  are_in_order(bed, slots)
    and (if last < 0 {
      last == -1 and slots.size == 1
    } else {
      1 < slots.size <= last + 2
        and slots[slots.size - 1].is_at(tile_x(bed.columns, last), tile_y(bed.columns, last))
    })
    and are_stored(bed, slots, last + 1)
    and wrap_around(bed, slots)
    and jumps_are_right(bed, slots)
    and are_lowest(bed, slots, lowest)
}

proof fn slots_stay_stored(bed: Bed, before: [Slot], after: [Slot], last: Int, tile: Int) {
  require -1 <= last < tile, are_stored(bed, before, last + 1), are_flat(bed, last + 1, tile)
  require before.size >= 1, after.size == before.size + 1
  require every s in 1..before.size { after[s].is_at(before[s].x, before[s].y) }
  require after[before.size].is_at(tile_x(bed.columns, tile), tile_y(bed.columns, tile))
  claim are_stored(bed, after, tile + 1)
}

proof fn padding_is_linked(
  bed: Bed,
  before: [Slot],
  after: [Slot],
  lowest: [Size],
  last: Int,
  tile: Int,
) {
  require bed.is_valid(), are_linked_through(bed, before, lowest, last)
  require last + 1 < tile < tile_count(bed.columns, bed.rows), tile_x(bed.columns, tile) == 0
  require are_flat(bed, last + 1, tile)
  require after.size == before.size + 1, after[..before.size] == before
  require after[before.size].is_at(
    (tiles.tiles_across(bed.columns) - 1) * width,
    tile_y(bed.columns, tile) - height,
  )
  claim are_linked_through(bed, after, lowest, tile - 1)

  tiles.next_tile(bed.columns, tile - 1)
  prove after[before.size].is_at(tile_x(bed.columns, tile - 1), tile_y(bed.columns, tile - 1))
  if last >= 0 { tiles.tiles_are_in_order(bed.columns, last, tile - 1) }
}

proof fn tile_is_linked(
  bed: Bed,
  before: [Slot],
  after: [Slot],
  lowest: [Size],
  last: Int,
  tile: Int,
) {
  spec x = tile_x(bed.columns, tile)
  spec y = tile_y(bed.columns, tile)
  spec new = before.size

  require bed.is_valid(), are_linked_through(bed, before, lowest, last), new <= 1 << 56
  require last < tile < tile_count(bed.columns, bed.rows), are_flat(bed, last + 1, tile)
  require 0 <= x / width < lowest.size, if x == 0 { last == tile - 1 }
  require after.size == new + 1
  require after[new].is_at(x, y) and after[new].jumps[0] == -jump(lowest[x / width], new)
  require every s in 1..new {
    after[s].is_at(before[s].x, before[s].y)
      and after[s].jumps[0] == before[s].jumps[0]
      and after[s].jumps[1]
        == if s == lowest[x / width] { jump(s, new) } else { before[s].jumps[1] }
  }

  claim are_linked_through(bed, after, lowest.with_item_at(x / width, new), tile)

  tiles.tile_is_inside(bed.columns, bed.rows, tile)
  if last >= 0 { tiles.tiles_are_in_order(bed.columns, last, tile) }

  slots_stay_stored(bed, before, after, last, tile)
  prove are_in_order(bed, after)

  prove jumps_are_right(bed, after)
}

pub proof fn jumps_join_neighbors(bed: Bed, slots: [Slot], upper: Int, lower: Int) {
  require are_laid_out(bed, slots), 1 <= upper < slots.size, 1 <= lower < slots.size
  require slots[lower].is_at(slots[upper].x, slots[upper].y + height)
  require is_crossed(bed, slots[upper]), is_crossed(bed, slots[lower])
  claim slots[upper].jumps[1] == jump(upper, lower) and slots[lower].jumps[0] == -jump(upper, lower)
}

pub proof fn top_jumps_to_the_blank_slot(bed: Bed, slots: [Slot], slot: Int) {
  require are_laid_out(bed, slots), 1 <= slot < slots.size
  require slots[slot].y == 0, is_crossed(bed, slots[slot])
  claim slots[slot].jumps[0] == -jump(0, slot)
}

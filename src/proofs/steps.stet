// Which step each stored square should have, and why `classify` gives it that.
part of classify

// The place of the square whose step has this index.
pub spec fn x_at(slots: [Slot], at: Int) -> Int {
  (slots.get(at / tile_size)?.x else 0) + at % tile_size / height
}

pub spec fn y_at(slots: [Slot], at: Int) -> Int {
  (slots.get(at / tile_size)?.y else 0) + at % height
}

// Whether this index is that of one of the grid's squares, and not just padding.
pub spec fn is_square(bed: Bed, slots: [Slot], at: Int) -> Bool {
  tile_size <= at < slots.size * tile_size and bed.has_square(x_at(slots, at), y_at(slots, at))
}

pub spec fn stored_step(bed: Bed, slots: [Slot], at: Int) -> u8 {
  opaque

  if not is_square(bed, slots, at) { return step.blank }
  step.in_row(step.of_corners(bed.corners(x_at(slots, at), y_at(slots, at))), at % height)
}

// Which ends of a square's left side are deep: 1 for the top one, and 2 for the bottom one.
spec fn ends_at(depths: [F32], columns: Int, level: F32, x: Int, y: Int) -> Int {
  Int(sounding(depths, columns, x, y) > level)
    + 2 * Int(sounding(depths, columns, x, y + 1) > level)
}

spec fn case_at(depths: [F32], columns: Int, level: F32, x: Int, y: Int) -> Int {
  ends_at(depths, columns, level, x, y) + 4 * ends_at(depths, columns, level, x + 1, y)
}

// Whether these are the cases of a tile of `across` by `down` squares, which starts at `depths[0]`.
spec fn are_cases(
  cases: Cases,
  depths: [F32],
  columns: Int,
  level: F32,
  across: Int,
  down: Int,
) -> Bool {
  every at in 0..tile_size {
    (x, y) = (at / height, at % height)
    cases[at] == if x < across and y < down { case_at(depths, columns, level, x, y) } else { 0 }
  }
}

spec fn step_of_case(case: u8, row: Int) -> u8 {
  require 0 <= row < height

  step.in_row(step.by_case[case & 15], row)
}

// Whether the top sounding of a tile's last column can stand for the others.
spec fn is_last_column_even(depths: [F32], columns: Int, level: F32) -> Bool {
  every row in 0..height + 1 {
    (sounding(depths, columns, width, row) > level) == (sounding(depths, columns, width, 0) > level)
  }
}

// A tile that isn't flat has a slot.
pub proof fn crossed_tile_is_stored(bed: Bed, slots: [Slot], x: Int, y: Int) {
  require are_laid_out(bed, slots), not is_flat(bed, x, y)
  require 0 <= x < bed.columns, 0 <= y < bed.rows, x % width == 0, y % height == 0
  claim any s in 1..slots.size { slots[s].is_at(x, y) }

  tiles.sounding_has_a_tile(bed.columns, bed.rows, x, y)
}

// If the tile on the right isn't flat, it's in the next slot.
pub proof fn next_slot_is_on_the_right(bed: Bed, slots: [Slot], slot: Int) {
  require are_laid_out(bed, slots), 1 <= slot < slots.size

  spec x = slots[slot].x + width
  spec y = slots[slot].y
  claim if x < bed.columns and not is_flat(bed, x, y) {
    slot + 1 < slots.size and slots[slot + 1].is_at(x, y)
  }

  if x < bed.columns and not is_flat(bed, x, y) { crossed_tile_is_stored(bed, slots, x, y) }
}

proof fn next_tile_is_flat(bed: Bed, slots: [Slot], slot: Int) {
  require bed.is_valid(), are_laid_out(bed, slots), 1 <= slot < slots.size

  spec x = slots[slot].x
  spec y = slots[slot].y

  require x + width < bed.columns, y + height < bed.rows, y * bed.columns + x <= bed.depths.size
  require not slots[min(slot + 1, slots.size - 1)].is_at(x + width, y)

  claim is_last_column_even(bed.depths[y * bed.columns + x..], bed.columns, bed.level)

  next_slot_is_on_the_right(bed, slots, slot)
  counts_from_corner(bed.depths, bed.columns, x, y)
}

proof fn cases_give_steps(bed: Bed, slots: [Slot], slot: Int, cases: Cases) {
  require bed.is_valid(), 1 <= slot < slots.size

  spec x = slots[slot].x
  spec y = slots[slot].y

  require y * bed.columns + x <= bed.depths.size
  require are_cases(
    cases,
    bed.depths[y * bed.columns + x..],
    bed.columns,
    bed.level,
    min(bed.columns - 1 - x, width),
    min(bed.rows - 1 - y, height),
  )

  claim every at in slot * tile_size..(slot + 1) * tile_size {
    stored_step(bed, slots, at) == step_of_case(cases[at % tile_size], at % height)
  }
}

// The bits that are set in the two masks count the pieces in the first `count` steps.
proof fn bits_count_pieces(steps: [u8], crossed: u64, saddles: u64, count: Int) {
  require steps.size == 64, 0 <= count <= 64
  require every k in 0..64 {
    step.pieces_in(steps[k]) == Int(has_bit(crossed, k)) + Int(has_bit(saddles, k))
  }

  claim steps[..count].sum(step.pieces_in)
    == ones_below(crossed, count) + ones_below(saddles, count)

  if count > 0 {
    bits_count_pieces(steps, crossed, saddles, count - 1)
    one_more_bit(crossed, count - 1)
    one_more_bit(saddles, count - 1)
  }
}

spec fn ones_below(mask: u64, end: Int) -> Int {
  require 0 <= end <= 64

  if end == 64 { mask.count_ones() } else { (mask & ((u64(1) <<% end) -% 1)).count_ones() }
}

proof fn one_more_bit(mask: u64, k: Int) {
  require 0 <= k < 64
  claim ones_below(mask, k + 1) == ones_below(mask, k) + Int(has_bit(mask, k)) by { cases k }
}

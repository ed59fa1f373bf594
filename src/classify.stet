// Classifies the squares of the tiles that a level crosses, many at a time.
//
// A vector compares one corner of 16 squares with the level. Each lane gathers the answers for its
// column into a byte for each square, and a table then turns those cases into steps.
part proofs/slots, proofs/steps

import masks
import ./bed { Bed, counts_from_corner, index_is_inside, sounding }
import ./grid { View }
import ./step
import ./tiles { height, is_flat, tile_count, tile_x, tile_y, width }

pub const tile_size = width * height

// A stored tile. `x` and `y` are those of its top left sounding. `jumps` has the distance from a
// step in its top row to the one above, and from a step in its bottom row to the one below. That's
// only right where an outline crosses. From the top of the grid, it leads into slot 0.
pub data Slot { x: Size = 0, y: Size = 0, jumps: [Int; 2] = [0, 0] }

// The crossed tiles are stored in order, after a blank one in slot 0. So an outline that leaves a
// tile to the left or right just runs on into the next slot, which has to be crossed too.
//
// `steps` has `tile_size` bytes for each slot, a column at a time. Those past the grid's right or
// bottom edge are blank, so an outline that leaves the grid always comes to a blank step. `pieces`
// counts the pieces of outline in all the squares.
pub data Squares { slots: List<Slot>, steps: List<u8>, pieces: Size }

// Whether every square in every slot has the step that its four corners call for.
pub spec fn Squares.describe(self, bed: Bed) -> Bool {
  are_laid_out(bed, @slots)
    and @steps.size == @slots.size * tile_size
    and (every at, byte in @steps { byte == stored_step(bed, @slots, at) })
    and @pieces == @steps.sum(step.pieces_in)
}

pub fn Squares.new(grid: View, level: F32) -> Squares {
  claim result.describe(grid.bed(level))

  classify(grid, level, link(grid, level))
}

// Returns the slots of the tiles that a level crosses.
fn link(grid: View, level: F32) -> List<Slot> {
  spec bed = grid.bed(level)

  claim are_laid_out(bed, result)

  (crossed, across) = (grid.tiles.crossed_by(level), grid.columns.ceil_div(width))
  proof tiles.no_crossed_tile_is_missed(grid.tiles, bed, crossed)

  var slots = List<Slot>(), lowest = List<Size>.filled(across, 0), previous = -1
  slots.reserve_exact(crossed.size + 1)
  slots.push(Slot {})
  for done, tile in crossed {
    invariant previous == if done == 0 { -1 } else { crossed[done - 1] }
    invariant are_linked_through(bed, slots, lowest, previous)

    proof tiles.tile_is_inside(bed.columns, bed.rows, tile)
    (column, band) = (tile % across, tile / across)
    prove column * width == tile_x(bed.columns, tile) and band * height == tile_y(bed.columns, tile)
    prove every skipped in previous + 1..tile { not crossed.has(skipped) }
    prove are_flat(bed, previous + 1, tile)
    spec before = slots

    // An outline that leaves by the grid's left edge runs on into the slot before. The tile at the
    // end of the band above makes that safe, since its last column is blank.
    if column == 0 and previous != tile - 1 {
      slots.push(Slot { x: (across - 1) * width, y: (band - 1) * height })
      proof padding_is_linked(bed, before, slots, lowest, previous, tile)
    }

    spec last = if column == 0 { tile - 1 } else { previous }
    spec padded = slots
    spec lowest_before = lowest
    prove are_linked_through(bed, slots, lowest, last)
    above = replace(edit lowest[column], slots.size)
    down = (slots.size - above) * tile_size - (height - 1)
    slots[above].jumps[1] = down
    slots.push(Slot { x: column * width, y: band * height, jumps: [-down, 0] })
    proof tile_is_linked(bed, padded, slots, lowest_before, last, tile)
    previous = tile
  }

  slots
}

// A case for each of a tile's squares, a column at a time, as `step.corners_of` reads them.
type Cases = [u8; tile_size]

// The time goes on waiting for soundings, so they're asked for this many tiles ahead.
const prefetch_distance = 8

simd fn classify(grid: View, level: F32, take slots: List<Slot>) -> Squares {
  spec bed = grid.bed(level)

  proved require are_laid_out(bed, slots)
  claim result.describe(bed)

  View { columns, rows, depths, .. } = grid
  var steps = List<u8>(), pieces: Size = 0
  steps.reserve_exact(slots.size * tile_size)
  steps.grow_by(tile_size, step.blank)
  prove are_in_order(bed, slots)
  for at in 1..slots.size {
    invariant steps.size == at * tile_size and pieces == steps.sum(step.pieces_in)
    invariant every i, byte in steps { byte == stored_step(bed, slots, i) }

    ahead = slots[min(at + prefetch_distance, slots.size - 1)]
    prefetch_tile(depths, ahead.y * columns + ahead.x, columns)

    Slot { x, y, .. } = slots[at]
    from_corner = depths[y * columns + x..]
    var cases: Cases = [0; tile_size]
    if x + width < columns and y + height < rows {
      next = slots[min(at + 1, slots.size - 1)]
      is_next_crossed = (next.x == x + width) & (next.y == y)
      prove if not is_next_crossed { is_last_column_even(from_corner, columns, level) } by {
        next_tile_is_flat(bed, slots, at)
      }

      classify_whole(from_corner, columns, is_next_crossed, level, edit cases)
    } else {
      (across, down) = (min(columns - 1 - x, width), min(rows - 1 - y, height))
      classify_part(from_corner, columns, across, down, level, edit cases)
    }

    proof cases_give_steps(bed, slots, at, cases)
    pieces += add_steps(cases, edit steps)
  }

  Squares { slots, steps, pieces }
}

inline fn prefetch_tile(depths: [F32], corner: Size, columns: Size) {
  for row in 0..height + 1 { depths.prefetch(corner + row * columns) }
  depths.prefetch(corner + width)
}

// Classifies the tile whose top left sounding is `depths[0]`.
inline fn classify_whole(
  depths: [F32],
  columns: Size,
  is_next_crossed: Bool,
  level: F32,
  edit cases: Cases,
) {
  require depths.size > height * columns + width
  proved require is_next_crossed or is_last_column_even(depths, columns, level)
  claim are_cases(cases, depths, columns, level, width, height)

  // The last column of corners is the first of the next tile. If that tile isn't crossed, its top
  // sounding stands for them all, which saves eight cache lines.
  last_stride = if is_next_crossed { columns } else { 0 }
  upper = classify_half(depths, columns, last_stride, level, 0)
  lower = classify_half(depths, columns, last_stride, level, 4)
  prove every k in 0..width {
    every row in 0..4 {
      (upper[k] >> (8 * row)) & 255 == case_at(depths, columns, level, k, row)
    }
  }

  prove every k in 0..width {
    every row in 0..4 {
      (lower[k] >> (8 * row)) & 255 == case_at(depths, columns, level, k, 4 + row)
    }
  }

  for k in 0..width {
    invariant every at in 0..height * k {
      cases[at] == case_at(depths, columns, level, at / height, at % height)
    }

    cases.store_le64(height * k, u64(upper[k]) | (u64(lower[k]) << 32))
    prove every row in 0..4 { cases[height * k + row] == (upper[k] >> (8 * row)) & 255 }
    prove every row in 0..4 { cases[height * k + 4 + row] == (lower[k] >> (8 * row)) & 255 }
  }
}

// What a deep sounding in each of five rows adds to the cases of the four squares on its right.
const left_corners: [u32; 5] = [0x0000_0001, 0x0000_0102, 0x0001_0200, 0x0102_0000, 0x0200_0000]

// Returns the cases of four rows of squares, with a lane for each column and a byte for each row.
inline fn classify_half(
  depths: [F32],
  columns: Size,
  last_stride: Size,
  level: F32,
  top: Int,
) -> [u32; width] {
  claim every k in 0..width {
    every row in 0..4 {
      (result[k] >> (8 * row)) & 255
        == side_bits(depths, columns, last_stride, level, k, top + row)
          + 4 * side_bits(depths, columns, last_stride, level, k + 1, top + row)
    }
  }

  var left = [u32(0); width], last: u32 = 0
  for row in 0..5 {
    line = depths[(top + row) * columns..][..width]
    for k in 0..width {
      left[k] |= if line[k] > level { left_corners[row] } else { 0 }
    }

    last |= if depths[(top + row) * last_stride + width] > level { left_corners[row] } else { 0 }
  }

  var right = [u32(0); width]
  for k in 0..width {
    right[k] = if k < width - 1 { left[k + 1] } else { last }
  }

  for k in 0..width { left[k] |= right[k] << 2 }
  left
}

// Which ends of a square's left side are deep: 1 for the top one, and 2 for the bottom one.
spec fn side_bits(
  depths: [F32],
  columns: Int,
  last_stride: Int,
  level: F32,
  x: Int,
  y: Int,
) -> Int {
  stride = if x == width { last_stride } else { columns }
  Int(depths[y * stride + x] > level) + 2 * Int(depths[(y + 1) * stride + x] > level)
}

// Classifies a tile that the grid's edge cuts down to `across` by `down` squares.
fn classify_part(
  depths: [F32],
  columns: Size,
  across: Size,
  down: Size,
  level: F32,
  edit cases: Cases,
) {
  proved require across <= width and down <= height and down * columns + across < depths.size
  proved require every case in cases { case == 0 }
  claim are_cases(cases, depths, columns, level, across, down)

  for row in 0..down {
    (top, bottom) = (depths[row * columns..], depths[(row + 1) * columns..])
    var left = u8(top[0] > level) + 2 * u8(bottom[0] > level)
    for column in 0..across {
      invariant left == ends_at(depths, columns, level, column, row)
      invariant every at in 0..tile_size {
        (x, y) = (at / height, at % height)
        is_done = (x < across and y < row) or (x < column and y == row)
        cases[at] == if is_done { case_at(depths, columns, level, x, y) } else { 0 }
      }

      right = u8(top[column + 1] > level) + 2 * u8(bottom[column + 1] > level)
      cases[height * column + row] = left + 4 * right
      left = right
    }
  }
}

const leaving: [u8; 64] = copy List.filled_by(64, k => step.leaving(k % height))

// Appends a tile's steps, and returns its number of pieces.
inline fn add_steps(cases: Cases, edit steps: List<u8>) -> Size {
  claim steps.size == (old steps).size + tile_size and steps[..(old steps).size] == old steps
  claim every at in 0..tile_size {
    steps[(old steps).size + at] == step_of_case(cases[at], at % height)
  }

  claim steps.sum(step.pieces_in) == (old steps).sum(step.pieces_in) + result
    and result <= 2 * tile_size

  var pieces: Size = 0
  for half in 0..2 {
    invariant steps.size == (old steps).size + 64 * half and steps[..(old steps).size] == old steps
    invariant every at in 0..64 * half {
      steps[(old steps).size + at] == step_of_case(cases[at], at % height)
    }

    // `pieces` counts those in the steps that have been added.
    invariant steps.sum(step.pieces_in) == (old steps).sum(step.pieces_in) + pieces
      and pieces <= 128 * half

    var row = [u8(0); 64]
    for k in 0..64 { row[k] = step.by_case[cases[64 * half + k] & 15] }
    crossed = masks.bitmask_x64(k => row[k] != step.blank)
    saddles = masks.bitmask_x64(k => row[k] == step.saddle)
    pieces += crossed.count_ones() + saddles.count_ones()

    spec near = row
    for k in 0..64 {
      invariant every j in 0..64 {
        row[j] == if j < k { step.in_row(near[j], j % height) } else { near[j] }
      }

      row[k] |= if row[k] == leaving[k] { step.far } else { 0 }
    }

    proof bits_count_pieces(row, crossed, saddles, 64)
    steps.extend(row)
  }

  pieces
}

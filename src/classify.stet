// Classifies the squares of the tiles that a level crosses, many at a time.
//
// A vector compares one corner of 16 squares with the level. Each lane gathers the answers for its
// column into a byte for each square, and a table then turns those cases into steps.
import masks
import ./grid { View }
import ./step
import ./tiles { height, width }

pub const tile_size = width * height

// A stored tile. `x` and `y` are those of its top left sounding. `jumps` has the distance from a
// step in its top row to the one above, and from a step in its bottom row to the one below. That's
// only right where an outline crosses. From the top of the grid, it leads into slot 0.
pub data Slot { x: Size = 0, y: Size = 0, jumps: [Int; 2] = [0, 0] }

// The crossed tiles are stored in order, after a blank one in slot 0. So an outline that leaves a
// tile to the left or right just runs on into the next slot, which has to be crossed too.
//
// `steps` has `tile_size` bytes for each slot, a column at a time. Those past the grid's right or
// bottom edge are blank, so an outline that leaves the grid always comes to a blank step. `pieces`
// counts the pieces of outline in all the squares.
pub data Squares { slots: List<Slot>, steps: List<u8>, pieces: Size }

pub fn Squares.new(grid: View, level: F32) -> Squares {
  slots = link(grid.tiles.crossed_by(level), grid.columns.ceil_div(width))
  var steps = List.filled(slots.size * tile_size, step.blank)
  write_cases(grid, level, slots, edit steps)
  pieces = turn_into_steps(edit steps)
  Squares { slots, steps, pieces }
}

fn link(tiles: [Size], across: Size) -> List<Slot> {
  var slots = List<Slot>(), lowest = List<Size>.filled(across, 0), previous = -1
  slots.reserve_exact(tiles.size + 1)
  slots.push(Slot {})
  for tile in tiles {
    (column, band) = (tile % across, tile / across)

    // An outline that leaves by the grid's left edge runs on into the slot before. The tile at the
    // end of the band above makes that safe, since its last column is blank.
    if column == 0 and previous != tile - 1 {
      slots.push(Slot { x: (across - 1) * width, y: (band - 1) * height })
    }

    above = replace(edit lowest[column], slots.size)
    down = (slots.size - above) * tile_size - (height - 1)
    slots[above].jumps[1] = down
    slots.push(Slot { x: column * width, y: band * height, jumps: [-down, 0] })
    previous = tile
  }

  slots
}

const prefetch_distance = 4

simd fn write_cases(grid: View, level: F32, slots: [Slot], edit cases: [u8]) {
  for at in 1..slots.size {
    ahead = slots[min(at + prefetch_distance, slots.size - 1)]
    for row in 0..height + 1 {
      grid.depths.prefetch((ahead.y + row) * grid.columns + ahead.x)
    }

    Slot { x, y, .. } = slots[at]
    from_corner = grid.depths[y * grid.columns + x..]
    edit tile = cases.chunk(at, tile_size)
    if x + width < grid.columns and y + height < grid.rows {
      classify_whole(from_corner, grid.columns, level, edit tile)
    } else {
      (across, down) = (min(grid.columns - 1 - x, width), min(grid.rows - 1 - y, height))
      classify_part(from_corner, grid.columns, across, down, level, edit tile)
    }
  }
}

// Classifies the tile whose top left sounding is `depths[0]`.
inline fn classify_whole(depths: [F32], columns: Size, level: F32, edit cases: [u8]) {
  require depths.size > height * columns + width, cases.size == tile_size

  var upper = [u32(0); 16], lower = [u32(0); 16]
  add_half(depths, columns, level, edit upper)
  add_half(depths[4 * columns..], columns, level, edit lower)
  for k in 0..width {
    cases.store_le64(height * k, u64(upper[k]) | (u64(lower[k]) << 32))
  }
}

// What a sounding in each of five rows adds to the four squares on its right.
const corner_bits: [u32; 5] = [0x1, 0x102, 0x1_0200, 0x102_0000, 0x200_0000]

inline fn add_half(depths: [F32], columns: Size, level: F32, edit cases: [u32; 16]) {
  for row in 0..5 {
    line = depths[row * columns..][..width + 1]
    for k in 0..width {
      cases[k] |= if line[k] > level { corner_bits[row] } else { 0 }
      cases[k] |= if line[k + 1] > level { corner_bits[row] << 2 } else { 0 }
    }
  }
}

// Classifies a tile that the grid's edge cuts down to `across` by `down` squares.
fn classify_part(
  depths: [F32],
  columns: Size,
  across: Size,
  down: Size,
  level: F32,
  edit cases: [u8],
) {
  for row in 0..down {
    (top, bottom) = (depths[row * columns..], depths[(row + 1) * columns..])
    var left = u8(top[0] > level) + 2 * u8(bottom[0] > level)
    for column in 0..across {
      right = u8(top[column + 1] > level) + 2 * u8(bottom[column + 1] > level)
      cases[height * column + row] = left + 4 * right
      left = right
    }
  }
}

const leaving: [u8; 64] = copy List.filled_by(64, k => step.leaving(k % height))

// Returns the number of pieces.
simd fn turn_into_steps(edit cases: [u8]) -> Size {
  var pieces: Size = 0
  for at in 0..cases.size / 64 {
    edit half = cases.chunk(at, 64)
    var row = [u8(0); 64]
    for k in 0..64 { row[k] = step.by_case[half[k] & 15] }
    pieces += masks.bitmask_x64(k => row[k] != step.blank).count_ones()
    pieces += masks.bitmask_x64(k => row[k] == step.saddle).count_ones()
    for k in 0..64 {
      half[k] = row[k] | if row[k] == leaving[k] { step.far } else { 0 }
    }
  }

  pieces
}

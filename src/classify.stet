// Classifies the squares of the tiles that a level crosses, many at a time.
//
// A vector compares one corner of 16 squares with the level. Each lane gathers the answers for its
// column into a byte for each square, and a table then turns those cases into steps.
import ./grid { View }
import ./step
import ./tiles { height, width }

pub const tile_size = width * height

// A crossed tile. `x` and `y` are those of its top left sounding. `above` and `below` are the slots
// of the nearest crossed tiles in those directions, or 0 if there's none.
pub data Slot { x: Size = 0, y: Size = 0, above: Size = 0, below: Size = 0 }

// The crossed tiles are stored in order, after a blank one in slot 0. So an outline that leaves a
// tile to the left or right just runs on into the next slot, which has to be crossed too.
//
// `steps` has `tile_size` bytes for each slot, a column at a time. Those past the grid's right or
// bottom edge are blank.
pub data Squares { slots: List<Slot>, steps: List<u8> }

pub fn Squares.new(grid: View, level: F32) -> Squares {
  slots = link(grid.tiles.crossed_by(level), grid.columns.ceil_div(width))
  var steps = List.filled(slots.size * tile_size, step.blank)
  write_cases(grid, level, slots, edit steps)
  turn_into_steps(slots, edit steps)
  Squares { slots, steps }
}

fn link(tiles: [Size], across: Size) -> List<Slot> {
  var slots = List.filled(tiles.size + 1, Slot {}), lowest = List<Size>.filled(across, 0)
  for i, tile in tiles {
    (column, band) = (tile % across, tile / across)
    above = replace(edit lowest[column], i + 1)
    slots[i + 1] = Slot { x: column * width, y: band * height, above }
    slots[above].below = i + 1
  }

  slots[0] = Slot {}
  slots
}

const prefetch_distance = 4

simd fn write_cases(grid: View, level: F32, slots: [Slot], edit cases: [u8]) {
  for at in 1..slots.size {
    ahead = slots[min(at + prefetch_distance, slots.size - 1)]
    for row in 0..height + 1 {
      grid.depths.prefetch((ahead.y + row) * grid.columns + ahead.x)
    }

    Slot { x, y, .. } = slots[at]
    from_corner = grid.depths[y * grid.columns + x..]
    edit tile = cases.chunk(at, tile_size)
    if x + width < grid.columns and y + height < grid.rows {
      classify_whole(from_corner, grid.columns, level, edit tile)
    } else {
      (across, down) = (min(grid.columns - 1 - x, width), min(grid.rows - 1 - y, height))
      classify_part(from_corner, grid.columns, across, down, level, edit tile)
    }
  }
}

// Classifies the tile whose top left sounding is `depths[0]`.
inline fn classify_whole(depths: [F32], columns: Size, level: F32, edit cases: [u8]) {
  require depths.size > height * columns + width, cases.size == tile_size

  var upper = [u32(0); 16], lower = [u32(0); 16]
  add_half(depths, columns, level, edit upper)
  add_half(depths[4 * columns..], columns, level, edit lower)
  for k in 0..width {
    cases.store_le64(height * k, u64(upper[k]) | (u64(lower[k]) << 32))
  }
}

// What a sounding in each of five rows adds to the four squares on its right.
const corner_bits: [u32; 5] = [0x1, 0x102, 0x1_0200, 0x102_0000, 0x200_0000]

inline fn add_half(depths: [F32], columns: Size, level: F32, edit cases: [u32; 16]) {
  for row in 0..5 {
    line = depths[row * columns..][..width + 1]
    for k in 0..width {
      cases[k] |= if line[k] > level { corner_bits[row] } else { 0 }
      cases[k] |= if line[k + 1] > level { corner_bits[row] << 2 } else { 0 }
    }
  }
}

// Classifies a tile that the grid's edge cuts down to `across` by `down` squares.
fn classify_part(
  depths: [F32],
  columns: Size,
  across: Size,
  down: Size,
  level: F32,
  edit cases: [u8],
) {
  for row in 0..down {
    (top, bottom) = (depths[row * columns..], depths[(row + 1) * columns..])
    var left = u8(top[0] > level) + 2 * u8(bottom[0] > level)
    for column in 0..across {
      right = u8(top[column + 1] > level) + 2 * u8(bottom[column + 1] > level)
      cases[height * column + row] = left + 4 * right
      left = right
    }
  }
}

// The step that would leave the band from each of 64 squares. No step is 255.
const leaving: [u8; 64] = copy List.filled_by(64, k => match k % height {
  0 => step.toward(:top)
  7 => step.toward(:bottom)
  else => 255
})

simd fn turn_into_steps(slots: [Slot], edit cases: [u8]) {
  for at in 1..slots.size {
    edit tile = cases.chunk(at, tile_size)
    for half in 0..2 {
      var row = [u8(0); 64]
      for k in 0..64 { row[k] = step.by_case[tile[64 * half + k] & 15] }
      for k in 0..64 {
        row[k] |= if row[k] == leaving[k] { step.far } else { 0 }
      }

      for k in 0..64 { tile[64 * half + k] = row[k] }
    }

    if slots[at].x == 0 {
      for edit first in tile[..height] {
        first |= if first == step.toward(:left) { step.far } else { 0 }
      }
    }
  }
}

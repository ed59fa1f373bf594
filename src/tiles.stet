// Divides a grid into tiles, and keeps each one's range of depths. A level can only cross a tile
// whose range it lies in, so tracing never has to read the soundings of the others.
//
// Tiles are numbered row by row, and a row of them is a band. A tile's range covers every corner of
// its squares, so it overlaps the next tile by a column and the next band by a row.
part proofs/tiles

import masks
import parallel
import ./bed { Bed, all_finite, sounding }

// A tile's size in squares. One of its rows is as long as a cache line.
pub const width = 16
pub const height = 8

// `high` is infinite if any sounding is a NaN.
data Range { low: F32 = F32.infinity(), high: F32 = -F32.infinity() }

// Sixteen ranges, side by side for a vector.
data Ranges { lows: [F32; 16] = [F32.infinity(); 16], highs: [F32; 16] = [-F32.infinity(); 16] }

// The ranges of 256 tiles, in groups of 16. `summary` has the range of each group.
data Block { summary: Ranges = Ranges {}, groups: [Ranges; 16] = [Ranges {}; 16] }

const block_size = 256

// `are_finite` tells that no sounding is a NaN or an infinity.
pub type Tiles { blocks: List<Block>, pub readonly are_finite: Bool }
  claim @are_finite == every block in @blocks {
    (every low in block.summary.lows { low > -F32.infinity() })
      and every high in block.summary.highs { high < F32.infinity() }
  }

pub Tiles is Equal

// Reads every sounding, on all cores.
pub fn Tiles.new(depths: [F32], columns: Size, rows: Size) -> Tiles {
  require depths.size == columns * rows
  claim result.measure(depths, columns, rows)
  claim if result.are_finite { all_finite(depths) } by {
    non_finite_is_noticed(result, depths, columns, rows)
  }

  count = columns.ceil_div(width) * rows.ceil_div(height)
  blocks = parallel.filled_by(count.ceil_div(block_size), block => {
    first = block * block_size
    measure_block(depths, columns, rows, first, min(block_size, count - first))
  })

  Tiles { are_finite: blocks.all(block => block.summary.are_finite()), blocks }
}

// Returns the tiles that have both a deep sounding and a shallow one, in order.
pub simd fn Tiles.crossed_by(self, level: F32) -> List<Size> {
  claim @lists(level, result)

  // The groups are listed first, so that the waits for their ranges overlap.
  var groups = List<Size>()
  for number, block in @blocks {
    invariant every group in 0..16 * number {
      if @is_group_crossed(group, level) { groups.has(group) }
    }

    block.summary.add_crossed(level, 16 * number, edit groups, k => block.groups.prefetch(k))
  }

  var found = List<Size>()
  found.reserve(2 * groups.size)
  for at, group in groups {
    invariant is_rising(found, if at == 0 { 0 } else { 16 * groups[at - 1] + 16 })
    invariant every tile in found { @is_crossed(tile, level) }
    invariant every done in groups[..at] {
      every tile in 16 * done..16 * done + 16 {
        if @is_crossed(tile, level) { found.has(tile) }
      }
    }

    @blocks[group / 16].groups[group % 16].add_crossed(level, 16 * group, edit found, _ => {})
  }

  found
}

// Numbers the lanes from `first`, and appends those that the level crosses. Each is visited too.
inline fn Ranges.add_crossed(self, level: F32, first: Size, edit to: List<Size>, visit: fn(Int)) {
  proved require is_rising(to, first) and first + 16 <= 1 << 56
  claim is_rising(to, first + 16)
  claim every n: Size {
    to.has(n) == ((old to).has(n) or (first <= n < first + 16 and @range(n - first).spans(level)))
  }

  var left = @crossed_by(level)
  spec var from = 0
  while left != 0 {
    invariant 0 <= from <= 16 and is_rising(to, first + from)
    invariant every k in 0..64 {
      has_bit(left, k) == (from <= k < 16 and @range(k).spans(level))
    }

    invariant every n: Size {
      to.has(n)
        == ((old to).has(n) or (first <= n < first + from and @range(n - first).spans(level)))
    }

    lane = masks.first_set_bit(left)
    visit(lane)
    to.push(first + lane)
    left = masks.clear_first_set_bit(left)
    spec from = lane + 1
  }
}

inline fn Ranges.crossed_by(self, level: F32) -> u64 {
  claim every k in 0..64 { has_bit(result, k) == (k < 16 and @range(k).spans(level)) }

  masks.bitmask_x16(k => (@lows[k] <= level) & (level < @highs[k]))
}

fn Ranges.are_finite(self) -> Bool {
  @lows.all(low => low > -F32.infinity()) and @highs.all(high => high < F32.infinity())
}

inline fn Ranges.set(edit self, lane: Size, range: Range) {
  (@lows[lane], @highs[lane]) = (range.low, range.high)
}

inline fn Ranges.merged(self) -> Range {
  claim if @are_ordered() { result.is_ordered() and result.sums_up(self) }

  Range { low: fold_lanes(@lows, lesser), high: fold_lanes(@highs, greater) }
}

simd fn measure_block(depths: [F32], columns: Size, rows: Size, first: Size, count: Size) -> Block {
  proved require depths.size == columns * rows
  proved require 0 < count <= block_size and first + count <= tile_count(columns, rows)
  claim result.measures(depths, columns, rows, first, count)

  across = columns.ceil_div(width)
  var block = Block {}, x = first % across * width, y = first / across * height
  for tile in 0..count {
    invariant x == tile_x(columns, first + tile) and y == tile_y(columns, first + tile)
    invariant every k in 0..tile {
      block.range(k)
        .measures(depths, columns, rows, tile_x(columns, first + k), tile_y(columns, first + k))
    }

    invariant every k in tile..block_size { identical(block.range(k), Range {}) }

    proof tile_is_inside(columns, rows, first + tile)
    proof bed.counts_from_corner(depths, columns, x, y)
    from_corner = depths[y * columns + x..]
    range = if x + width < columns and y + height < rows {
      measure_whole(from_corner, columns)
    } else {
      measure_part(from_corner, columns, min(columns - x, width + 1), min(rows - y, height + 1))
    }

    proof next_tile(columns, first + tile)
    block.groups[tile / 16].set(tile % 16, range)
    (x, y) = if x + width < columns { (x + width, y) } else { (0, y + height) }
  }

  spec groups = block.groups
  prove every k in 0..16 { groups[k].are_ordered() }
  for k in 0..16 { block.summary.set(k, block.groups[k].merged()) }

  block
}

// Measures the tile whose top left sounding is `depths[0]`.
inline fn measure_whole(depths: [F32], columns: Size) -> Range {
  require depths.size > height * columns + width
  claim result.covers(depths, columns, width + 1, height + 1)

  var ranges = Ranges {}, last = Range {}
  for row in 0..height + 1 {
    invariant every k in 0..width { ranges.range(k).covers_column(depths, columns, k, row) }
    invariant last.covers_column(depths, columns, width, row)

    line = depths[row * columns..][..width + 1]
    for k in 0..width {
      ranges.set(k, Range { low: ranges.lows[k], high: ranges.highs[k] }.widened(line[k]))
    }

    last = last.widened(line[width])
  }

  range = ranges.merged()
  Range { low: lesser(last.low, range.low), high: greater(last.high, range.high) }
}

// Measures a tile that the grid's edge cuts down to `across` by `down` soundings.
fn measure_part(depths: [F32], columns: Size, across: Size, down: Size) -> Range {
  proved require 0 < down and (down - 1) * columns + across <= depths.size
  claim result.covers(depths, columns, across, down)

  var range = Range {}
  for row in 0..down {
    for column, depth in depths[row * columns..][..across] {
      invariant range.covers(depths, columns, across, row)
      invariant every x in 0..column { range.has(sounding(depths, columns, x, row)) }

      range = range.widened(depth)
    }
  }

  range
}

// The order of the arguments matters, since it makes a NaN count as infinitely deep.
inline fn Range.widened(self, depth: F32) -> Range {
  Range { low: lesser(depth, @low), high: greater(@high, lesser(depth, F32.infinity())) }
}

// These are one instruction each, where `min` and `max` would take several to pass on a NaN. If
// either number is a NaN, they return the second.
inline fn lesser(a: F32, b: F32) -> F32 {
  if a < b { a } else { b }
}

inline fn greater(a: F32, b: F32) -> F32 {
  if a > b { a } else { b }
}

inline fn fold_lanes(lanes: [F32; 16], pick: fn(F32, F32) -> F32) -> F32 {
  var eight = [F32(0); 8], four = [F32(0); 4]
  for k in 0..8 { eight[k] = pick(lanes[k], lanes[k + 8]) }
  for k in 0..4 { four[k] = pick(eight[k], eight[k + 4]) }
  pick(pick(four[0], four[2]), pick(four[1], four[3]))
}

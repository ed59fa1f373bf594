// What the tiles' ranges mean.
part of tiles

pub spec fn tiles_across(columns: Int) -> Int { (columns + width - 1) / width }

pub spec fn tile_count(columns: Int, rows: Int) -> Int {
  tiles_across(columns) * ((rows + height - 1) / height)
}

// The place of a tile's top left sounding.
pub spec fn tile_x(columns: Int, tile: Int) -> Int { tile % max(tiles_across(columns), 1) * width }

pub spec fn tile_y(columns: Int, tile: Int) -> Int { tile / max(tiles_across(columns), 1) * height }

pub proof fn tile_is_inside(columns: Int, rows: Int, tile: Int) {
  require 0 <= columns, 0 <= rows, 0 <= tile < tile_count(columns, rows)
  claim 0 <= tile_x(columns, tile) < columns and 0 <= tile_y(columns, tile) < rows
}

// The tile whose own soundings include this one.
pub spec fn tile_at(columns: Int, x: Int, y: Int) -> Int {
  y / height * tiles_across(columns) + x / width
}

pub proof fn sounding_has_a_tile(columns: Int, rows: Int, x: Int, y: Int) {
  require 0 <= x < columns, 0 <= y < rows

  spec tile = tile_at(columns, x, y)
  claim 0 <= tile < tile_count(columns, rows)
  claim tile_x(columns, tile) == x - x % width and tile_y(columns, tile) == y - y % height
}

pub proof fn tiles_are_in_order(columns: Int, earlier: Int, later: Int) {
  require 0 < columns, 0 <= earlier < later

  claim tile_y(columns, earlier) < tile_y(columns, later)
    or (tile_y(columns, earlier) == tile_y(columns, later)
      and tile_x(columns, earlier) < tile_x(columns, later))
}

pub proof fn next_tile(columns: Int, tile: Int) {
  require 0 < columns, 0 <= tile

  spec x = tile_x(columns, tile)
  spec y = tile_y(columns, tile)
  claim tile_x(columns, tile + 1) == if x + width < columns { x + width } else { 0 }
  claim tile_y(columns, tile + 1) == if x + width < columns { y } else { y + height }
}

spec fn Range.is_ordered(self) -> Bool { not @low.is_nan() and not @high.is_nan() }

spec fn Range.has(self, depth: F32) -> Bool {
  if depth.is_nan() { @high == F32.infinity() } else { @low <= depth <= @high }
}

// These two are about the soundings that start at `depths[0]`.
spec fn Range.covers(self, depths: [F32], columns: Int, across: Int, down: Int) -> Bool {
  @is_ordered() and every y in 0..down {
    every x in 0..across { @has(sounding(depths, columns, x, y)) }
  }
}

spec fn Range.covers_column(self, depths: [F32], columns: Int, x: Int, down: Int) -> Bool {
  @is_ordered() and every y in 0..down { @has(sounding(depths, columns, x, y)) }
}

// Whether this is a range for the tile whose top left sounding is at `left` and `top`.
spec fn Range.measures(self, depths: [F32], columns: Int, rows: Int, left: Int, top: Int) -> Bool {
  opaque

  @is_ordered() and every y in top..min(top + height + 1, rows) {
    every x in left..min(left + width + 1, columns) { @has(sounding(depths, columns, x, y)) }
  }
}

spec fn Ranges.range(self, lane: Int) -> Range {
  require 0 <= lane < 16

  Range { low: @lows[lane], high: @highs[lane] }
}

spec fn Ranges.are_ordered(self) -> Bool {
  every lane in 0..16 { @range(lane).is_ordered() }
}

spec fn Range.sums_up(self, group: Ranges) -> Bool {
  every lane in 0..16 { @low <= group.lows[lane] and group.highs[lane] <= @high }
}

spec fn Block.range(self, tile: Int) -> Range {
  require 0 <= tile < block_size

  @groups[tile / 16].range(tile % 16)
}

spec fn Block.measures(
  self,
  depths: [F32],
  columns: Int,
  rows: Int,
  first: Int,
  count: Int,
) -> Bool {
  opaque

  (every k in 0..block_size {
    if k < count {
      @range(k)
        .measures(depths, columns, rows, tile_x(columns, first + k), tile_y(columns, first + k))
    } else {
      identical(@range(k), Range {})
    }
  }) and every k in 0..16 { @summary.range(k).sums_up(@groups[k]) }
}

// Whether these are the tiles of those soundings.
pub spec fn Tiles.measure(self, depths: [F32], columns: Int, rows: Int) -> Bool {
  opaque

  count = tile_count(columns, rows)
  @blocks.size == (count + block_size - 1) / block_size and every number, block in @blocks {
    block.measures(
      depths,
      columns,
      rows,
      number * block_size,
      min(block_size, count - number * block_size),
    )
  }
}

proof fn tile_is_measured(tiles: Tiles, depths: [F32], columns: Int, rows: Int, tile: Int) {
  require tiles.measure(depths, columns, rows), 0 <= tile < tile_count(columns, rows)

  spec block = tiles.blocks[tile / block_size]
  spec range = block.range(tile % block_size)
  spec summary = block.summary.range(tile % block_size / 16)
  claim tile / block_size < tiles.blocks.size
  claim range.measures(depths, columns, rows, tile_x(columns, tile), tile_y(columns, tile))
  claim summary.low <= range.low and range.high <= summary.high
}

// No NaN or infinity gets past the tiles, wherever it is.
proof fn non_finite_is_noticed(tiles: Tiles, depths: [F32], columns: Int, rows: Int) {
  require 0 <= columns, 0 <= rows, depths.size == columns * rows
  require tiles.measure(depths, columns, rows), tiles.are_finite
  claim all_finite(depths)

  prove every at in 0..depths.size { depths[at].is_finite() } by {
    (x, y) = (at % columns, at / columns)
    prove identical(depths[at], sounding(depths, columns, x, y))
    sounding_has_a_tile(columns, rows, x, y)
    tile_is_measured(tiles, depths, columns, rows, tile_at(columns, x, y))
  }
}

spec fn Range.spans(self, level: F32) -> Bool { @low <= level < @high }

spec fn Tiles.is_group_crossed(self, group: Int, level: F32) -> Bool {
  0 <= group < 16 * @blocks.size and @blocks[group / 16].summary.range(group % 16).spans(level)
}

spec fn Tiles.is_crossed(self, tile: Int, level: F32) -> Bool {
  0 <= tile < block_size * @blocks.size
    and @blocks[tile / block_size].range(tile % block_size).spans(level)
}

// Whether the numbers rise, and stay below `end`.
pub spec fn is_rising(numbers: [Size], end: Int) -> Bool {
  every j in 0..numbers.size {
    numbers[j] < end and every i in 0..j { numbers[i] < numbers[j] }
  }
}

// Whether `found` has the tiles whose ranges the level lies in, as do those of their groups.
pub spec fn Tiles.lists(self, level: F32, found: [Size]) -> Bool {
  opaque

  is_rising(found, block_size * @blocks.size)
    and (every tile in found { @is_crossed(tile, level) })
    and every tile in 0..block_size * @blocks.size {
      if @is_group_crossed(tile / 16, level) and @is_crossed(tile, level) { found.has(tile) }
    }
}

// Whether the tile at this place has only deep corners, or only shallow ones.
pub spec fn is_flat(bed: Bed, left: Int, top: Int) -> Bool {
  opaque

  every y in top..min(top + height + 1, bed.rows) {
    every x in left..min(left + width + 1, bed.columns) {
      bed.is_deep(x, y) == bed.is_deep(left, top)
    }
  }
}

// Whether these are tiles of the grid, in order, and any other tile is flat.
pub spec fn has_crossed_tiles(bed: Bed, found: [Size]) -> Bool {
  count = tile_count(bed.columns, bed.rows)
  is_rising(found, count) and every tile in 0..count {
    found.has(tile) or is_flat(bed, tile_x(bed.columns, tile), tile_y(bed.columns, tile))
  }
}

// No shoal can hide in a tile that's passed over.
pub proof fn no_crossed_tile_is_missed(tiles: Tiles, bed: Bed, found: [Size]) {
  require bed.is_valid(), tiles.measure(bed.depths, bed.columns, bed.rows)
  require tiles.lists(bed.level, found)
  claim has_crossed_tiles(bed, found)

  count = tile_count(bed.columns, bed.rows)
  prove every tile in 0..count {
    found.has(tile) or is_flat(bed, tile_x(bed.columns, tile), tile_y(bed.columns, tile))
  } by {
    tile_is_measured(tiles, bed.depths, bed.columns, bed.rows, tile)
  }
}

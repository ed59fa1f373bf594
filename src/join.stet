// Walks from one crossed square to the next, to join their crossings into outlines.
part proofs/walk

import masks
import ./bed { Bed }
import ./classify { Slot, Squares, are_in_order, are_laid_out, is_square, tile_size, x_at, y_at }
import ./grid { View }
import ./model {
  Piece, beyond, has_no_loose_end, is_edge_done, is_inside, is_left, is_next_start, is_piece, next,
  starts_at_edge,
}
import ./outline { Outline, Point }
import ./pen { Moves, Pen, moves_in }
import ./square { Corners, Side }
import ./step
import ./tiles { height, is_flat, width }

// The place where an outline comes into a square. `at` is the index of the square's step.
data Entry { x: Int, y: Int, side: Side, at: Int }

// `points` has room for `room` points, which is enough for an outline of all the `pieces` that are
// still to be followed.
type Tracer {
  grid: View,
  level: F32,
  moves: Moves,
  slots: List<Slot>,
  steps: List<u8>,
  pieces: Size,
  points: List<Point> = [],
  room: Size = 0,
}

// Returns the open outlines and then the closed ones, each in the order of their first squares.
pub fn outlines(grid: View, level: F32) -> List<Outline> {
  proved require level.is_finite()

  var found = List<Outline>()
  if grid.columns < 2 or grid.rows < 2 { return found }

  Squares { slots, steps, pieces } = Squares.new(grid, level)
  if pieces == 0 { return found }

  var tracer = Tracer { grid, level, moves: moves_in(grid.columns), slots, steps, pieces }
  for entry in tracer.edge_entries() {
    found.push(Outline { points: tracer.follow(entry), is_closed: false })
  }

  tracer.add_closed_outlines(edit found)
  found
}

// Returns each place where an outline comes in across the edge of the grid, in order.
fn Tracer.edge_entries(self) -> List<Entry> {
  (last_x, last_y) = (@grid.columns - 2, @grid.rows - 2)
  var found = List<Entry>()
  for number in 1..@slots.size {
    Slot { x: left, y: top, .. } = @slots[number]
    (right, bottom) = (min(left + width - 1, last_x), min(top + height - 1, last_y))
    if left > right or top > bottom { continue }

    if top == 0 {
      for x in left..=right { @add_entry(number, x, top, :top, edit found) }
    }

    if right == last_x {
      for y in top..=bottom { @add_entry(number, right, y, :right, edit found) }
    }

    if bottom == last_y {
      for x in left..=right { @add_entry(number, x, bottom, :bottom, edit found) }
    }

    if left == 0 {
      for y in top..=bottom { @add_entry(number, left, y, :left, edit found) }
    }
  }

  // The sort is stable, so a square's sides stay in clockwise order.
  found.sort_by_int(entry => entry.y * @grid.columns + entry.x)
  found
}

// Adds a side of a square in the given slot, if an outline comes in there.
inline fn Tracer.add_entry(self, slot: Size, x: Size, y: Size, side: Side, edit to: List<Entry>) {
  depths = @grid.depths[y * @grid.columns + x..]
  corners = Corners {
    top_left: depths[0] > @level,
    top_right: depths[1] > @level,
    bottom_right: depths[@grid.columns + 1] > @level,
    bottom_left: depths[@grid.columns] > @level,
  }

  if corners.is_entry(side) {
    to.push(Entry { x, y, side, at: slot * tile_size + x % width * height + y % height })
  }
}

const first_row: u64 = 0x0101_0101_0101_0101

// Once the open outlines are done, the first crossed square that's left is the first of a closed
// one. That can't reach the square above or the one to the left, which come earlier, so it joins
// this square's bottom and right sides.
simd fn Tracer.add_closed_outlines(edit self, edit found: List<Outline>) {
  var first = 2
  while @pieces > 0 {
    // `first` and `end` count halves of tiles, and cover what's left of one band.
    while @unfollowed(first) == 0 { first += 1 }
    var end = first, pending: u64 = 0
    while end < 2 * @slots.size and @slots[end / 2].y == @slots[first / 2].y {
      pending |= @unfollowed(end)
      end += 1
    }

    while pending != 0 {
      row = top_row(pending)
      pending = 0
      for half in first..end {
        var left = @unfollowed(half)
        while left & (first_row << row) != 0 {
          entry = @closed_entry(64 * half + masks.first_set_bit(left & (first_row << row)))
          found.push(Outline { points: @follow(entry), is_closed: true })
          left = @unfollowed(half)
        }

        pending |= left
      }
    }

    first = end
  }
}

inline fn Tracer.closed_entry(self, at: Size) -> Entry {
  Slot { x, y, .. } = @slots[at / tile_size]
  side: Side = if @steps[at] == step.toward(:right) { :bottom } else { :right }
  Entry { x: x + at % tile_size / height, y: y + at % height, side, at }
}

// Returns the first row that has a bit set in any of eight columns.
inline fn top_row(columns: u64) -> Int {
  four = columns | (columns >> 32)
  two = four | (four >> 16)
  masks.first_set_bit(two | (two >> 8))
}

// Returns a bit for each square in half of a tile, which is set if it has a piece to be followed.
inline fn Tracer.unfollowed(self, half: Size) -> u64 {
  steps = @steps.chunk(half, 64)
  masks.bitmask_x64(k => steps[k] != step.blank)
}

// Returns the points of the outline that starts here. One outline often has most of a level's
// points. It then keeps the list that they were written to, since a copy would add a third to the
// time. Any other is copied to a list of its own size.
simd fn Tracer.follow(edit self, start: Entry) -> List<Point> {
  if @room == 0 {
    @room = @pieces + 1
    @points.reserve_exact(@room)
  }

  @points.clear()
  walk(@grid, F64(@level), @moves, @slots, start, edit @steps, edit @points)
  @pieces -= @points.size - 1
  if @points.size <= @room / 2 { return copy @points }

  @room = 0
  @points.take()
}

// Follows an outline until it leaves the grid or is back at its start, and blanks its squares.
// Only steps decide where it goes, never coordinates, so points that coincide can't mislead it.
simd fn walk(
  grid: View,
  level: F64,
  moves: Moves,
  slots: [Slot],
  start: Entry,
  edit steps: [u8],
  edit points: List<Point>,
) {
  depths = grid.depths
  var at = start.at, previous = step.reversed(step.toward(start.side))
  var pen = Pen.new(start.x, start.y, grid.columns)
  points.push(pen.crossing(moves[step.toward(start.side)], depths, level))

  // The two rare cases are tested one after the other, and not together, so that each costs just
  // one mispredicted branch.
  loop {
    var exit = steps[at], other = step.blank
    if exit == step.saddle {
      parting = step.partings[previous][at % height]
      (exit, other) = (parting.exit, parting.other)
    }

    if exit == step.blank { return }
    steps[at] = other
    if exit >= step.far {
      at += slots[at / tile_size].jumps[at % 2]  // The top row is even, and the bottom one odd.
      exit -= step.far
    } else {
      at += Int(exit) - step.bias
    }

    points.push(pen.crossing(moves[exit], depths, level))
    pen.advance(moves[exit])
    previous = exit
  }
}

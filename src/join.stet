// Walks from one crossed square to the next, to join their crossings into outlines.
import masks
import ./classify { Slot, Squares, tile_size }
import ./grid { View }
import ./outline { Outline, Point }
import ./square { Corners, Side }
import ./step
import ./tiles { height, width }

// The place where an outline comes into a square. `at` is the index of the square's step.
data Entry { x: Int, y: Int, side: Side, at: Int }

// What leaving a square by one side comes to, relative to the square's top left sounding. `from`
// and `to` are the side's ends, with the top or left one first, so that both of its squares get the
// same point. `next` is the next square.
data Move {
  from: Int = 0,
  to: Int = 0,
  next: Int = 0,
  corner: Point = Point { x: 0.0, y: 0.0 },
  along: Point = Point { x: 0.0, y: 0.0 },
  onward: Point = Point { x: 0.0, y: 0.0 },
}

// `points` is scratch space, so that each outline is allocated once, at its final size.
type Tracer {
  grid: View,
  level: F32,
  slots: List<Slot>,
  steps: List<u8>,
  moves: [Move; 18],
  points: List<Point> = [],
}

// Returns the open outlines and then the closed ones, each in the order of their first squares.
pub fn outlines(grid: View, level: F32) -> List<Outline> {
  var found = List<Outline>()
  if grid.columns < 2 or grid.rows < 2 { return found }

  Squares { slots, steps } = Squares.new(grid, level)
  var tracer = Tracer { grid, level, slots, steps, moves: moves_in(grid.columns) }
  for entry in tracer.edge_entries() {
    found.push(Outline { points: tracer.follow(entry), is_closed: false })
  }

  tracer.add_closed_outlines(edit found)
  found
}

fn moves_in(columns: Size) -> [Move; 18] {
  var moves = [Move {}; 18]
  for side in Side.all {
    (x, y) = (Int(side is :right), Int(side is :bottom))
    (along_x, along_y) = if side is :top | :bottom { (1, 0) } else { (0, 1) }
    (next_x, next_y) = (x - Int(side is :left), y - Int(side is :top))
    moves[step.toward(side)] = Move {
      from: y * columns + x,
      to: (y + along_y) * columns + x + along_x,
      next: next_y * columns + next_x,
      corner: Point { x: F64(x), y: F64(y) },
      along: Point { x: F64(along_x), y: F64(along_y) },
      onward: Point { x: F64(next_x), y: F64(next_y) },
    }
  }

  moves
}

// Returns each place where an outline comes in across the edge of the grid, in order.
fn Tracer.edge_entries(self) -> List<Entry> {
  (last_x, last_y) = (@grid.columns - 2, @grid.rows - 2)
  var found = List<Entry>()
  for number in 1..@slots.size {
    Slot { x: left, y: top, .. } = @slots[number]
    (right, bottom) = (min(left + width - 1, last_x), min(top + height - 1, last_y))
    if left > right or top > bottom { continue }

    if top == 0 {
      for x in left..=right { @add_entry(number, x, top, :top, edit found) }
    }

    if right == last_x {
      for y in top..=bottom { @add_entry(number, right, y, :right, edit found) }
    }

    if bottom == last_y {
      for x in left..=right { @add_entry(number, x, bottom, :bottom, edit found) }
    }

    if left == 0 {
      for y in top..=bottom { @add_entry(number, left, y, :left, edit found) }
    }
  }

  // The sort is stable, so a square's sides stay in clockwise order.
  found.sort_by_int(entry => entry.y * @grid.columns + entry.x)
  found
}

// Adds a side of a square in the given slot, if an outline comes in there.
inline fn Tracer.add_entry(self, slot: Size, x: Size, y: Size, side: Side, edit to: List<Entry>) {
  depths = @grid.depths[y * @grid.columns + x..]
  corners = Corners {
    top_left: depths[0] > @level,
    top_right: depths[1] > @level,
    bottom_right: depths[@grid.columns + 1] > @level,
    bottom_left: depths[@grid.columns] > @level,
  }

  if corners.is_entry(side) {
    to.push(Entry { x, y, side, at: slot * tile_size + x % width * height + y % height })
  }
}

const first_row: u64 = 0x0101_0101_0101_0101

// Once the open outlines are done, the first crossed square that's left is the first of a closed
// one. That can't reach the square above or the one to the left, which come earlier, so it joins
// this square's bottom and right sides.
simd fn Tracer.add_closed_outlines(edit self, edit found: List<Outline>) {
  var first = 1
  while first < @slots.size {
    var end = first, pending: u64 = 0
    while end < @slots.size and @slots[end].y == @slots[first].y {
      pending |= @unfollowed(2 * end) | @unfollowed(2 * end + 1)
      end += 1
    }

    for row in 0..height {
      if pending & (first_row << row) == 0 { continue }
      for half in 2 * first..2 * end {
        loop {
          starts = @unfollowed(half) & (first_row << row)
          if starts == 0 { break }
          at = 64 * half + masks.first_set_bit(starts)
          slot = @slots[at / tile_size]
          side: Side = if @steps[at] % step.far == step.toward(:right) { :bottom } else { :right }
          entry = Entry { x: slot.x + at % tile_size / height, y: slot.y + row, side, at }
          found.push(Outline { points: @follow(entry), is_closed: true })
        }
      }
    }

    first = end
  }
}

inline fn Tracer.unfollowed(self, half: Size) -> u64 {
  steps = @steps.chunk(half, 64)
  masks.bitmask_x64(k => steps[k] != step.blank)
}

fn Tracer.follow(edit self, start: Entry) -> List<Point> {
  @points.clear()
  walk(@grid.depths, @grid.columns, F64(@level), @slots, @moves, start, edit @steps, edit @points)
  copy @points
}

// Follows an outline until it leaves the grid or is back at its start, and blanks its squares.
// Only steps decide where it goes, never coordinates, so points that coincide can't mislead it.
simd fn walk(
  depths: [F32],
  columns: Size,
  level: F64,
  slots: [Slot],
  moves: [Move; 18],
  start: Entry,
  edit steps: [u8],
  edit points: List<Point>,
) {
  var at = start.at, sounding = start.y * columns + start.x
  var place = Point { x: F64(start.x), y: F64(start.y) }
  var previous = step.reversed(step.toward(start.side))
  points.push(crossing(depths, level, sounding, place, moves[step.toward(start.side)]))

  loop {
    var exit = steps[at]
    if step.is_ordinary(exit) {
      steps[at] = step.blank
      at += Int(exit) - step.bias
    } else {
      if exit == step.blank { return }
      if exit == step.saddle {
        exit = step.through_saddle(previous)
        steps[at] = step.reversed(exit) + step.far
      } else {
        exit -= step.far
        steps[at] = step.blank
      }

      at = if exit == step.toward(:top) and at % height == 0 {
        slots[at / tile_size].above * tile_size + at % tile_size + (height - 1)
      } else if exit == step.toward(:bottom) and at % height == height - 1 {
        slots[at / tile_size].below * tile_size + at % tile_size - (height - 1)
      } else if exit == step.toward(:left) and place.x == 0.0 {
        0
      } else {
        at + Int(exit) - step.bias
      }
    }

    move = moves[exit]
    points.push(crossing(depths, level, sounding, place, move))
    sounding += move.next
    place = Point { x: place.x + move.onward.x, y: place.y + move.onward.y }
    previous = exit
  }
}

// Returns where the level crosses a side. The difference of two soundings could overflow an F32.
inline fn crossing(depths: [F32], level: F64, sounding: Int, place: Point, move: Move) -> Point {
  from = F64(depths[sounding + move.from])
  share = (level - from) / (F64(depths[sounding + move.to]) - from)
  Point {
    x: place.x + move.corner.x + share * move.along.x,
    y: place.y + move.corner.y + share * move.along.y,
  }
}

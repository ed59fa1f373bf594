// Walks from one crossed square to the next, to join their crossings into outlines.
part proofs/closed, proofs/starts, proofs/walk

import masks
import ./bed { Bed }
import ./classify { Slot, Squares, are_in_order, are_laid_out, is_square, tile_size, x_at, y_at }
import ./grid { View }
import ./model {
  Piece, adds_route, are_points, are_traced, beyond, has_no_loose_end, is_edge_done, is_inside,
  is_left, is_next_start, is_piece, is_under_way, next, starts_at_edge,
}
import ./outline { Interior, Outline, Point }
import ./pen {
  Moves, Pen, are_moves, moves_are_right, moves_in, sides_are_shared, square_is_in_reach,
}
import ./square { Corners, Side }
import ./step
import ./tiles { height, is_flat, width }

// The place where an outline comes into a square. `at` is the index of the square's step.
data Entry { x: Int, y: Int, side: Side, at: Int }

// The number of pieces in an outline.
type Length = Size where it >= 1

// `points` has room for `room` points, which is enough for an outline of all the `pieces` that are
// still to be followed. `drawn` is only for the proofs, and has the pieces that have been.
type Tracer {
  grid: View,
  level: F32,
  moves: Moves,
  slots: List<Slot>,
  steps: List<u8>,
  pieces: Size,
  points: List<Point> = [],
  room: Size = 0,
  drawn: ProofOnly<List<Piece>> = proof_only([]),
}
  claim @grid.columns >= 2 and @grid.rows >= 2 and are_moves(@moves, @grid.columns)
  claim are_laid_out(@grid.bed(@level), @slots) and has_no_loose_end(@grid.bed(@level), @drawn)
  claim are_steps_left(@grid.bed(@level), @slots, @drawn, @steps)
  claim @pieces == @steps.sum(step.pieces_in)

spec fn Tracer.bed(self) -> Bed { @grid.bed(@level) }

spec fn Entry.piece(self) -> Piece { Piece { x: @x, y: @y, entry: @side } }

// What a closed outline that starts here goes round. It has deep water on its right, so it sets off
// upward round a hollow, and to the left round a shoal.
fn Entry.interior(self) -> Interior {
  if @side is :bottom { :hollow } else { :shoal }
}

// Returns the open outlines and then the closed ones, each in the order of their first squares.
pub fn outlines(grid: View, level: F32) -> List<Outline> {
  spec bed = grid.bed(level)

  claim model.is_contour(bed, result)

  var found = List<Outline>()
  if grid.columns < 2 or grid.rows < 2 { return found }

  Squares { slots, steps, pieces } = Squares.new(grid, level)
  proof all_is_left_at_first(bed, slots, steps)
  proof no_steps_means_all_drawn(bed, slots, [], steps)
  if pieces == 0 { return found }

  var tracer = Tracer { grid, level, moves: moves_in(grid.columns), slots, steps, pieces }
  entries = tracer.edge_entries()
  for at, entry in entries {
    // The outlines so far are the model's first ones, and each has used up one entry.
    invariant are_traced(bed, tracer.drawn, found)
      and are_first_entries_drawn(tracer.drawn, entries, at)

    spec before = tracer.drawn
    proof edge_entry_is_next(bed, tracer.slots, before, entries, at)
    (points, unsure_lines) = tracer.follow(entry)
    found.push(Outline { points, is_closed: false, unsure_lines })
    proof edge_entry_is_drawn(
      bed,
      tracer.slots,
      before,
      tracer.drawn,
      entries,
      at,
      found[found.size - 1],
    )
  }

  tracer.add_closed_outlines(edit found)
  found
}

// Returns each place where an outline comes in across the edge of the grid, in order.
fn Tracer.edge_entries(self) -> List<Entry> {
  claim are_edge_entries(@bed(), @slots, result)

  (last_x, last_y) = (@grid.columns - 2, @grid.rows - 2)
  var found = List<Entry>()
  proof none_are_listed(@bed(), @slots)
  for number in 1..@slots.size {
    invariant are_listed(@bed(), @slots, found, number, 0, 0)

    Slot { x: left, y: top, .. } = @slots[number]
    (right, bottom) = (min(left + width - 1, last_x), min(top + height - 1, last_y))
    if left > right or top > bottom {
      proof slot_is_listed(@bed(), @slots, found, number, 0)
      continue
    }

    @add_entries(number, :top, top == 0, left, top, right - left + 1, edit found)
    @add_entries(number, :right, right == last_x, right, top, bottom - top + 1, edit found)
    @add_entries(number, :bottom, bottom == last_y, left, bottom, right - left + 1, edit found)
    @add_entries(number, :left, left == 0, left, top, bottom - top + 1, edit found)
  }

  spec unsorted = found
  prove every entry in found { 0 <= model.rank(@bed(), entry.piece()) < 1 << 51 } by {
    square_is_in_reach(@bed(), entry.x, entry.y)
  }

  found.sort_by_int(entry => 4 * (entry.y * @grid.columns + entry.x) + Int(entry.side))
  proof all_are_listed(@bed(), @slots, unsorted, found)
  found
}

// Adds the entries along one side of a slot's tile, which has `count` squares from `x` and `y` on.
inline fn Tracer.add_entries(
  self,
  slot: Size,
  side: Side,
  is_edge: Bool,
  x: Size,
  y: Size,
  count: Size,
  edit to: List<Entry>,
) {
  proved require is_edge_of_tile(@bed(), @slots, slot, x, y, side, if is_edge { count } else { 0 })
  proved require are_listed(@bed(), @slots, to, slot, Int(side), 0)
  claim are_listed(@bed(), @slots, to, slot, Int(side) + 1, 0)

  if not is_edge {
    proof side_is_listed(@bed(), @slots, to, slot, x, y, side, 0)
    return
  }

  (along_x, along_y) = if side is :top | :bottom { (1, 0) } else { (0, 1) }
  for k in 0..count {
    invariant are_listed(@bed(), @slots, to, slot, Int(side), k)

    spec before = to
    @add_entry(slot, x + k * along_x, y + k * along_y, side, edit to)
    proof square_is_listed(
      @bed(),
      @slots,
      before,
      to,
      slot,
      Piece { x: x + k * along_x, y: y + k * along_y, entry: side },
      k,
    )
  }

  proof side_is_listed(@bed(), @slots, to, slot, x, y, side, count)
}

// Adds a side of a square in the given slot, if an outline comes in there.
inline fn Tracer.add_entry(self, slot: Size, x: Size, y: Size, side: Side, edit to: List<Entry>) {
  proved require @bed().has_square(x, y) and slot < @slots.size
  claim adds_entry(@bed(), old to, to, slot, Piece { x, y, entry: side })

  depths = @grid.depths[y * @grid.columns + x..]
  corners = Corners {
    top_left: depths[0] > @level,
    top_right: depths[1] > @level,
    bottom_right: depths[@grid.columns + 1] > @level,
    bottom_left: depths[@grid.columns] > @level,
  }

  if corners.is_entry(side) {
    to.push(Entry { x, y, side, at: slot * tile_size + x % width * height + y % height })
  }
}

const first_row: u64 = 0x0101_0101_0101_0101

// Once the open outlines are done, the first crossed square that's left is the first of a closed
// one. That can't reach the square above or the one to the left, which come earlier, so it joins
// this square's bottom and right sides.
simd fn Tracer.add_closed_outlines(edit self, edit found: List<Outline>) {
  proved require are_traced(@bed(), @drawn, found) and is_edge_done(@bed(), @drawn)
  claim identical(@bed(), (old self).bed())
  claim are_traced(@bed(), @drawn, found) and model.is_all_drawn(@bed(), @drawn)

  spec bed = @bed()
  spec slots = @slots
  prove are_in_order(bed, slots)

  // Slot 0 is blank, so the search can start after its two halves.
  prove every at in 0..tile_size { @steps[at] == step.blank } by {
    blank_means_done(bed, slots, @drawn, @steps, at)
  }

  var first = 2
  while @pieces > 0 {
    invariant @is_closing(bed, slots, found)
      and 2 <= first <= 2 * slots.size
      and is_blank_before(@steps, first)
    decreases 2 * @slots.size - first

    // `first` and `end` count halves of tiles, and cover what's left of one band.
    spec at_first = first
    proof some_step_is_left(@steps, first)
    while @unfollowed(first) == 0 {
      invariant at_first <= first < 2 * slots.size and is_blank_before(@steps, first)
      decreases 2 * slots.size - first

      first += 1
      proof some_step_is_left(@steps, first)
    }

    var end = first + 1, pending = @unfollowed(first)
    while end < 2 * @slots.size and @slots[end / 2].y == @slots[first / 2].y {
      invariant first < end <= 2 * slots.size and are_pending(@steps, first, end, pending)

      pending |= @unfollowed(end)
      end += 1
    }

    for row in 0..height {
      invariant @is_closing(bed, slots, found) and is_blank_before(@steps, first)
      invariant are_pending(@steps, first, end, pending) and is_below(pending, row)

      if pending & (first_row << row) == 0 { continue }

      prove are_rows_done(@steps, first, end, row)
      pending = 0
      for half in first..end {
        invariant @is_closing(bed, slots, found) and is_blank_before(@steps, first)
        invariant are_rows_done(@steps, first, end, row)

        // `pending` gathers what's left in the halves so far, all of which is in lower rows.
        invariant are_pending(@steps, first, half, pending) and is_below(pending, row + 1)

        var left = @unfollowed(half)
        while left & (first_row << row) != 0 {
          invariant @is_closing(bed, slots, found) and is_blank_before(@steps, first)
          decreases @pieces

          at = 64 * half + masks.first_set_bit(left & (first_row << row))
          proof step_is_first(bed, slots, @steps, first, end, half, row, pending, left)
          entry = @closed_entry(at)

          (points, unsure_lines) = @follow(entry)
          found.push(Outline { points, is_closed: true, unsure_lines, interior: entry.interior() })
          left = @unfollowed(half)
        }

        proof half_is_done(@steps, first, end, half, row, pending, left)
        pending |= left
      }
    }

    first = end
  }

  proof no_steps_means_all_drawn(bed, slots, @drawn, @steps)
}

inline fn Tracer.closed_entry(self, at: Size) -> Entry {
  proved require is_edge_done(@bed(), @drawn) and is_first_step(@slots, @steps, at)
  claim is_next_start(@bed(), @drawn, result.piece()) and not starts_at_edge(@bed(), result.piece())
  claim is_index_of(@bed(), @slots, result.at, result.piece())
  claim model.interior(@bed(), result.piece()) == result.interior()

  proof first_step_is_next(@bed(), @slots, @drawn, @steps, at)
  Slot { x, y, .. } = @slots[at / tile_size]
  side: Side = if @steps[at] == step.toward(:right) { :bottom } else { :right }
  Entry { x: x + at % tile_size / height, y: y + at % height, side, at }
}

// Returns a bit for each square in half of a tile, which is set if it has a piece to be followed.
inline fn Tracer.unfollowed(self, half: Size) -> u64 {
  proved require half < 2 * @slots.size
  claim is_mask_of(@steps, half, result)

  steps = @steps.chunk(half, 64)
  masks.bitmask_x64(k => steps[k] != step.blank)
}

// Returns the points and unsure lines of the outline that starts here. One outline often has most
// of a level's points. It then keeps the list that they were written to, since a copy would add a
// third to the time. Any other is copied to a list of its own size.
simd fn Tracer.follow(edit self, start: Entry) -> (List<Point>, List<Size>) {
  proved require is_next_start(@bed(), @drawn, start.piece())
  proved require is_index_of(@bed(), @slots, start.at, start.piece())
  claim identical(@bed(), (old self).bed()) and @slots == old @slots
  claim adds_route(@bed(), old @drawn, @drawn, start.piece(), result.0, result.1)
  claim are_fewer(@steps, old @steps)
  claim @pieces < old @pieces
  claim if is_edge_done(@bed(), old @drawn) { is_edge_done(@bed(), @drawn) }

  spec bed = @bed()
  if @room == 0 {
    @room = @pieces + 1
    @points.reserve_exact(@room)
  }

  @points.clear()

  // Each call gets its own copy of the loop, so a grid without gaps never tests for one.
  unsure_lines = if @grid.has_gaps {
    walk(
      @grid,
      true,
      @level,
      @moves,
      @slots,
      start,
      @pieces,
      edit @steps,
      edit @points,
      edit @drawn,
    )
  } else {
    walk(
      @grid,
      false,
      @level,
      @moves,
      @slots,
      start,
      @pieces,
      edit @steps,
      edit @points,
      edit @drawn,
    )
  }

  length: Length = @points.size - 1
  @pieces -= length
  if @points.size <= @room / 2 { return (copy @points, unsure_lines) }

  @room = 0
  (@points.take(), unsure_lines)
}

// Follows an outline until it leaves the grid or is back at its start, and blanks its squares.
// Only steps decide where it goes, never coordinates, so points that coincide can't mislead it.
// Returns the numbers of its unsure lines.
inline fn walk(
  grid: View,
  has_gaps: Bool,
  level: F32,
  moves: Moves,
  slots: [Slot],
  start: Entry,
  pieces: Size,
  edit steps: [u8],
  edit points: List<Point>,
  edit drawn: ProofOnly<List<Piece>>,
) -> List<Size> {
  spec bed = grid.bed(level)

  proved require has_gaps == grid.has_gaps
  proved require are_moves(moves, grid.columns) and are_laid_out(bed, slots)
  proved require are_steps_left(bed, slots, drawn, steps) and has_no_loose_end(bed, drawn)
  proved require is_next_start(bed, drawn, start.piece())
    and is_index_of(bed, slots, start.at, start.piece())
  proved require points.is_empty() and pieces == steps.sum(step.pieces_in)
  claim adds_route(bed, old drawn, drawn, start.piece(), points, result)
  claim are_steps_left(bed, slots, drawn, steps) and has_no_loose_end(bed, drawn)
  claim steps.sum(step.pieces_in) == (old steps).sum(step.pieces_in) - (points.size - 1)
  claim are_fewer(steps, old steps)

  spec var route: List<Piece> = []
  spec var reached = start.piece()

  (depths, wide_level) = (grid.depths, F64(level))
  var at = start.at, previous = step.reversed(step.toward(start.side))
  var pen = Pen.new(start.x, start.y, grid.columns), unsure = List<Size>()
  proof moves_are_right(bed, moves, pen, start.x, start.y, start.side)
  proof sides_are_shared(bed, reached)
  points.push(pen.crossing(moves[step.toward(start.side)], depths, has_gaps, wide_level))

  // The two rare cases are tested one after the other, and not together, so that each costs just
  // one mispredicted branch. Counting the pieces shows that it ends, as `must terminate` needs.
  for count in 0..pieces {
    // `route` has the pieces that this outline has drawn, and `reached` is the one at `at`.
    invariant is_under_way(bed, drawn, start.piece(), route, reached)
    invariant are_steps_left(bed, slots, drawn + route, steps) and are_fewer(steps, old steps)
    invariant is_index_of(bed, slots, at, reached) and pen.is_at(reached.x, reached.y, grid.columns)
    invariant previous == step.reversed(step.toward(reached.entry))
    invariant are_points(bed, start.piece(), route, points)
      and unsure == model.unsure_lines(bed, route)
    invariant steps.sum(step.pieces_in) == pieces - count and route.size == count

    spec side = model.exit(bed, reached)
    prove if is_left(bed, drawn + route, reached) {
      is_taken(bed, slots, drawn + route, steps, at, reached)
    } by {
      piece_is_taken(bed, slots, drawn + route, steps, at, reached)
    }

    var exit = steps[at], other = step.blank
    if exit == step.saddle {
      parting = step.partings[previous][at % height]
      (exit, other) = (parting.exit, parting.other)
    }

    prove step.Parting { exit, other } == parting_of(steps[at], reached.entry, at % height)
    if exit == step.blank { break }

    prove if not is_left(bed, drawn + route, reached) { steps[at] == step.blank } by {
      walk_stops(bed, slots, drawn, start.piece(), route, reached, steps, at)
    }

    prove is_left(bed, drawn + route, reached)
    prove exit == step.in_row(step.toward(side), at % height)
    proof steps_lead_next_door(bed, slots, at, reached)
    spec following = index_beyond(slots, at, side)
    steps[at] = other
    if exit >= step.far {
      at += slots[at / tile_size].jumps[at % 2]  // The top row is even, and the bottom one odd.
      exit -= step.far
    } else {
      at += Int(exit) - step.bias
    }

    prove at == following and exit == step.toward(side)
    proof moves_are_right(bed, moves, pen, reached.x, reached.y, side)
    points.push(pen.crossing(moves[exit], depths, has_gaps, wide_level))
    if has_gaps and grid.is_unsurveyed(pen.sounding) { unsure.push(count) }
    pen.advance(moves[exit])
    previous = exit

    proof model.goes_on(bed, drawn, start.piece(), route, reached)
    spec route = route + [reached]
    spec reached = next(bed, reached)
  }

  prove not is_left(bed, drawn + route, reached) by {
    blank_means_done(bed, slots, drawn + route, steps, at)
  }

  proof model.ends_well(bed, drawn, start.piece(), route, reached)
  proof model.route_leaves_no_loose_end(bed, drawn, route)
  drawn = proof_only(drawn + route)
  unsure
}

// Walks from one crossed square to the next, to join their crossings into an outline.
part proofs/walk

import ./bed { Bed }
import ./classify { Slot, Squares, are_in_order, are_laid_out, is_square, tile_size, x_at, y_at }
import ./grid { View }
import ./model {
  Piece, adds_route, are_points, are_traced, beyond, has_no_loose_end, is_edge_done, is_inside,
  is_left, is_next_start, is_piece, is_under_way, next, starts_at_edge,
}
import ./outline { Interior, Outline, Point }
import ./pen { Moves, Pen, are_moves, moves_are_right, moves_in, sides_are_shared }
import ./square { Corners, Side }
import ./step
import ./tiles { height, is_flat, width }

// The place where an outline comes into a square. `at` is the index of the square's step.
pub data Entry { x: Int, y: Int, side: Side, at: Int }

pub spec fn Entry.piece(self) -> Piece { Piece { x: @x, y: @y, entry: @side } }

// The number of pieces in an outline.
type Length = Size where it >= 1

// `points` has room for `room` points, which is enough for an outline of all the `pieces` that are
// still to be followed. `drawn` is only for the proofs, and has the pieces that have been.
pub type Tracer {
  pub readonly grid: View,
  pub readonly level: F32,
  moves: Moves,
  pub readonly slots: List<Slot>,
  pub readonly steps: List<u8>,
  pub readonly pieces: Size,
  points: List<Point> = [],
  room: Size = 0,
  pub readonly drawn: ProofOnly<List<Piece>> = proof_only([]),
}
  claim @grid.columns >= 2 and @grid.rows >= 2 and are_moves(@moves, @grid.columns)
  claim are_laid_out(@grid.bed(@level), @slots) and has_no_loose_end(@grid.bed(@level), @drawn)
  claim are_steps_left(@grid.bed(@level), @slots, @drawn, @steps)
  claim @pieces == @steps.sum(step.pieces_in)

pub spec fn Tracer.bed(self) -> Bed { @grid.bed(@level) }

pub inline fn Tracer.new(grid: View, level: F32, take squares: Squares) -> Tracer {
  proved require grid.columns >= 2 and grid.rows >= 2 and squares.describe(grid.bed(level))
  claim identical(result.bed(), grid.bed(level)) and result.drawn == []

  Squares { slots, steps, pieces } = take squares
  proof all_is_left_at_first(grid.bed(level), slots, steps)
  Tracer { grid, level, moves: moves_in(grid.columns), slots, steps, pieces }
}

// Adds the outline that starts here, which is closed if it has an interior.
pub inline fn Tracer.add_outline(
  edit self,
  start: Entry,
  interior: Interior?,
  edit found: List<Outline>,
) {
  proved require are_traced(@bed(), @drawn, found) and is_next_start(@bed(), @drawn, start.piece())
  proved require is_index_of(@bed(), @slots, start.at, start.piece())
  proved require interior == model.interior(@bed(), start.piece())
  claim are_traced(@bed(), @drawn, found)

  Trail { points, unsure_lines } = @follow(start)
  found.push(Outline { points, is_closed: interior is not none, unsure_lines, interior })
}

// What following an outline finds out. This comes back from a call in registers. A whole Outline
// doesn't, and returning one cost about 5% on a bed of pure noise.
data Trail { points: List<Point>, unsure_lines: List<Size> }

// Follows the outline that starts here, in room that's kept from one outline to the next.
simd fn Tracer.follow(edit self, start: Entry) -> Trail {
  proved require is_next_start(@bed(), @drawn, start.piece())
  proved require is_index_of(@bed(), @slots, start.at, start.piece())
  claim identical(@bed(), (old self).bed()) and @slots == old @slots
  claim adds_route(@bed(), old @drawn, @drawn, start.piece(), result.points, result.unsure_lines)
  claim are_fewer(@steps, old @steps)
  claim @pieces < old @pieces
  claim if is_edge_done(@bed(), old @drawn) { is_edge_done(@bed(), @drawn) }

  if @room == 0 {
    @room = @pieces + 1
    @points.reserve_exact(@room)
  }

  // The list is moved out for the walk, so that its size can stay in a register.
  var points = @points.take()
  points.clear()

  // Each call gets its own copy of the loop, so a grid without gaps never tests for one.
  unsure_lines = if @grid.has_gaps {
    @walk(start, true, edit points)
  } else {
    @walk(start, false, edit points)
  }

  // One outline often has most of a level's points. It then keeps the list that they were written
  // to, since a copy would add a third to the time. Any other is copied to a list of its own size.
  if points.size > @room / 2 {
    @room = 0
    return Trail { points, unsure_lines }
  }

  swap(edit @points, edit points)
  Trail { points: copy @points, unsure_lines }
}

// Follows an outline until it leaves the grid or is back at its start, and blanks its squares.
// Only steps decide where it goes, never coordinates, so points that coincide can't mislead it.
// Leaves the outline in `points`, and returns the numbers of its unsure lines.
inline fn Tracer.walk(
  edit self,
  start: Entry,
  has_gaps: Bool,
  edit points: List<Point>,
) -> List<Size> {
  proved require has_gaps == @grid.has_gaps and points.is_empty()
  proved require is_next_start(@bed(), @drawn, start.piece())
  proved require is_index_of(@bed(), @slots, start.at, start.piece())
  claim identical(@bed(), (old self).bed()) and @slots == old @slots
  claim adds_route(@bed(), old @drawn, @drawn, start.piece(), points, result)
  claim @pieces == old @pieces - (points.size - 1)
  claim are_fewer(@steps, old @steps)

  spec bed = @bed()
  spec drawn = @drawn
  spec var route: List<Piece> = []
  spec var reached = start.piece()

  // With names of their own, these stay in registers while the loop writes to the steps.
  (grid, slots, pieces) = (@grid, @slots[..], @pieces)
  (depths, wide_level) = (grid.depths, F64(@level))
  edit steps = @steps[..]

  var at = start.at, previous = step.reversed(step.toward(start.side))
  var pen = Pen.new(start.x, start.y, grid.columns), unsure = List<Size>()
  proof moves_are_right(bed, @moves, pen, start.x, start.y, start.side)
  proof sides_are_shared(bed, reached)
  points.push(pen.crossing(@moves[step.toward(start.side)], depths, has_gaps, wide_level))

  // The two rare cases are tested one after the other, and not together, so that each costs just
  // one mispredicted branch. Counting the pieces shows that it ends, as `must terminate` needs.
  for count in 0..pieces {
    // `route` has the pieces that this outline has drawn, and `reached` is the one at `at`.
    invariant is_under_way(bed, drawn, start.piece(), route, reached)
    invariant are_steps_left(bed, slots, drawn + route, steps) and are_fewer(steps, old @steps)
    invariant is_index_of(bed, slots, at, reached) and pen.is_at(reached.x, reached.y, grid.columns)
    invariant previous == step.reversed(step.toward(reached.entry))
    invariant are_points(bed, start.piece(), route, points)
      and unsure == model.unsure_lines(bed, route)
    invariant steps.sum(step.pieces_in) == pieces - count and route.size == count

    spec side = model.exit(bed, reached)
    prove if is_left(bed, drawn + route, reached) {
      is_taken(bed, slots, drawn + route, steps, at, reached)
    } by {
      piece_is_taken(bed, slots, drawn + route, steps, at, reached)
    }

    var exit = steps[at], other = step.blank
    if exit == step.saddle {
      parting = step.partings[previous][at % height]
      (exit, other) = (parting.exit, parting.other)
    }

    prove step.Parting { exit, other } == parting_of(steps[at], reached.entry, at % height)
    if exit == step.blank { break }

    prove if not is_left(bed, drawn + route, reached) { steps[at] == step.blank } by {
      walk_stops(bed, slots, drawn, start.piece(), route, reached, steps, at)
    }

    prove is_left(bed, drawn + route, reached)
    prove exit == step.in_row(step.toward(side), at % height)
    proof steps_lead_next_door(bed, slots, at, reached)
    spec following = index_beyond(slots, at, side)
    steps[at] = other
    if exit >= step.far {
      at += slots[at / tile_size].jumps[at % 2]  // The top row is even, and the bottom one odd.
      exit -= step.far
    } else {
      at += Int(exit) - step.bias
    }

    prove at == following and exit == step.toward(side)
    proof moves_are_right(bed, @moves, pen, reached.x, reached.y, side)
    points.push(pen.crossing(@moves[exit], depths, has_gaps, wide_level))
    if has_gaps and grid.is_unsurveyed(pen.sounding) { unsure.push(count) }
    pen.advance(@moves[exit])
    previous = exit

    proof model.goes_on(bed, drawn, start.piece(), route, reached)
    spec route = route + [reached]
    spec reached = next(bed, reached)
  }

  prove not is_left(bed, drawn + route, reached) by {
    blank_means_done(bed, slots, drawn + route, steps, at)
  }

  proof model.ends_well(bed, drawn, start.piece(), route, reached)
  proof model.route_leaves_no_loose_end(bed, drawn, route)
  length: Length = points.size - 1
  @pieces -= length
  @drawn = proof_only(drawn + route)
  unsure
}

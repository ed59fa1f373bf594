// Searches the squares that the open outlines have left, and has each closed one followed.
part proofs/closed

import masks
import ./bed { Bed }
import ./classify { Slot, are_in_order, are_laid_out, tile_size, x_at, y_at }
import ./model {
  Piece, are_traced, has_no_loose_end, is_all_drawn, is_edge_done, is_left, is_next_start,
  starts_at_edge,
}
import ./outline { Interior, Outline }
import ./square { Side }
import ./step
import ./tiles { height }
import ./tracer {
  Entry, Tracer, are_steps_left, blank_means_done, entries_left, index_of, is_index_of,
  no_steps_means_all_drawn, piece_is_stored, step_for,
}

// The search reads the steps half a tile at a time, since a u64 has a bit for each square in one.
// `first`, `end` and `half` always count such halves, from the start of slot 0.
const half_size = 64
const halves_per_tile = tile_size / half_size

// The bits of a half that stand for its top row.
const first_row: u64 = 0x0101_0101_0101_0101

// Adds the closed outlines, in the order of their first squares.
pub simd fn add_outlines(edit tracer: Tracer, edit found: List<Outline>) {
  proved require is_closing(tracer, tracer.bed(), tracer.slots, found)
  claim identical(tracer.bed(), (old tracer).bed())
  claim are_traced(tracer.bed(), tracer.drawn, found) and is_all_drawn(tracer.bed(), tracer.drawn)

  spec halves = halves_per_tile * tracer.slots.size

  // Slot 0 is blank, so the search can start after it.
  prove every at in 0..tile_size { tracer.steps[at] == step.blank } by {
    blank_means_done(tracer.bed(), tracer.slots, tracer.drawn, tracer.steps, at)
  }

  var first = halves_per_tile
  while tracer.pieces > 0 {
    // Nothing is left before `first`, so the next outline starts in its band or a later one.
    invariant is_closing(tracer, (old tracer).bed(), (old tracer).slots, found)
    invariant halves_per_tile <= first <= halves and is_blank_before(tracer.steps, first)
    decreases halves - first

    proof some_step_is_left(tracer.steps, first)
    if unfollowed(tracer, first) == 0 {
      first += 1
    } else {
      first = add_band(edit tracer, first, edit found)
    }
  }

  proof no_steps_means_all_drawn(tracer.bed(), tracer.slots, tracer.drawn, tracer.steps)
}

// Adds the outlines that start in what's left of a band, row by row. Returns where the band ends.
inline fn add_band(edit tracer: Tracer, first: Int, edit found: List<Outline>) -> Int {
  proved require is_closing(tracer, tracer.bed(), tracer.slots, found)
  proved require is_blank_before(tracer.steps, first)
  proved require halves_per_tile <= first < halves_per_tile * tracer.slots.size
  claim is_closing(tracer, (old tracer).bed(), (old tracer).slots, found)
  claim first < result <= halves_per_tile * tracer.slots.size
  claim is_blank_before(tracer.steps, result)

  // `pending` is all the halves' bits together, which tells what rows can be passed over.
  (band, halves) = (tracer.slots[first / halves_per_tile].y, halves_per_tile * tracer.slots.size)
  var end = first + 1, pending = unfollowed(tracer, first)
  while end < halves and tracer.slots[end / halves_per_tile].y == band {
    // The halves so far are all in the band, and `pending` has their bits.
    invariant first < end <= halves and are_pending(tracer.steps, first, end, pending)
    invariant every half in first..end { tracer.slots[half / halves_per_tile].y == band }
    decreases halves - end

    pending |= unfollowed(tracer, end)
    end += 1
  }

  spec bed = tracer.bed()
  spec slots = tracer.slots

  // The prover finds this step and many of these invariants by itself here, but too slowly in a
  // program that imports the package. slow/import.sh checks that.
  prove is_rest_of_band(slots, first, end)
  for row in 0..height {
    // The rows above this one are done.
    invariant is_closing(tracer, bed, slots, found) and is_blank_before(tracer.steps, first)
    invariant are_pending(tracer.steps, first, end, pending) and is_below(pending, row)

    if pending & (first_row << row) != 0 {
      pending = add_row(edit tracer, first, end, row, edit found)
    }
  }

  end
}

// Adds the outlines that start in one row of a band, from left to right. Returns the bits of all
// that may be left in those halves, which is in lower rows.
inline fn add_row(
  edit tracer: Tracer,
  first: Int,
  end: Int,
  row: Int,
  edit found: List<Outline>,
) -> u64 {
  proved require is_closing(tracer, tracer.bed(), tracer.slots, found)
  proved require is_rest_of_band(tracer.slots, first, end)
  proved require 0 <= row < height and is_at_row(tracer.steps, first, end, row)
  claim is_closing(tracer, (old tracer).bed(), (old tracer).slots, found)
  claim is_blank_before(tracer.steps, first)
  claim are_pending(tracer.steps, first, end, result) and is_below(result, row + 1)

  spec bed = tracer.bed()
  spec slots = tracer.slots
  var pending: u64 = 0
  for half in first..end {
    // `pending` gathers what's left in the halves so far, all of which is in lower rows.
    invariant is_closing(tracer, bed, slots, found) and is_at_row(tracer.steps, first, end, row)
    invariant are_pending(tracer.steps, first, half, pending) and is_below(pending, row + 1)

    var left = unfollowed(tracer, half)
    while left & (first_row << row) != 0 {
      // An outline only blanks squares, so the search never has to go back.
      invariant is_closing(tracer, bed, slots, found) and is_at_row(tracer.steps, first, end, row)
      invariant are_pending(tracer.steps, first, half, pending)
      invariant is_mask_of(tracer.steps, half, left)
      decreases tracer.pieces

      at = half_size * half + masks.first_set_bit(left & (first_row << row))
      proof step_is_first(bed, slots, tracer.steps, first, end, half, row, pending, left)
      entry = closed_entry(tracer, at)
      tracer.add_outline(entry, interior_from(entry), edit found)
      left = unfollowed(tracer, half)
    }

    proof half_is_done(tracer.steps, first, end, half, row, pending, left)
    pending |= left
  }

  pending
}

// Once the open outlines are done, the first crossed square that's left is the first of a closed
// one. That can't reach the square above or the one to the left, which come earlier, so it joins
// this square's bottom and right sides.
inline fn closed_entry(tracer: Tracer, at: Size) -> Entry {
  proved require is_edge_done(tracer.bed(), tracer.drawn)
    and is_first_step(tracer.slots, tracer.steps, at)
  claim is_next_start(tracer.bed(), tracer.drawn, result.piece())
    and not starts_at_edge(tracer.bed(), result.piece())
  claim is_index_of(tracer.bed(), tracer.slots, result.at, result.piece())
  claim model.interior(tracer.bed(), result.piece()) == interior_from(result)

  proof first_step_is_next(tracer.bed(), tracer.slots, tracer.drawn, tracer.steps, at)
  Slot { x, y, .. } = tracer.slots[at / tile_size]
  side: Side = if tracer.steps[at] == step.toward(:right) { :bottom } else { :right }
  Entry { x: x + at % tile_size / height, y: y + at % height, side, at }
}

// What a closed outline that starts here goes round. It has deep water on its right, so it sets off
// upward round a hollow, and to the left round a shoal.
fn interior_from(start: Entry) -> Interior {
  if start.side is :bottom { :hollow } else { :shoal }
}

// Returns a bit for each square in half of a tile, which is set if it has a piece to be followed.
inline fn unfollowed(tracer: Tracer, half: Size) -> u64 {
  proved require half < halves_per_tile * tracer.slots.size
  claim is_mask_of(tracer.steps, half, result)

  steps = tracer.steps.chunk(half, half_size)
  masks.bitmask_x64(k => steps[k] != step.blank)
}

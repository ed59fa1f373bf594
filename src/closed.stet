// Searches the squares that the open outlines have left, and has each closed one followed.
part proofs/closed

import masks
import ./bed { Bed }
import ./classify { Slot, are_in_order, are_laid_out, tile_size, x_at, y_at }
import ./model {
  Piece, are_traced, has_no_loose_end, is_edge_done, is_left, is_next_start, starts_at_edge,
}
import ./outline { Interior, Outline }
import ./square { Side }
import ./step
import ./tiles { height }
import ./tracer {
  Entry, Tracer, are_steps_left, blank_means_done, entries_left, index_of, is_index_of,
  no_steps_means_all_drawn, piece_is_stored, step_for,
}

const first_row: u64 = 0x0101_0101_0101_0101

// Once the open outlines are done, the first crossed square that's left is the first of a closed
// one. That can't reach the square above or the one to the left, which come earlier, so it joins
// this square's bottom and right sides.
pub simd fn add_outlines(edit tracer: Tracer, edit found: List<Outline>) {
  proved require are_traced(tracer.bed(), tracer.drawn, found)
    and is_edge_done(tracer.bed(), tracer.drawn)
  claim identical(tracer.bed(), (old tracer).bed())
  claim are_traced(tracer.bed(), tracer.drawn, found)
    and model.is_all_drawn(tracer.bed(), tracer.drawn)

  spec bed = tracer.bed()
  spec slots = tracer.slots
  prove are_in_order(bed, slots)

  // Slot 0 is blank, so the search can start after its two halves.
  prove every at in 0..tile_size { tracer.steps[at] == step.blank } by {
    blank_means_done(bed, slots, tracer.drawn, tracer.steps, at)
  }

  var first = 2
  while tracer.pieces > 0 {
    invariant is_closing(tracer, bed, slots, found)
      and 2 <= first <= 2 * slots.size
      and is_blank_before(tracer.steps, first)
    decreases 2 * tracer.slots.size - first

    // `first` and `end` count halves of tiles, and cover what's left of one band.
    spec at_first = first
    proof some_step_is_left(tracer.steps, first)
    while unfollowed(tracer, first) == 0 {
      invariant at_first <= first < 2 * slots.size and is_blank_before(tracer.steps, first)
      decreases 2 * slots.size - first

      first += 1
      proof some_step_is_left(tracer.steps, first)
    }

    var end = first + 1, pending = unfollowed(tracer, first)
    while end < 2 * tracer.slots.size and tracer.slots[end / 2].y == tracer.slots[first / 2].y {
      invariant first < end <= 2 * slots.size and are_pending(tracer.steps, first, end, pending)

      pending |= unfollowed(tracer, end)
      end += 1
    }

    for row in 0..height {
      invariant is_closing(tracer, bed, slots, found) and is_blank_before(tracer.steps, first)
      invariant are_pending(tracer.steps, first, end, pending) and is_below(pending, row)

      if pending & (first_row << row) == 0 { continue }

      prove are_rows_done(tracer.steps, first, end, row)
      pending = 0
      for half in first..end {
        invariant is_closing(tracer, bed, slots, found) and is_blank_before(tracer.steps, first)
        invariant are_rows_done(tracer.steps, first, end, row)

        // `pending` gathers what's left in the halves so far, all of which is in lower rows.
        invariant are_pending(tracer.steps, first, half, pending) and is_below(pending, row + 1)

        var left = unfollowed(tracer, half)
        while left & (first_row << row) != 0 {
          invariant is_closing(tracer, bed, slots, found) and is_blank_before(tracer.steps, first)
          decreases tracer.pieces

          at = 64 * half + masks.first_set_bit(left & (first_row << row))
          proof step_is_first(bed, slots, tracer.steps, first, end, half, row, pending, left)
          entry = closed_entry(tracer, at)
          tracer.add_outline(entry, interior_from(entry), edit found)
          left = unfollowed(tracer, half)
        }

        proof half_is_done(tracer.steps, first, end, half, row, pending, left)
        pending |= left
      }
    }

    first = end
  }

  proof no_steps_means_all_drawn(bed, slots, tracer.drawn, tracer.steps)
}

inline fn closed_entry(tracer: Tracer, at: Size) -> Entry {
  proved require is_edge_done(tracer.bed(), tracer.drawn)
    and is_first_step(tracer.slots, tracer.steps, at)
  claim is_next_start(tracer.bed(), tracer.drawn, result.piece())
    and not starts_at_edge(tracer.bed(), result.piece())
  claim is_index_of(tracer.bed(), tracer.slots, result.at, result.piece())
  claim model.interior(tracer.bed(), result.piece()) == interior_from(result)

  proof first_step_is_next(tracer.bed(), tracer.slots, tracer.drawn, tracer.steps, at)
  Slot { x, y, .. } = tracer.slots[at / tile_size]
  side: Side = if tracer.steps[at] == step.toward(:right) { :bottom } else { :right }
  Entry { x: x + at % tile_size / height, y: y + at % height, side, at }
}

// What a closed outline that starts here goes round. It has deep water on its right, so it sets off
// upward round a hollow, and to the left round a shoal.
fn interior_from(start: Entry) -> Interior {
  if start.side is :bottom { :hollow } else { :shoal }
}

// Returns a bit for each square in half of a tile, which is set if it has a piece to be followed.
inline fn unfollowed(tracer: Tracer, half: Size) -> u64 {
  proved require half < 2 * tracer.slots.size
  claim is_mask_of(tracer.steps, half, result)

  steps = tracer.steps.chunk(half, 64)
  masks.bitmask_x64(k => steps[k] != step.blank)
}

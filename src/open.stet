// Finds where outlines come in across the edge of the grid, and has each one followed.
part proofs/open

import ./bed { Bed }
import ./classify { Slot, are_in_order, are_laid_out, tile_size }
import ./model {
  Piece, adds_route, are_traced, is_edge_done, is_inside, is_next_start, is_piece, starts_at_edge,
}
import ./outline { Outline }
import ./pen { square_is_in_reach }
import ./square { Corners, Side }
import ./tiles { height, width }
import ./tracer { Entry, Tracer, is_index_of, piece_is_stored, slot_at }

// Adds the open outlines, in the order of their first squares.
pub inline fn add_outlines(edit tracer: Tracer, edit found: List<Outline>) {
  proved require tracer.drawn == [] and found.is_empty()
  claim identical(tracer.bed(), (old tracer).bed())
  claim are_traced(tracer.bed(), tracer.drawn, found) and is_edge_done(tracer.bed(), tracer.drawn)

  spec bed = tracer.bed()
  entries = edge_entries(tracer)
  for at, entry in entries {
    // The outlines so far are the model's first ones, and each has used up one entry.
    invariant are_traced(bed, tracer.drawn, found)
      and are_first_entries_drawn(tracer.drawn, entries, at)

    spec before = tracer.drawn
    proof edge_entry_is_next(bed, tracer.slots, before, entries, at)
    tracer.add_outline(entry, none, edit found)
    proof edge_entry_is_drawn(
      bed,
      tracer.slots,
      before,
      tracer.drawn,
      entries,
      at,
      found[found.size - 1],
    )
  }
}

// Returns each place where an outline comes in across the edge of the grid, in order.
fn edge_entries(tracer: Tracer) -> List<Entry> {
  claim are_edge_entries(tracer.bed(), tracer.slots, result)

  (last_x, last_y) = (tracer.grid.columns - 2, tracer.grid.rows - 2)
  var found = List<Entry>()
  proof none_are_listed(tracer.bed(), tracer.slots)
  for number in 1..tracer.slots.size {
    invariant are_listed(tracer.bed(), tracer.slots, found, number, 0, 0)

    Slot { x: left, y: top, .. } = tracer.slots[number]
    (right, bottom) = (min(left + width - 1, last_x), min(top + height - 1, last_y))
    if left > right or top > bottom {
      proof slot_is_listed(tracer.bed(), tracer.slots, found, number, 0)
      continue
    }

    add_entries(tracer, number, :top, top == 0, left, top, right - left + 1, edit found)
    add_entries(tracer, number, :right, right == last_x, right, top, bottom - top + 1, edit found)
    add_entries(
      tracer,
      number,
      :bottom,
      bottom == last_y,
      left,
      bottom,
      right - left + 1,
      edit found,
    )
    add_entries(tracer, number, :left, left == 0, left, top, bottom - top + 1, edit found)
  }

  spec unsorted = found
  prove every entry in found { 0 <= model.rank(tracer.bed(), entry.piece()) < 1 << 51 } by {
    square_is_in_reach(tracer.bed(), entry.x, entry.y)
  }

  found.sort_by_int(entry => 4 * (entry.y * tracer.grid.columns + entry.x) + Int(entry.side))
  proof all_are_listed(tracer.bed(), tracer.slots, unsorted, found)
  found
}

// Adds the entries along one side of a slot's tile, which has `count` squares from `x` and `y` on.
inline fn add_entries(
  tracer: Tracer,
  slot: Size,
  side: Side,
  is_edge: Bool,
  x: Size,
  y: Size,
  count: Size,
  edit to: List<Entry>,
) {
  proved require is_edge_of_tile(
    tracer.bed(),
    tracer.slots,
    slot,
    x,
    y,
    side,
    if is_edge { count } else { 0 },
  )
  proved require are_listed(tracer.bed(), tracer.slots, to, slot, Int(side), 0)
  claim are_listed(tracer.bed(), tracer.slots, to, slot, Int(side) + 1, 0)

  if not is_edge {
    proof side_is_listed(tracer.bed(), tracer.slots, to, slot, x, y, side, 0)
    return
  }

  (along_x, along_y) = if side is :top | :bottom { (1, 0) } else { (0, 1) }
  for k in 0..count {
    invariant are_listed(tracer.bed(), tracer.slots, to, slot, Int(side), k)

    spec before = to
    add_entry(tracer, slot, x + k * along_x, y + k * along_y, side, edit to)
    proof square_is_listed(
      tracer.bed(),
      tracer.slots,
      before,
      to,
      slot,
      Piece { x: x + k * along_x, y: y + k * along_y, entry: side },
      k,
    )
  }

  proof side_is_listed(tracer.bed(), tracer.slots, to, slot, x, y, side, count)
}

// Adds a side of a square in the given slot, if an outline comes in there.
inline fn add_entry(
  tracer: Tracer,
  slot: Size,
  x: Size,
  y: Size,
  side: Side,
  edit to: List<Entry>,
) {
  proved require tracer.bed().has_square(x, y) and slot < tracer.slots.size
  claim adds_entry(tracer.bed(), old to, to, slot, Piece { x, y, entry: side })

  depths = tracer.grid.depths[y * tracer.grid.columns + x..]
  corners = Corners {
    top_left: depths[0] > tracer.level,
    top_right: depths[1] > tracer.level,
    bottom_right: depths[tracer.grid.columns + 1] > tracer.level,
    bottom_left: depths[tracer.grid.columns] > tracer.level,
  }

  if corners.is_entry(side) {
    to.push(Entry { x, y, side, at: slot * tile_size + x % width * height + y % height })
  }
}

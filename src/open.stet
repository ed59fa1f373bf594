// Finds where outlines come in across the edge of the grid, and has each one followed.
part proofs/open

import ./bed { Bed }
import ./classify { Slot, are_in_order, are_laid_out, tile_size }
import ./model {
  Piece, adds_route, are_traced, is_edge_done, is_inside, is_next_start, is_piece, starts_at_edge,
}
import ./outline { Outline }
import ./pen { square_is_in_reach }
import ./square { Corners, Side }
import ./tiles { height, width }
import ./tracer { Entry, Tracer, is_index_of, piece_is_stored, slot_at }

// Adds the open outlines, in the order of their first squares.
pub inline fn add_outlines(edit tracer: Tracer, edit found: List<Outline>) {
  proved require tracer.drawn == [] and found.is_empty()
  claim identical(tracer.bed(), (old tracer).bed())
  claim are_traced(tracer.bed(), tracer.drawn, found) and is_edge_done(tracer.bed(), tracer.drawn)

  spec bed = tracer.bed()
  entries = edge_entries(tracer)
  for at, entry in entries {
    // The outlines so far are the model's first ones, and each has used up one entry.
    invariant are_traced(bed, tracer.drawn, found)
      and are_first_entries_drawn(tracer.drawn, entries, at)

    spec before = tracer.drawn
    proof edge_entry_is_next(bed, tracer.slots, before, entries, at)
    tracer.add_outline(entry, none, edit found)
    proof edge_entry_is_drawn(
      bed,
      tracer.slots,
      before,
      tracer.drawn,
      entries,
      at,
      found[found.size - 1],
    )
  }
}

// Returns each place where an outline comes in across the edge of the grid, in order.
fn edge_entries(tracer: Tracer) -> List<Entry> {
  claim are_edge_entries(tracer.bed(), tracer.slots, result)

  spec bed = tracer.bed()
  (last_x, last_y) = (tracer.grid.columns - 2, tracer.grid.rows - 2)
  var found = List<Entry>()
  proof none_are_listed(bed, tracer.slots)
  for slot in 1..tracer.slots.size {
    invariant are_listed(bed, tracer.slots, found, slot, 0, 0)

    Slot { x: left, y: top, .. } = tracer.slots[slot]
    (right, bottom) = (min(left + width - 1, last_x), min(top + height - 1, last_y))
    if left > right or top > bottom {
      proof slot_is_listed(bed, tracer.slots, found, slot, 0)
      continue
    }

    // A loop over the sides isn't unrolled, which would slow a narrow grid down.
    tile = Tile { slot, left, top, right, bottom }
    if top == 0 { add_entries(tracer, tile, :top, edit found) }
    proof side_is_listed(bed, tracer.slots, found, tile, :top)
    if right == last_x { add_entries(tracer, tile, :right, edit found) }
    proof side_is_listed(bed, tracer.slots, found, tile, :right)
    if bottom == last_y { add_entries(tracer, tile, :bottom, edit found) }
    proof side_is_listed(bed, tracer.slots, found, tile, :bottom)
    if left == 0 { add_entries(tracer, tile, :left, edit found) }
    proof side_is_listed(bed, tracer.slots, found, tile, :left)
  }

  spec unsorted = found
  prove every entry in found { 0 <= model.rank(bed, entry.piece()) < 1 << 51 } by {
    square_is_in_reach(bed, entry.x, entry.y)
  }

  found.sort_by_int(entry => 4 * (entry.y * tracer.grid.columns + entry.x) + Int(entry.side))
  proof all_are_listed(bed, tracer.slots, unsorted, found)
  found
}

// The squares of a slot's tile that are in the grid, by their first and last columns and rows.
data Tile { slot: Size, left: Size, top: Size, right: Size, bottom: Size }

// Adds the entries along a side of a tile that's at the edge of the grid.
inline fn add_entries(tracer: Tracer, tile: Tile, side: Side, edit to: List<Entry>) {
  spec bed = tracer.bed()

  proved require tile.is_in(bed, tracer.slots) and tile.is_at_edge(bed, side)
  proved require are_listed(bed, tracer.slots, to, tile.slot, Int(side), 0)
  claim are_listed(bed, tracer.slots, to, tile.slot, Int(side), tile.length(side))

  for k in 0..tile.length(side) {
    // `to` has every entry up to this square of the side.
    invariant are_listed(bed, tracer.slots, to, tile.slot, Int(side), k)

    (x, y) = match side {
      :top => (tile.left + k, tile.top)
      :right => (tile.right, tile.top + k)
      :bottom => (tile.left + k, tile.bottom)
      :left => (tile.left, tile.top + k)
    }

    spec before = to
    add_entry(tracer, tile.slot, x, y, side, edit to)
    proof square_is_listed(bed, tracer.slots, before, to, tile.slot, Piece { x, y, entry: side }, k)
  }
}

// How many squares are along a side.
inline fn Tile.length(self, side: Side) -> Int {
  if side is :top | :bottom { @right - @left + 1 } else { @bottom - @top + 1 }
}

// Adds a side of a square in the given slot, if an outline comes in there.
inline fn add_entry(
  tracer: Tracer,
  slot: Size,
  x: Size,
  y: Size,
  side: Side,
  edit to: List<Entry>,
) {
  proved require tracer.bed().has_square(x, y) and slot < tracer.slots.size
  claim adds_entry(tracer.bed(), old to, to, slot, Piece { x, y, entry: side })

  depths = tracer.grid.depths[y * tracer.grid.columns + x..]
  corners = Corners {
    top_left: depths[0] > tracer.level,
    top_right: depths[1] > tracer.level,
    bottom_right: depths[tracer.grid.columns + 1] > tracer.level,
    bottom_left: depths[tracer.grid.columns] > tracer.level,
  }

  if corners.is_entry(side) {
    to.push(Entry { x, y, side, at: slot * tile_size + x % width * height + y % height })
  }
}

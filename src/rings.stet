// Finds a grid's unsurveyed patches, and follows the rings round them.
//
// A ring runs from sounding to sounding, along the sides of squares. At each sounding it turns as
// an outline does in a square, with the four squares that meet there as the corners, and the
// surveyed ones as deep water. So its patch is on its left, and squares that touch stay joined.
part proofs/hatching, proofs/rings

import ./bed { Bed }
import ./grid { View }
import ./hatching {
  are_rings, follows_sides, is_at_a_sounding, is_hatching, is_ring, layers, passing, winding,
}
import ./model {
  Piece, beyond, coordinate, has_no_loose_end, is_at, is_edge_done, is_first_square, is_inside,
  is_left, is_next_route, is_next_start, is_piece, is_under_way, next, starts_at_edge,
}
import ./outline { Patch, Point }
import ./square { Corners, Side }

// For each sounding, the number of the patch whose ring runs between it and the one below.
type Owners = List<Size?>

// Scans the rows of squares, and follows each ring from the first side of it that's met. A new ring
// on the way into unsurveyed squares is a patch's outer one, and one on the way out is a hole's.
pub fn patches(grid: View) -> List<Patch> {
  spec bed = grid.bed_at_any_level()

  claim is_hatching(bed, result)

  var found = List<Patch>()
  if not grid.has_gaps or grid.columns < 2 or grid.rows < 2 { return found }

  var owners = Owners.filled(grid.depths.size, none)
  var drawn: ProofOnly<List<Piece>> = proof_only([])
  for y in 0..grid.rows - 1 {
    // Every ring that starts in an earlier row has been drawn, and is in one of the patches.
    invariant is_scanned(bed, drawn, owners, 0, y) and are_below(owners, found.size)
    invariant are_wound(bed, drawn, found)

    // The patch that the square on the left belongs to.
    var current: Size? = none
    for x in 0..grid.columns {
      invariant is_scanned(bed, drawn, owners, x, y) and are_below(owners, found.size)
      invariant (current is not none) == bed.is_unsurveyed(x - 1, y)
      invariant if current is some(patch) { patch < found.size }

      proof side_is_new_or_drawn(bed, drawn, owners, x, y)
      if is_unsurveyed(grid, x, y) == (current is not none) { continue }

      at = y * grid.columns + x
      spec before = drawn
      spec earlier = found
      if current is some(patch) {
        if owners[at] is none {
          ring = follow(grid, x, y, :bottom, patch, edit owners, edit drawn)
          spec hole = ring
          found[patch].inner_rings.push(ring)
          proof hole_is_added(bed, before, drawn, earlier, patch, found[patch], hole)
        }

        current = none
      } else {
        if owners[at] is none {
          ring = follow(grid, x, y, :right, found.size, edit owners, edit drawn)
          found.push(Patch { outer_ring: ring, inner_rings: [] })
          proof patch_is_added(bed, before, drawn, earlier, found[found.size - 1])
        }

        current = owners[at]
      }
    }

    proof row_is_scanned(bed, drawn, owners, y)
  }

  proof all_is_hatched(bed, drawn, owners, found)
  found
}

// Returns the ring that comes to this sounding from one side, and marks it as the patch's. The
// sounding is the leftmost of the ring's topmost, so the ring turns there, and passes it only once.
// `drawn` is only for the proofs.
fn follow(
  grid: View,
  left: Int,
  top: Int,
  from: Side,
  patch: Size,
  edit owners: Owners,
  edit drawn: ProofOnly<List<Piece>>,
) -> List<Point> {
  spec bed = grid.bed_at_any_level()
  spec start = Piece { x: left, y: top, entry: from }

  proved require 0 <= left < grid.columns and 0 <= top < grid.rows - 1
  proved require is_scanned(bed, drawn, owners, left, top)
    and is_next_start(mask(bed), drawn, start)
  claim is_scanned(bed, drawn, owners, left + 1, top)
  claim are_claimed_by(patch, old owners, owners)
  claim (owners.get(top * grid.columns + left) else none) is not none
  claim adds_ring(bed, old drawn, drawn, result)

  spec var route: List<Piece> = []
  var ring = List<Point>(), x = left, y = top, entry = from
  proof first_piece_turns(bed, drawn, start)
  prove is_small(bed)

  // No ring is this long. Counting shows that it ends, as `must terminate` needs.
  limit = 4 * ((grid.columns + 1) * (grid.rows + 1))
  for count in 0..limit {
    // `route` has this ring's pieces so far. Their sides are marked, and `ring` has their turns.
    invariant is_under_way(mask(bed), drawn, start, route, Piece { x, y, entry })
    invariant is_left(mask(bed), drawn + route, Piece { x, y, entry })
    invariant are_marked(bed, drawn + route, owners) and are_claimed_by(patch, old owners, owners)
    invariant are_turns(bed, start, route, Piece { x, y, entry }, ring)
    invariant route.size == count and count < limit

    spec piece = Piece { x, y, entry }
    proof piece_is_marked(bed, drawn + route, owners, piece, patch)
    if entry is :top | :bottom { owners[(y - Int(entry is :top)) * grid.columns + x] = patch }

    proof mask_has_the_squares(bed, x, y)
    exit = surveyed_round(grid, x, y).exit(entry)
    spec turns = ring
    if exit != opposite(entry) { ring.push(Point { x: F64(x), y: F64(y) }) }

    x += Int(exit is :right) - Int(exit is :left)
    y += Int(exit is :bottom) - Int(exit is :top)
    entry = opposite(exit)

    prove Piece { x, y, entry } == next(mask(bed), piece)
    proof ring_goes_on(bed, drawn, start, route, piece)
    prove are_turns(bed, start, route + [piece], Piece { x, y, entry }, ring) by {
      if exit == opposite(piece.entry) {
        line_is_longer(bed, start, route, piece, turns)
      } else {
        turn_is_added(bed, start, route, piece, exit, turns)
      }
    }

    spec route = route + [piece]
    if x == left and y == top { break }
  }

  proof ring_is_scanned(bed, drawn, old owners, start, route, owners)
  proof ring_closes(bed, drawn, start, route, ring)
  drawn = proof_only(drawn + route)
  ring.push(Point { x: F64(left), y: F64(top) })
  ring
}

table opposite(side: Side) -> Side {
  :top    => :bottom
  :right  => :left
  :bottom => :top
  :left   => :right
}

// Which of the four squares that meet at a sounding are surveyed, or are outside the grid.
fn surveyed_round(grid: View, x: Size, y: Size) -> Corners {
  Corners {
    top_left: not is_unsurveyed(grid, x - 1, y - 1),
    top_right: not is_unsurveyed(grid, x, y - 1),
    bottom_right: not is_unsurveyed(grid, x, y),
    bottom_left: not is_unsurveyed(grid, x - 1, y),
  }
}

inline fn is_unsurveyed(grid: View, x: Int, y: Int) -> Bool {
  claim result == grid.bed_at_any_level().is_unsurveyed(x, y)

  0 <= x < grid.columns - 1 and 0 <= y < grid.rows - 1 and grid.is_unsurveyed(y * grid.columns + x)
}

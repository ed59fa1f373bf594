// Why a deeper level's pieces keep to the deep side of a shallower one's.
part of chart

proof fn quotients_are_in_order(less: F64, more: F64, whole: F64) {
  require less.is_finite(), more.is_finite(), whole.is_finite(), less <= more
  claim if whole > 0.0 { less / whole <= more / whole }
  claim if whole < 0.0 { less / whole >= more / whole }
}

proof fn differences_are_in_order(less: F64, more: F64, from: F64) {
  require less.is_finite(), more.is_finite(), from.is_finite(), less <= more
  claim less - from <= more - from
}

proof fn shares_are_in_order(less: F32, more: F32, from: F32, to: F32) {
  require from < F32.infinity(), to < F32.infinity(), less <= more
  require (from > less) != (to > less), (from > more) != (to > more)
  claim if from < to {
    share(less, from, to) <= share(more, from, to)
  } else {
    share(less, from, to) >= share(more, from, to)
  }

  if not from.is_finite() or not to.is_finite() { return }

  differences_are_in_order(F64(less), F64(more), F64(from))
  difference_is_not_zero(F64(from), F64(to))
  prove if from < to { F64(to) - F64(from) > 0.0 } else { F64(to) - F64(from) < 0.0 }
  quotients_are_in_order(F64(less) - F64(from), F64(more) - F64(from), F64(to) - F64(from))
}

proof fn sums_are_in_order(n: Int, a: F64, b: F64) {
  require 0 <= n <= 1 << 48, 0.0 <= a <= 1.0, 0.0 <= b <= 1.0
  claim if a <= b {
    coordinate(n) + a * coordinate(1) <= coordinate(n) + b * coordinate(1)
  }
}

spec fn mark_on(bed: Bed, x: Int, y: Int, side: Side) -> Mark {
  Mark { side, point: entry_point(bed, Piece { x, y, entry: side }) }
}

// Where two levels cross a side the same way, the deeper one's point is no further from its deep
// end.
spec fn is_side_nested(bed: Bed, deeper: Bed, x: Int, y: Int, side: Side) -> Bool {
  (outer, inner) = (mark_on(bed, x, y, side), mark_on(deeper, x, y, side))
  (corners, deeper_corners) = (bed.corners(x, y), deeper.corners(x, y))
  (if corners.is_entry(side) and deeper_corners.is_entry(side) { not outer.is_before(inner) })
    and (if corners.is_exit(side) and deeper_corners.is_exit(side) { not inner.is_before(outer) })
}

proof fn side_is_nested(bed: Bed, level: F32, left: Int, top: Int, side: Side) {
  require bed.is_valid(), bed.has_square(left, top), bed.level <= level
  claim is_side_nested(bed, Bed { ..bed, level }, left, top, side)

  interval = interval_of(Piece { x: left, y: top, entry: side })
  (from, to) = interval.depths(bed)
  if (from > bed.level) != (to > bed.level) and (from > level) != (to > level) {
    (outer, inner) = (share(bed.level, from, to), share(level, from, to))
    share_is_a_fraction(bed.level, from, to)
    shares_are_in_order(bed.level, level, from, to)
    along = if interval.is_down { interval.y } else { interval.x }
    sums_are_in_order(along, outer, inner)
    sums_are_in_order(along, inner, outer)
  }
}

proof fn ends_are_marks(bed: Bed, piece: Piece) {
  claim identical(ends_of(bed, piece), [
    mark_on(bed, piece.x, piece.y, piece.entry),
    mark_on(bed, piece.x, piece.y, model.exit(bed, piece)),
  ])
}

proof fn pieces_nest(bed: Bed, piece: Piece, level: F32, entry: Side) {
  spec deeper = Bed { ..bed, level }
  spec other = Piece { ..piece, entry }

  require bed.is_valid(), bed.level <= level, is_piece(bed, piece), is_piece(deeper, other)

  claim not take_turns(ends_of(bed, piece), ends_of(deeper, other))
    and not take_turns(ends_of(deeper, other), ends_of(bed, piece))

  side_is_nested(bed, level, piece.x, piece.y, piece.entry)
  side_is_nested(bed, level, piece.x, piece.y, model.exit(bed, piece))
  ends_are_marks(bed, piece)
}

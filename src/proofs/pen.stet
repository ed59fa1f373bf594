// Why the pen's sums give the model's points, bit for bit.
part of pen

pub spec fn Pen.can_reach(self, move: Move, depths: [F32]) -> Bool {
  0 <= @sounding + move.from < depths.size and 0 <= @sounding + move.to < depths.size
}

pub spec fn Pen.has_placed(self, point: Point, move: Move, depths: [F32], level: F64) -> Bool {
  opaque

  if not @can_reach(move, depths) { return false }
  (from, to) = (depths[@sounding + move.from], depths[@sounding + move.to])
  share = if not from.is_finite() {
    1.0
  } else if not to.is_finite() {
    0.0
  } else {
    (level - F64(from)) / (F64(to) - F64(from))
  }

  identical(point.x, @place[0] + move.start[0] + share * move.along[0])
    and identical(point.y, @place[1] + move.start[1] + share * move.along[1])
}

pub spec fn Pen.has_made(self, move: Move, before: Pen) -> Bool {
  opaque

  @sounding == before.sounding + move.next
    and identical(@place[0], before.place[0] + move.onward[0])
    and identical(@place[1], before.place[1] + move.onward[1])
}

proof fn sum_is_exact(n: Int, change: Int) {
  require 0 <= n <= 1 << 48, -1 <= change <= 1
  claim identical(coordinate(n) + coordinate(change), coordinate(n + change))

  prove identical(F64(n) + F64(change), F64(n + change))
}

pub proof fn square_is_in_reach(bed: Bed, x: Int, y: Int) {
  require bed.is_valid(), bed.has_square(x, y)
  claim bed.columns <= 1 << 48 and bed.rows <= 1 << 48
  claim 0 <= y * bed.columns and y * bed.columns + x + bed.columns + 1 < bed.depths.size
}

// On leaving a square by one side, the pen places that side's point and is then in the next square.
pub proof fn moves_are_right(bed: Bed, moves: Moves, pen: Pen, x: Int, y: Int, side: Side) {
  spec move = moves[step.toward(side)]
  spec after = beyond(x, y, side)

  require bed.is_valid(), bed.has_square(x, y)
  require are_moves(moves, bed.columns), pen.is_at(x, y, bed.columns)

  claim pen.can_reach(move, bed.depths) and 0 <= pen.sounding <= 1 << 48
  claim every point: Point {
    if pen.has_placed(point, move, bed.depths, F64(bed.level)) {
      identical(point, entry_point(bed, after))
    }
  }

  claim every moved: Pen {
    if moved.has_made(move, pen) { moved.is_at(after.x, after.y, bed.columns) }
  }

  sum_is_exact(x, Int(side is :right))
  sum_is_exact(y, Int(side is :bottom))
  sum_is_exact(x, after.x - x)
  sum_is_exact(y, after.y - y)
}

// Both of a side's squares give it the same point.
pub proof fn sides_are_shared(bed: Bed, piece: Piece) {
  claim identical(entry_point(bed, piece), entry_point(bed, beyond(piece.x, piece.y, piece.entry)))
}

// Places an outline's points as it moves from square to square, without a branch on its direction.
part proofs/pen

import ./bed { Bed, all_finite, all_finite_or_gaps, index_is_inside }
import ./grid { gap }
import ./model { Piece, beyond, coordinate, entry_point }
import ./outline { Point }
import ./square { Side }
import ./step

type Offset = Int where -(1 << 57) <= it <= 1 << 57

// An x and a y, which one vector instruction can work on together.
type Pair = [F64; 2]

// What leaving a square by one side comes to, relative to the square's top left sounding.
//
// `from` and `to` are the side's ends, with the top or left one first, so that both of its squares
// get the same point. `next` is the next square. `start` is where `from` is, `along` leads from
// there to `to`, and `onward` leads to the next square.
pub type Move {
  from: Offset = 0,
  to: Offset = 0,
  next: Offset = 0,
  start: Pair = [0.0; 2],
  along: Pair = [0.0; 2],
  onward: Pair = [0.0; 2],
}

// The move for each step.
pub type Moves = [Move; 18]

spec fn Move.leaves_by(self, side: Side, columns: Int) -> Bool {
  (x, y) = (Int(side is :right), Int(side is :bottom))
  (along_x, along_y) = if side is :top | :bottom { (1, 0) } else { (0, 1) }
  onward = beyond(0, 0, side)
  @from == y * columns + x
    and @to == @from + along_y * columns + along_x
    and @next == onward.y * columns + onward.x
    and is_pair(@start, x, y)
    and is_pair(@along, along_x, along_y)
    and is_pair(@onward, onward.x, onward.y)
}

spec fn is_pair(pair: Pair, x: Int, y: Int) -> Bool {
  identical(pair[0], coordinate(x)) and identical(pair[1], coordinate(y))
}

pub spec fn are_moves(moves: Moves, columns: Int) -> Bool {
  opaque

  every side: Side { moves[step.toward(side)].leaves_by(side, columns) }
}

pub fn moves_in(columns: Size) -> Moves {
  claim are_moves(result, columns)

  var moves = [Move {}; 18]
  for at, side in Side.all {
    invariant every done: Side {
      if Int(done) < at { moves[step.toward(done)].leaves_by(done, columns) }
    }

    (x, y) = (Int(side is :right), Int(side is :bottom))
    (along_x, along_y) = if side is :top | :bottom { (1, 0) } else { (0, 1) }
    (next_x, next_y) = (x - Int(side is :left), y - Int(side is :top))
    moves[step.toward(side)] = Move {
      from: y * columns + x,
      to: (y + along_y) * columns + x + along_x,
      next: next_y * columns + next_x,
      start: [F64(x), F64(y)],
      along: [F64(along_x), F64(along_y)],
      onward: [F64(next_x), F64(next_y)],
    }
  }

  moves
}

// The top left sounding of the square that an outline has reached, by its index and its place.
pub type Pen { pub readonly sounding: Int, place: Pair }

pub spec fn Pen.is_at(self, x: Int, y: Int, columns: Int) -> Bool {
  opaque

  @sounding == y * columns + x and is_pair(@place, x, y)
}

pub inline fn Pen.new(x: Int, y: Int, columns: Size) -> Pen {
  proved require 0 <= x <= 1 << 48 and 0 <= y <= 1 << 48 and y * columns <= 1 << 48
  claim result.is_at(x, y, columns)

  Pen { sounding: y * columns + x, place: [F64(x), F64(y)] }
}

// Returns where the level crosses a side. The difference of two soundings could overflow an F32.
pub inline fn Pen.crossing(self, move: Move, depths: [F32], has_gaps: Bool, level: F64) -> Point {
  proved require @can_reach(move, depths)
  proved require all_finite_or_gaps(depths) and (has_gaps or all_finite(depths))
  claim @has_placed(result, move, depths, level)

  (from, to) = (depths[@sounding + move.from], depths[@sounding + move.to])
  share = if has_gaps and (from == gap or to == gap) {
    if from == gap { 1.0 } else { 0.0 }
  } else {
    (level - F64(from)) / (F64(to) - F64(from))
  }

  var point: Pair = [0.0; 2]
  for k in 0..2 { point[k] = @place[k] + move.start[k] + share * move.along[k] }
  Point { x: point[0], y: point[1] }
}

pub inline fn Pen.advance(edit self, move: Move) {
  proved require 0 <= @sounding <= 1 << 48
  claim @has_made(move, old self)

  @sounding += move.next
  for k in 0..2 { @place[k] += move.onward[k] }
}

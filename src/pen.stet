// Places an outline's points as it moves from square to square, without a branch on its direction.
import ./outline { Point }
import ./square { Side }
import ./step

type Offset = Int where -(1 << 57) <= it <= 1 << 57

// An x and a y, which one vector instruction can work on together.
type Pair = [F64; 2]

// What leaving a square by one side comes to, relative to the square's top left sounding.
//
// `from` and `to` are the side's ends, with the top or left one first, so that both of its squares
// get the same point. `next` is the next square. `start` is where `from` is, `along` leads from
// there to `to`, and `onward` leads to the next square.
pub type Move {
  from: Offset = 0,
  to: Offset = 0,
  next: Offset = 0,
  start: Pair = [0.0; 2],
  along: Pair = [0.0; 2],
  onward: Pair = [0.0; 2],
}

// The move for each step.
pub type Moves = [Move; 18]

pub fn moves_in(columns: Size) -> Moves {
  var moves = [Move {}; 18]
  for side in Side.all {
    (x, y) = (Int(side is :right), Int(side is :bottom))
    (along_x, along_y) = if side is :top | :bottom { (1, 0) } else { (0, 1) }
    (next_x, next_y) = (x - Int(side is :left), y - Int(side is :top))
    moves[step.toward(side)] = Move {
      from: y * columns + x,
      to: (y + along_y) * columns + x + along_x,
      next: next_y * columns + next_x,
      start: [F64(x), F64(y)],
      along: [F64(along_x), F64(along_y)],
      onward: [F64(next_x), F64(next_y)],
    }
  }

  moves
}

// The top left sounding of the square that an outline has reached, by its index and its place.
pub type Pen { sounding: Int, place: Pair }

pub inline fn Pen.new(x: Int, y: Int, columns: Size) -> Pen {
  Pen { sounding: y * columns + x, place: [F64(x), F64(y)] }
}

// Returns where the level crosses a side. The difference of two soundings could overflow an F32.
pub inline fn Pen.crossing(self, move: Move, depths: [F32], level: F64) -> Point {
  from = F64(depths[@sounding + move.from])
  share = (level - from) / (F64(depths[@sounding + move.to]) - from)

  var point: Pair = [0.0; 2]
  for k in 0..2 { point[k] = @place[k] + move.start[k] + share * move.along[k] }
  Point { x: point[0], y: point[1] }
}

pub inline fn Pen.advance(edit self, move: Move) {
  @sounding += move.next
  for k in 0..2 { @place[k] += move.onward[k] }
}

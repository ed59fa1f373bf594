// Finds the squares that a level crosses, many at a time.
//
// A sounding is a corner of four squares, so it's compared with the level only once, in a vector of
// its neighbors, and the answer is kept as a bit. Shifted copies of those bits then line up the
// four corners of 64 squares in each word.
//
// Soundings are numbered row by row, and a square has the number of its top left corner. Rows
// aren't padded to whole words, so a long thin grid fills its vectors too.
import masks
import ./grid { View }
import ./square { Corners }

// Bit k of word w stands for sounding or square 64 * w + k.
pub type Squares { columns: Size, deep: List<u64>, crossed: List<u64> }

pub fn Squares.new(grid: View, level: F32) -> Squares {
  require grid.columns >= 2, grid.rows >= 2

  deep = deep_bits(grid.depths, level)
  crossed = crossed_bits(deep, grid.columns, grid.depths.size - grid.columns)
  var squares = Squares { columns: grid.columns, deep, crossed }

  // The last sounding in a row isn't the top left corner of any square.
  for row in 1..grid.rows { squares.forget(row * grid.columns - 1) }

  squares
}

pub inline fn Squares.corners(self, square: Size) -> Corners {
  Corners {
    top_left: @is_deep(square),
    top_right: @is_deep(square + 1),
    bottom_right: @is_deep(square + @columns + 1),
    bottom_left: @is_deep(square + @columns),
  }
}

inline fn Squares.is_deep(self, sounding: Size) -> Bool {
  ((@deep[sounding / 64] >> (sounding % 64)) & 1) == 1
}

// Returns the first crossed square that hasn't been forgotten, of those numbered `from` or higher.
pub fn Squares.next_crossed(self, from: Size) -> Size? {
  var at = from / 64
  var word = (try @crossed.get(at)) & (u64.max_value() <<% (from % 64))
  while word == 0 {
    at += 1
    word = try @crossed.get(at)
  }

  64 * at + masks.first_set_bit(word)
}

pub inline fn Squares.forget(edit self, square: Size) {
  @crossed[square / 64] &= ~(u64(1) << (square % 64))
}

// Returns a bit for each sounding, which is set if it's deeper than the level. A spare word at the
// end lets `crossed_bits` read past the last one.
simd fn deep_bits(depths: [F32], level: F32) -> List<u64> {
  claim result.size == depths.size / 64 + 2
  claim every at, depth in depths { is_set(result, at) == (depth > level) }

  var words = List.filled(depths.size / 64 + 2, u64(0))
  whole_words = depths.size / 64
  for at in 0..whole_words {
    block = depths[64 * at..64 * at + 64]
    words[at] = masks.bitmask_x64(k => block[k] > level)
  }

  for k, depth in depths[64 * whole_words..] {
    if depth > level { words[whole_words] |= u64(1) << k }
  }

  words
}

// Returns a bit for each of the first `count` squares, which is set if its corners differ.
simd fn crossed_bits(deep: [u64], columns: Size, count: Size) -> List<u64> {
  require deep.size >= (count + columns) / 64 + 2

  claim result.size == count.ceil_div(64)
  claim every square in 0..64 * result.size {
    is_set(result, square) == (square < count and is_crossed(deep, columns, square))
  }

  size = count.ceil_div(64)
  top = deep[..size + 1]
  bottom_left = deep[columns / 64..][..size + 1]
  bottom_right = deep[(columns + 1) / 64..][..size + 1]

  var words = List.filled(size, u64(0))
  for at in 0..size {
    invariant every square in 0..64 * at {
      is_set(words, square) == is_crossed(deep, columns, square)
    }

    words[at] = corners_differ(
      top[at],
      shifted(top[at], top[at + 1], 1),
      shifted(bottom_right[at], bottom_right[at + 1], (columns + 1) % 64),
      shifted(bottom_left[at], bottom_left[at + 1], columns % 64),
    )
  }

  if count % 64 != 0 { words[size - 1] &= (u64(1) << (count % 64)) - 1 }
  words
}

// Each argument holds one corner of 64 squares.
inline fn corners_differ(a: u64, b: u64, c: u64, d: u64) -> u64 {
  claim every k in 0..64 {
    has_bit(result, k) == [b, c, d].any(corner => has_bit(corner, k) != has_bit(a, k))
  }

  (a | b | c | d) & ~(a & b & c & d)
}

// Returns the 64 bits that start at bit `by` of `low`, and run on into `high`.
inline fn shifted(low: u64, high: u64, by: masks.Lane64) -> u64 {
  claim every k in 0..64 {
    has_bit(result, k)
      == if k + by < 64 { has_bit(low, k + by) } else { has_bit(high, k + by - 64) }
  }

  // A single shift of `high` would have to be by 64 when `by` is 0.
  (low >> by) | ((high <<% 1) <<% (63 - by))
}

spec fn is_set(words: [u64], at: Int) -> Bool { has_bit(words[at / 64], at % 64) }

spec fn is_crossed(deep: [u64], columns: Int, square: Int) -> Bool {
  not (is_set(deep, square) == is_set(deep, square + 1)
    and is_set(deep, square) == is_set(deep, square + columns)
    and is_set(deep, square) == is_set(deep, square + columns + 1))
}

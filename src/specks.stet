// Leaves the smallest closed outlines out of a contour, where that charts no more water as deep.
import ./area { enclosed_area }
import ./outline { Interior, Outline, Point }
import ./thinning { is_hollow_speck, is_speck, is_thinned }

// Returns what a speck goes round. It's none if the outline is open, encloses the least area or
// more, or doesn't say.
fn interior_if_speck(outline: Outline, least_area: F64) -> Interior? {
  claim never panics
  claim terminates
  claim (result is not none) == is_speck(outline, least_area)
  claim (result == :hollow) == is_hollow_speck(outline, least_area)

  is_small = outline.is_closed and enclosed_area(outline.points) < least_area
  if is_small { outline.interior } else { none }
}

// A hollow's place is charted as shallow once it's left out, which is safe. A shoal's would be
// charted as deep, so it stays, unless it's in a hollow that's left out. Then it has to go too, or
// its outline would have shallow water on its right.
pub fn without_specks(outlines: [Outline], least_area: F64) -> List<Outline> {
  claim never panics
  claim terminates
  claim is_thinned(result, outlines, least_area)
  claim if not outlines.any(outline => is_hollow_speck(outline, least_area)) {
    identical(result, outlines)
  }

  // A hollow is traced before the shoals in it, and after any shoal that it's in.
  var left = List<Outline>(), shoals = Shoals.new(outlines)
  for at, outline in outlines {
    invariant is_thinned(left, outlines[..at], least_area)
    invariant if not outlines.any(other => is_hollow_speck(other, least_area)) {
      identical(left, outlines[..at]) and not shoals.is_covered.has(true)
    }

    match interior_if_speck(outline, least_area) {
      :hollow => shoals.cover(outline.points)
      :shoal if shoals.has_covered(outline) => {}
      else => left.push(outline)
    }
  }

  left
}

// The first sounding of each shoal, sorted by row and then by column, and whether it's in a hollow
// that has been left out. A shoal's own points won't do, since they may all be on that hollow's
// outline.
type Shoals { soundings: List<Point>, is_covered: List<Bool> }
  claim @soundings.size == @is_covered.size

fn Shoals.new(outlines: [Outline]) -> Shoals {
  claim not result.is_covered.has(true)

  var soundings = outlines.filter_map(first_sounding_of_shoal)
  soundings.sort_by(row_by_row)
  Shoals { is_covered: List.filled(soundings.size, false), soundings }
}

// Returns the first sounding inside a shoal's outline, or none for any other outline.
//
// That sounding is the bottom right corner of the square where the outline starts. A shoal's comes
// in by that square's right side, which is in the sounding's column, and leaves by its bottom side,
// which is in the sounding's row. So the first point has its x, and the second has its y. That's
// still so once they're mirrored, shifted or scaled.
fn first_sounding_of_shoal(outline: Outline) -> Point? {
  if outline.interior != :shoal { return none }
  [first, second, ..] = outline.points else return none
  Point { x: first.x, y: second.y }
}

// The key that orders points by row, and then by column.
fn row_by_row(point: Point) -> (F64, F64) { (point.y, point.x) }

// Comparing the keys whole, and not by their parts, makes a noisy bed about 3% slower.
fn is_before(a: Point, b: Point) -> Bool {
  (first, second) = (row_by_row(a), row_by_row(b))
  (first.0, first.1) < (second.0, second.1)
}

fn Shoals.has_covered(self, shoal: Outline) -> Bool {
  claim if result { @is_covered.has(true) }

  sounding = first_sounding_of_shoal(shoal) else return false
  @is_covered.get(@soundings.partition_point(other => is_before(other, sounding))) == true
}

// Marks the soundings that are inside a hollow's outline.
fn Shoals.cover(edit self, ring: [Point]) {
  crossings = @crossings(ring) else return
  for pair in 0..crossings.size / 2 {
    (entry, exit) = (crossings[2 * pair], crossings[2 * pair + 1])
    start = @soundings.partition_point(place => not is_before(entry, place))
    end = @soundings.partition_point(place => is_before(place, exit))
    for at in start..end { @is_covered[at] = true }
  }
}

// Returns where a ring crosses the soundings' rows, in order.
//
// Each row is taken to be a hair above its soundings, so that a ring which only touches it crosses
// twice or not at all. No line leaves its square, so one that crosses has its lower end on the row,
// and there's nothing to round. If one does step over a row, the points were moved in some other
// way, such as by turning them. It can't then be told what's inside, and this returns none.
fn Shoals.crossings(self, ring: [Point]) -> List<Point>? {
  var crossings = List<Point>()
  for i in 1..ring.size {
    (from, to) = (ring[i - 1], ring[i])
    (upper, lower) = if to.y < from.y { (to, from) } else { (from, to) }
    next = @soundings.get(@soundings.partition_point(place => place.y <= upper.y)) else continue
    if next.y < lower.y { return none }
    if next.y == lower.y { crossings.push(lower) }
  }

  crossings.sort_by(row_by_row)
  crossings
}

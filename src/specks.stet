// Leaves the smallest closed outlines out of a contour, where that charts no more water as deep.
import ./area { enclosed_area }
import ./outline { Interior, Outline, Point }
import ./thinning { is_hollow_speck, is_speck, is_thinned }

// Returns none if the outline is open, encloses the least area or more, or doesn't say what it goes
// round.
fn speck_of(outline: Outline, least_area: F64) -> Interior? {
  claim never panics
  claim terminates
  claim (result is not none) == is_speck(outline, least_area)
  claim (result == :hollow) == is_hollow_speck(outline, least_area)

  is_small = outline.is_closed and enclosed_area(outline.points) < least_area
  if is_small { outline.interior } else { none }
}

// A hollow's place is charted as shallow once it's left out, which is safe. A shoal's would be
// charted as deep, so it stays, unless it's in a hollow that's left out. Then it has to go too, or
// its outline would have shallow water on its right.
pub fn without_specks(outlines: [Outline], least_area: F64) -> List<Outline> {
  claim never panics
  claim terminates
  claim is_thinned(result, outlines, least_area)
  claim if not outlines.any(outline => is_hollow_speck(outline, least_area)) {
    identical(result, outlines)
  }

  // A hollow is traced before the shoals in it, and after any shoal that it's in.
  var left = List<Outline>(), shoals = Shoals.new(outlines)
  for at, outline in outlines {
    invariant is_thinned(left, outlines[..at], least_area)
    invariant if not outlines.any(other => is_hollow_speck(other, least_area)) {
      identical(left, outlines[..at]) and not shoals.is_covered.has(true)
    }

    match speck_of(outline, least_area) {
      :hollow => shoals.cover(outline.points)
      :shoal if shoals.has_covered(outline) => {}
      else => left.push(outline)
    }
  }

  left
}

// The first sounding of each shoal, sorted by row and then by column, and whether it's in a hollow
// that has been left out. A shoal's own points won't do, since they may all be on that hollow's
// outline.
type Shoals { soundings: List<Point>, is_covered: List<Bool> }
  claim @soundings.size == @is_covered.size

fn Shoals.new(outlines: [Outline]) -> Shoals {
  claim not result.is_covered.has(true)

  var soundings = outlines.filter_map(first_sounding)
  soundings.sort_by(place => (place.y, place.x))
  Shoals { is_covered: List.filled(soundings.size, false), soundings }
}

// A shoal's first point is in its first sounding's column, and its second is in that one's row.
// That's still so once they're mirrored, shifted or scaled.
fn first_sounding(outline: Outline) -> Point? {
  if outline.interior != :shoal { return none }
  [first, second, ..] = outline.points else return none
  Point { x: first.x, y: second.y }
}

fn is_before(a: Point, b: Point) -> Bool { (a.y, a.x) < (b.y, b.x) }

fn Shoals.has_covered(self, shoal: Outline) -> Bool {
  claim if result { @is_covered.has(true) }

  sounding = first_sounding(shoal) else return false
  @is_covered.get(@soundings.partition_point(other => is_before(other, sounding))) == true
}

// Marks the soundings that are inside a hollow's outline.
fn Shoals.cover(edit self, ring: [Point]) {
  crossings = @crossings(ring) else return
  for pair in 0..crossings.size / 2 {
    (entry, exit) = (crossings[2 * pair], crossings[2 * pair + 1])
    start = @soundings.partition_point(place => not is_before(entry, place))
    end = @soundings.partition_point(place => is_before(place, exit))
    for at in start..end { @is_covered[at] = true }
  }
}

// Returns where a ring crosses the soundings' rows, in order.
//
// Each row is taken to be a hair above its soundings, so that a ring which only touches it crosses
// twice or not at all. No line leaves its square, so one that crosses has its lower end on the row,
// and there's nothing to round. If one does step over a row, the points were moved in some other
// way, such as by turning them. It can't then be told what's inside, and this returns none.
fn Shoals.crossings(self, ring: [Point]) -> List<Point>? {
  var crossings = List<Point>()
  for i in 1..ring.size {
    (from, to) = (ring[i - 1], ring[i])
    (upper, lower) = if to.y < from.y { (to, from) } else { (from, to) }
    next = @soundings.get(@soundings.partition_point(place => place.y <= upper.y)) else continue
    if next.y < lower.y { return none }
    if next.y == lower.y { crossings.push(lower) }
  }

  crossings.sort_by(point => (point.y, point.x))
  crossings
}

// Leaves the smallest closed outlines out of a contour, where that charts no more water as deep.
import ./area { signed_area }
import ./outline { Interior, Outline, Point }
import ./thinning { is_hollow_speck, is_speck, is_thinned, stays_thinned }

// Returns none if the outline is open, or encloses the least area or more.
fn speck_of(outline: Outline, least_area: F64) -> Interior? {
  claim never panics
  claim terminates
  claim (result is not none) == is_speck(outline, least_area)
  claim (result == :hollow) == is_hollow_speck(outline, least_area)

  if not outline.is_closed { return none }
  area = signed_area(outline.points)
  if not (area.abs() < least_area) { return none }

  // An outline with no area runs neither way.
  is_hollow = if area == 0.0 { outline.interior == :hollow } else { area > 0.0 }
  if is_hollow { :hollow } else { :shoal }
}

// A hollow's place is charted as shallow once it's left out, which is safe. A shoal's would be
// charted as deep, so it stays, unless it's in a hollow that's left out. Then it has to go too, or
// its outline would have shallow water on its right.
pub fn without_specks(outlines: [Outline], least_area: F64) -> List<Outline> {
  claim never panics
  claim terminates
  claim is_thinned(result, outlines, least_area)
  claim if not outlines.any(outline => is_hollow_speck(outline, least_area)) {
    identical(result, outlines)
  }

  var left = List<Outline>(), hollows = Hollows {}
  for at, outline in outlines {
    invariant is_thinned(left, outlines[..at], least_area)
    invariant if not outlines.any(other => is_hollow_speck(other, least_area)) {
      identical(left, outlines[..at]) and hollows.entries.is_empty()
    }

    if speck_of(outline, least_area) == :hollow {
      hollows.add(outline.points)
    } else {
      left.push(outline)
    }
  }

  hollows.sort()
  proof stays_thinned(left, outlines, least_area, outline => not hollows.hide(outline, least_area))
  left.retain(outline => not hollows.hide(outline, least_area))
  left
}

// Where some hollows' outlines cross the rows of soundings. Going along a row from the left, you
// enter a hollow where its outline runs up, and leave it where it runs down.
//
// Each row is taken to be a hair above its soundings, so that an outline which only touches it
// crosses twice or not at all. No line leaves its square, so one that crosses has its lower end on
// the row, and there's nothing to round.
type Hollows { entries: List<Point> = [], exits: List<Point> = [] }

fn Hollows.add(edit self, ring: [Point]) {
  for i in 1..ring.size {
    (from, to) = (ring[i - 1], ring[i])
    if to.y < from.y and is_on_a_row(from) { @entries.push(from) }
    if from.y < to.y and is_on_a_row(to) { @exits.push(to) }
  }
}

fn is_on_a_row(point: Point) -> Bool { point.y == point.y.floor() }

fn Hollows.sort(edit self) {
  @entries.sort_by(point => (point.y, point.x))
  @exits.sort_by(point => (point.y, point.x))
}

// Whether an outline is a shoal's speck inside one of the hollows, which have to be sorted.
fn Hollows.hide(self, outline: Outline, least_area: F64) -> Bool {
  claim never panics
  claim terminates
  claim if result { is_speck(outline, least_area) and not @entries.is_empty() }

  @surround(outline) and speck_of(outline, least_area) == :shoal
}

// Whether a shoal is inside any of the hollows.
//
// All of its points may be on a hollow's outline, so this asks about its first sounding instead. A
// closed outline's first two points are above that and to its left, in one order or the other.
fn Hollows.surround(self, shoal: Outline) -> Bool {
  [first, second, ..] = shoal.points else return false
  sounding = Point { x: max(first.x, second.x), y: max(first.y, second.y) }
  count_left_of(sounding, @entries) > count_left_of(sounding, @exits)
}

fn count_left_of(place: Point, crossings: [Point]) -> Int {
  row_start = crossings.partition_point(point => point.y < place.y)
  crossings[row_start..].partition_point(point => point.y == place.y and point.x < place.x)
}

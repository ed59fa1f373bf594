import big { Integer }
import random

fn ring_of(corners: [(F64, F64)]) -> List<Point> {
  (corners + [corners[0]]).map(((x, y)) => Point { x, y })
}

test "a ring has the same area whichever way it runs" {
  ring = ring_of([(0.5, 1.0), (1.0, 0.5), (1.5, 1.0), (1.0, 1.5)])
  expect enclosed_area(ring) == 0.5
  expect enclosed_area(ring.reversed()) == 0.5
}

test "a ring that only goes out and back has no area" {
  bent = ring_of([(3000.1, 2000.0), (3001.0, 2000.3), (3002.0, 2000.7), (3001.0, 2000.3)])
  expect enclosed_area(bent) == 0.0
  expect enclosed_area(ring_of([(3000.1, 2000.0)])) == 0.0
  expect enclosed_area([]) == 0.0
}

test "a tiny ring is measured exactly, however far out it is" {
  (at, side) = (each(1.0, 3999.0, 10_000_000.0), F64(1).ldexp(-28))
  ring = ring_of([(at, at), (at + side, at), (at + side, at + side), (at, at + side)])
  expect enclosed_area(ring) == side * side
}

test "an area that's a hair under 1 isn't rounded up to it" {
  ring = ring_of([(1e-80, 0.0), (1.0, 0.0), (1.0, 1.0), (1e-80, 1.0)])
  expect enclosed_area(ring) == F64(1).nextafter(0.0)
  expect enclosed_area(ring.reversed()) == F64(1).nextafter(0.0)
}

// This many binary places hold any traced coordinate exactly.
const places = 400

fn scaled(number: F64, bits: Int) -> Integer {
  Integer.from_float(number.ldexp(bits)) else panic("it's finite")
}

test "the area is what whole numbers give, rounded down" (size: u8, seed: u64) {
  var rng = random.new(seed)
  (origin, spread) = each((0.0, 1e-70), (0.0, 3.0), (2500.0, 0.001), (2500.0, 40.0))
  ring =
    ring_of(List.filled_by(3 + size % 16, _ => (origin + spread * rng.float(), 2.0 * rng.float())))

  // This adds up the trapezoids under the lines, which is another formula.
  var doubled = Integer.from_int(0)
  for i in 1..ring.size {
    width = scaled(ring[i - 1].x, places).sub(scaled(ring[i].x, places))
    heights = scaled(ring[i - 1].y, places).add(scaled(ring[i].y, places))
    doubled = doubled.add(width.mul(heights))
  }

  area = enclosed_area(ring)
  (low, high) = (area, area.nextafter(F64.infinity()))
  expect area.sign() == F64(doubled.abs().sign())
  expect scaled(low, 2 * places + 1).compare(doubled.abs()) <= 0
  expect scaled(high, 2 * places + 1).compare(doubled.abs()) > 0
}

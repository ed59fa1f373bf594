// Measures what a closed outline encloses.
import math
import ./outline { Point }

// Returns the area inside a ring whose last point repeats its first, whichever way it runs.
//
// A plain sum would round differently all over the grid, so two rings of one size could fall on
// either side of a least area. This one is exact, and is then rounded down. It's therefore less
// than another F64 just when the true area is.
pub fn enclosed_area(ring: [Point]) -> F64 {
  claim never panics
  claim terminates

  var sum = math.ExactSum.new()
  for i in 1..ring.size {
    (from, to) = (ring[i - 1], ring[i])
    sum.add_product(0.5 * from.x, to.y)
    sum.add_product(-0.5 * to.x, from.y)
  }

  // The sum is negative if the ring runs counterclockwise.
  nearest = sum.value()
  sum.add(-nearest)
  is_overstated = sum.value().sign() * nearest.sign() < 0.0
  if is_overstated { nearest.nextafter(0.0).abs() } else { nearest.abs() }
}

// Measures what a closed outline encloses.
import math
import ./outline { Point }

// Returns the area inside a ring whose last point repeats its first, in squares of the grid. It's
// positive if the ring runs clockwise with row 0 at the top, as one round deeper water does.
//
// A plain sum would round differently all over the grid, and could get a thin ring's sign wrong.
// So this one is exact, and is then rounded toward zero. Its size is therefore less than another
// F64 just when the true area's is.
pub fn signed_area(ring: [Point]) -> F64 {
  claim never panics
  claim terminates

  var sum = math.ExactSum.new()
  for i in 1..ring.size {
    (from, to) = (ring[i - 1], ring[i])
    sum.add_product(0.5 * from.x, to.y)
    sum.add_product(-0.5 * to.x, from.y)
  }

  nearest = sum.value()
  sum.add(-nearest)
  is_overstated = sum.value().sign() * nearest.sign() < 0.0
  if is_overstated { nearest.nextafter(0.0) } else { nearest }
}

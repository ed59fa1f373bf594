// What it means for patches to cover the unsurveyed squares. None of this is ever run.
import ./bed { Bed }
import ./model { coordinate, is_at }
import ./outline { Patch, Point }

pub spec fn is_at_a_sounding(bed: Bed, point: Point) -> Bool {
  opaque

  any x in 0..bed.columns {
    any y in 0..bed.rows { is_at(point, x, y) }
  }
}

// Whether each line runs from one of the grid's soundings to another, along a row or a column.
pub spec fn follows_sides(bed: Bed, points: [Point]) -> Bool {
  (every point in points { is_at_a_sounding(bed, point) }) and every i in 1..points.size {
    points[i - 1].x == points[i].x or points[i - 1].y == points[i].y
  }
}

pub spec fn is_ring(bed: Bed, points: [Point]) -> Bool {
  opaque

  [first, .., last] = points else return false
  first == last and follows_sides(bed, points)
}

// 1 if a line passes a square on its left going down, -1 if it does so going up, and otherwise 0.
pub spec fn passing(from: Point, to: Point, x: Int, y: Int) -> Int {
  if from.x <= coordinate(x) {
    Int(from.y <= coordinate(y)) - Int(to.y <= coordinate(y))
  } else {
    0
  }
}

// How many times a ring goes round a square, counterclockwise. This is how an app fills a shape.
pub spec fn winding(ring: [Point], x: Int, y: Int) -> Int {
  if ring.size < 2 { return 0 }
  winding(ring[..ring.size - 1], x, y) + passing(ring[ring.size - 2], ring[ring.size - 1], x, y)
}

// An inner ring runs clockwise, so it takes away its hole.
pub spec fn layers(patch: Patch, x: Int, y: Int) -> Int {
  winding(patch.outer_ring, x, y) + patch.inner_rings.sum(ring => winding(ring, x, y))
}

pub spec fn are_rings(bed: Bed, patches: [Patch]) -> Bool {
  every patch in patches {
    is_ring(bed, patch.outer_ring) and every ring in patch.inner_rings { is_ring(bed, ring) }
  }
}

// Whether filling the patches hatches every unsurveyed square exactly once, and nothing else.
pub spec fn is_hatching(bed: Bed, patches: [Patch]) -> Bool {
  are_rings(bed, patches) and every y in 0..bed.rows - 1 {
    every x in 0..bed.columns - 1 {
      patches.sum(patch => layers(patch, x, y)) == Int(bed.is_unsurveyed(x, y))
    }
  }
}

// The rules for leaving out specks, tried on generated beds.
//
// The first tests check which specks go against a flood fill. That finds what each outline goes
// round, and what it lies in, from the soundings and not from its points. The last two check what a
// boater relies on, from the lines that are left.
import contours { Contour, Grid, Outline, Point, without_specks }
import random
import ../src/area { enclosed_area }
import ./answers { moved, outlines_at, outlines_left, segments_of, sure_segments_of, winding }
import ./flood { Place, by_sides, by_sides_or_corners, flooded }
import ./samples {
  any_bed, each_dropout_rate, filled, levels, ringed_bed, rough_bed, speckled_bed, with_cliffs,
  with_dropouts, with_shore,
}

type Span = Int where 3 <= it <= 18

// Soundings that are joined, and on one side of the level. `first` is the leftmost of the topmost.
data Region { is_deep: Bool, first: Place, places: Set<Place> }

// Returns the regions that don't reach the edge. Each has a closed outline, and in this order.
fn enclosed_regions(grid: Grid, level: F32) -> List<Region> {
  all = List.filled_by(grid.depths.size, at => Place { x: at % grid.columns, y: at / grid.columns })
  var regions = List<Region>()
  for is_deep in [true, false] {
    alike = all.filter(place => (grid.depths[place.y * grid.columns + place.x] > level) == is_deep)
    for places in flooded(alike, if is_deep { by_sides } else { by_sides_or_corners }) {
      if places.all(place => 0 < place.x < grid.columns - 1 and 0 < place.y < grid.rows - 1) {
        first = places.keys().min() else panic("no region is empty")
        regions.push(Region { is_deep, first, places })
      }
    }
  }

  regions.sorted_by(region => region.first)
}

fn expected(outlines: [Outline], regions: [Region], least_area: F64) -> List<Outline> {
  var left = outlines.filter(outline => not outline.is_closed), gone = Set<Place>()
  closed = outlines.filter(outline => outline.is_closed)
  expect closed.size == regions.size and left.all(open => open.interior is none)
  for i, region in regions {
    expect closed[i].interior == if region.is_deep { :hollow } else { :shoal }
    area = enclosed_area(closed[i].points)

    // The sounding above a region's first is in the region that surrounds it.
    is_safe = region.is_deep or gone.has(region.first.plus(0, -1))
    if area < least_area and is_safe { gone.add_all(region.places) } else { left.push(closed[i]) }
  }

  left
}

const least_areas: [F64] = [0.0, 0.125, 0.5, 2.0, 4.0, 20.0, 1000.0]

fn expect_flooded_specks(grid: Grid, traced: [Contour]) {
  for contour in traced {
    regions = enclosed_regions(grid, contour.level)
    var so_far: List<Contour> = [contour]
    for least_area in least_areas {
      found = without_specks([contour], least_area)
      expect found[0].outlines == expected(contour.outlines, regions, least_area)

      // An app may also start each wider view from the last.
      so_far = without_specks(so_far, least_area)
      expect so_far == found
    }
  }
}

// A test that calls this runs on every kind of bed, with and without cliffs and gaps.
fn each_survey(columns: Span, rows: Span, seed: u64) -> Grid {
  bed = each(
    rough_bed(columns, rows, seed),
    speckled_bed(columns, rows, seed),
    ringed_bed(columns, rows, seed),
  )
  grid = each(bed, with_cliffs(bed, 0.0, -F32.max_value()), with_cliffs(bed, 4.0, F32.max_value()))
  each_dropout_rate(grid, 4, seed)
}

test "specks on rough, speckled and ringed beds" (columns: Span, rows: Span, seed: u64) {
  grid = each_survey(columns, rows, seed)
  expect_flooded_specks(grid, contours.trace_levels(grid, levels))
}

test "specks whose points were mirrored, shifted or scaled" (columns: Span, rows: Span, seed: u64) {
  grid = each_survey(columns, rows, seed)
  traced = contours.trace_levels(grid, levels)
  (scale, shift) = [(1.0, 0.0), (1.0, 17.0), (1.0, 0.3), (0.7, 5_000_000.1)][Int(seed % 4)]
  for (across, down) in [(1.0, 1.0), (1.0, -1.0), (-1.0, 1.0), (-1.0, -1.0)] {
    given = moved(traced, at => Point { x: shift + across * at.x, y: shift + scale * down * at.y })
    expect_flooded_specks(grid, given)
  }
}

// After these moves, a shoal may stay although the hollow that it's in goes.
test "turning or reversing outlines loses no shoal" (columns: Span, rows: Span, seed: u64) {
  grid = each_survey(columns, rows, seed)
  (cos, sin) = [(1.0, 0.0), (0.0, 1.0), (0.5, 0.5), (0.6, -0.8)][Int(seed % 4)]
  turned = moved(contours.trace_levels(grid, levels), at => Point {
    x: cos * at.x - sin * at.y,
    y: sin * at.x + cos * at.y,
  })

  for contour in turned {
    regions = enclosed_regions(grid, contour.level)
    reversed = contour.outlines.map(line => Outline { ..line, points: line.points.reversed() })
    for outlines in [contour.outlines, reversed] {
      for least_area in [2.0, 1000.0] {
        found = without_specks([Contour { ..contour, outlines }], least_area)[0].outlines
        needed = expected(outlines, regions, least_area)
        expect needed.all(outline => found.has(outline))
        expect found.all(outline => needed.has(outline) or outline.interior == :shoal)
      }
    }
  }
}

// The tests below compare every line with every sounding, or with every other line.
type SmallSpan = Int where 2 <= it <= 12

const fewer_least_areas: [F64] = [0.3, 2.5, 12.0, 1000.0]

// A shoal that's lost would show as a count that rose, and one that's stranded in shallow water as
// a count of -1.
test "leaving out specks charts no more water as deep" (
  columns: SmallSpan,
  rows: SmallSpan,
  seed: u64,
) {
  bed = each(any_bed(columns, rows, seed), ringed_bed(columns, rows, seed))
  grid = each_dropout_rate(with_shore(bed), 3, seed)
  for level in levels {
    before = segments_of(outlines_at(grid, level))
    for least_area in fewer_least_areas {
      after = segments_of(outlines_left(grid, level, least_area))
      if after.size == before.size { continue }
      for at in 0..columns * rows {
        // It's just off the sounding, which may be on an outline.
        place = Point { x: F64(at % columns) + 0.003, y: F64(at / columns) + 0.007 }
        expect 0 <= winding(after, place) <= winding(before, place)
      }
    }
  }
}

test "a sure line that's left is also left whatever the gaps held" (
  columns: SmallSpan,
  rows: SmallSpan,
  seed: u64,
) {
  bed = each(any_bed(columns, rows, seed), ringed_bed(columns, rows, seed))
  grid = with_dropouts(each(bed, with_cliffs(bed, 0.0, -F32.max_value())), 8, seed)
  var rng = random.new(seed)
  truth = filled(grid, () => F32(rng.below(12) - 4))
  for level in levels {
    for least_area in fewer_least_areas {
      lines = segments_of(outlines_left(truth, level, least_area))
      expect outlines_left(grid, level, least_area)
        .flat_map(sure_segments_of)
        .all(line => lines.has(line))
    }
  }
}

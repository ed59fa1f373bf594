// What has to be true of a contour once its specks are left out. None of this is ever run.
import ./area { enclosed_area }
import ./outline { Outline }

// An outline that doesn't say what it goes round doesn't count, so it has to stay.
pub spec fn is_speck(outline: Outline, least_area: F64) -> Bool {
  outline.is_closed and outline.interior is not none and enclosed_area(outline.points) < least_area
}

pub spec fn is_hollow_speck(outline: Outline, least_area: F64) -> Bool {
  is_speck(outline, least_area) and outline.interior == :hollow
}

// Whether `left` is `traced` with some outlines taken out, and nothing else changed.
pub spec fn is_selection(left: [Outline], traced: [Outline]) -> Bool {
  kept = left.last() else return true
  last = traced.last() else return false
  earlier = traced[..traced.size - 1]
  is_selection(left, earlier)
    or (identical(kept, last) and is_selection(left[..left.size - 1], earlier))
}

// Whether all but the specks are left, and no hollow that's a speck.
pub spec fn is_thinned(left: [Outline], traced: [Outline], least_area: F64) -> Bool {
  is_selection(left, traced)
    and identical(
      left.filter(outline => not is_speck(outline, least_area)),
      traced.filter(outline => not is_speck(outline, least_area)),
    )
    and not left.any(outline => is_hollow_speck(outline, least_area))
}

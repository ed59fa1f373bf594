// What has to be true of a contour once its specks are left out. None of this is ever run.
import ./area { signed_area }
import ./outline { Outline }

// An outline that doesn't say what it goes round doesn't count, so it has to stay.
pub spec fn is_speck(outline: Outline, least_area: F64) -> Bool {
  outline.is_closed
    and outline.interior is not none
    and signed_area(outline.points).abs() < least_area
}

pub spec fn is_hollow_speck(outline: Outline, least_area: F64) -> Bool {
  is_speck(outline, least_area) and outline.interior == :hollow
}

// Whether `left` is `traced` with some outlines taken out, and nothing else changed.
pub spec fn is_selection(left: [Outline], traced: [Outline]) -> Bool {
  kept = left.last() else return true
  last = traced.last() else return false
  earlier = traced[..traced.size - 1]
  is_selection(left, earlier)
    or (identical(kept, last) and is_selection(left[..left.size - 1], earlier))
}

// Whether all but the specks are left, and no hollow that's a speck.
pub spec fn is_thinned(left: [Outline], traced: [Outline], least_area: F64) -> Bool {
  is_selection(left, traced)
    and identical(
      left.filter(outline => not is_speck(outline, least_area)),
      traced.filter(outline => not is_speck(outline, least_area)),
    )
    and not left.any(outline => is_hollow_speck(outline, least_area))
}

// Taking more specks out keeps all of that true.
pub proof fn stays_thinned(
  left: [Outline],
  traced: [Outline],
  least_area: F64,
  stays: fn(Outline) -> Bool,
) {
  require is_thinned(left, traced, least_area)
  require every outline in left { stays(outline) or is_speck(outline, least_area) }
  claim is_thinned(left.filter(stays), traced, least_area)

  stays_a_selection(left, traced, stays)
  only_specks_go(left, least_area, stays)
}

proof fn stays_a_selection(left: [Outline], traced: [Outline], stays: fn(Outline) -> Bool) {
  claim if is_selection(left, traced) { is_selection(left.filter(stays), traced) }

  if left.size > 0 and traced.size > 0 {
    stays_a_selection(left, traced[..traced.size - 1], stays)
    stays_a_selection(left[..left.size - 1], traced[..traced.size - 1], stays)
  }
}

proof fn only_specks_go(left: [Outline], least_area: F64, stays: fn(Outline) -> Bool) {
  require every outline in left { stays(outline) or is_speck(outline, least_area) }
  claim identical(
    left.filter(stays).filter(outline => not is_speck(outline, least_area)),
    left.filter(outline => not is_speck(outline, least_area)),
  )

  if left.size > 0 { only_specks_go(left[..left.size - 1], least_area, stays) }
}

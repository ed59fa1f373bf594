// Leaves the smallest closed outlines out of a contour, where that charts no more water as deep.
import ./area { signed_area }
import ./outline { Outline }

// What a speck goes round. A hollow is deeper than the level, and a shoal isn't, or is a gap.
pub type Speck = hollow | shoal

// Returns none if the outline is open, or encloses the least area or more.
pub fn speck_of(outline: Outline, least_area: F64) -> Speck? {
  if not outline.is_closed { return none }
  area = signed_area(outline.points)
  if not (area.abs() < least_area) { return none }

  // An outline with no area runs neither way. A shoal's is only unsure if it goes round a gap,
  // which takes two squares, so an unsure one is a hollow's. Any other may be a rock that's on the
  // level.
  is_hollow = if area == 0.0 { not outline.unsure_lines.is_empty() } else { area > 0.0 }
  if is_hollow { :hollow } else { :shoal }
}

// A hollow's place is charted as shallow once it's left out, which is safe. A shoal's would be
// charted as deep, so it stays.
pub fn without_specks(outlines: [Outline], least_area: F64) -> List<Outline> {
  outlines.filter(outline => speck_of(outline, least_area) != :hollow)
}

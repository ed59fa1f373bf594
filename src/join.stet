// Joins one level's crossings into outlines.
import ./classify { Squares }
import ./closed
import ./grid { View }
import ./model { is_contour }
import ./open
import ./outline { Outline }
import ./tracer { Tracer, all_is_left_at_first, no_steps_means_all_drawn }

// Returns the open outlines and then the closed ones, each in the order of their first squares.
pub fn outlines(grid: View, level: F32) -> List<Outline> {
  spec bed = grid.bed(level)

  claim is_contour(bed, result)

  var found = List<Outline>()
  if grid.columns < 2 or grid.rows < 2 { return found }

  squares = Squares.new(grid, level)
  proof all_is_left_at_first(bed, squares.slots, squares.steps)
  proof no_steps_means_all_drawn(bed, squares.slots, [], squares.steps)
  if squares.pieces == 0 { return found }

  var tracer = Tracer.new(grid, level, squares)
  open.add_outlines(edit tracer, edit found)
  closed.add_outlines(edit tracer, edit found)
  found
}

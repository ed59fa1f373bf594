// Textbook marching squares, to check the package against. It classifies one square at a time, and
// its code shares only the package's types. Its claims say that it meets the same model.
part proofs/plain

import contours { Contour, Grid, Interior, Outline, Point }
import ../src/bed { Bed, index_is_inside, sounding }
import ../src/grid { view }
import ../src/model {
  Piece, are_points, are_traced, beyond, entry_point, has_no_loose_end, is_contour, is_earlier,
  is_inside, is_left, is_piece, is_under_way, starts_at_edge,
}
import ../src/square { Side }

// The line between two neighboring soundings, each a (column, row), with the top or left one first.
data Edge { from: (Int, Int), to: (Int, Int) }

pub fn trace_levels(grid: Grid, levels: [F32]) -> List<Contour> {
  claim never panics
  claim terminates
  claim result.size == levels.size and every i, level in levels {
    identical(result[i].level, level) and is_contour(view(grid).bed(level), result[i].outlines)
  }

  levels.map(level => Contour { level, outlines: outlines(grid, level) })
}

// The package gives these very contours, for any grid and any levels that it accepts.
pub proof fn package_agrees(grid: Grid, levels: [F32]) {
  require levels.all(level => level.is_finite())
  claim identical(contours.trace_levels(grid, levels), trace_levels(grid, levels))

  (found, expected) = (contours.trace_levels(grid, levels), trace_levels(grid, levels))
  prove every i, level in levels { identical(found[i], expected[i]) } by {
    model.contour_is_unique(view(grid).bed(level), found[i].outlines, expected[i].outlines)
  }
}

fn outlines(grid: Grid, level: F32) -> List<Outline> {
  spec bed = view(grid).bed(level)

  claim is_contour(bed, result)

  prove is_small(bed)
  var next = Map<Edge, Edge>()
  spec var all: List<Piece> = []
  for y in 0..grid.rows - 1 {
    invariant are_pieces_before(bed, all, 0, y) and are_links_of(bed, next, all)

    for x in 0..grid.columns - 1 {
      invariant are_pieces_before(bed, all, x, y) and are_links_of(bed, next, all)

      proof square_is_new(bed, next, all, x, y)
      add_pieces(grid, level, x, y, edit next)
      spec all = all + pieces_of(bed, x, y)
    }
  }

  // An open outline starts where no piece ends. Whatever is left after those is closed.
  ends = Set.of(next.values())
  starts = next.keys().filter(edge => not ends.has(edge)) + next.keys()
  spec order = at_edge(bed, all) + all
  prove are_all_pieces(bed, all)
  proof links_are_complete(bed, next, all)
  proof open_starts_are_at_edge(bed, next, all, ends)
  prove starts == order.map(edge_of)

  var found = List<Outline>()
  spec var drawn: List<Piece> = []
  for at, start in starts {
    invariant are_links_left(bed, next, drawn) and has_no_loose_end(bed, drawn)
    invariant are_traced(bed, drawn, found) and every i in 0..at { drawn.has(order[i]) }

    spec first = order[at]
    proof order_has_the_starts(bed, all, drawn, at)
    proof link_is_left(bed, next, drawn, first)
    if not next.has(start) { continue }

    var edge = start, points: List<Point> = [crossing(grid, level, start)]
    var unsure_lines = List<Size>()
    proof crossing_is_the_entry_point(bed, first, points[0])
    spec var route: List<Piece> = []
    spec var reached = first
    while next.swap_remove(edge) is some(following) {
      invariant is_under_way(bed, drawn, first, route, reached)
        and are_points(bed, first, route, points)
      invariant unsure_lines == model.unsure_lines(bed, route)
      invariant is_gate(bed, reached) and edge == edge_of(reached)
      invariant are_links_left(bed, next, drawn + route)
      invariant next.has(edge) == is_left(bed, drawn + route, reached)

      prove is_left(bed, drawn + route, reached)
      proof leads_to_a_gate(bed, reached)
      proof model.goes_on(bed, drawn, first, route, reached)
      spec route = route + [reached]
      spec reached = model.next(bed, reached)
      prove following == edge_of(reached)
      prove are_links_left(bed, next, drawn + route)
      proof link_is_left(bed, next, drawn + route, reached)

      if is_unsure(grid, edge, following) { unsure_lines.push(points.size - 1) }
      edge = following
      points.push(crossing(grid, level, edge))
      proof crossing_is_the_entry_point(bed, reached, points[points.size - 1])
    }

    proof model.ends_well(bed, drawn, first, route, reached)
    proof model.route_leaves_no_loose_end(bed, drawn, route)
    proof gates_have_their_own_edges(bed, first, reached)
    prove (drawn + route)[drawn.size..] == route
    interior = if edge == start { some(interior_from(grid, level, start)) } else { none }
    prove interior == model.interior(bed, first) by { closed_start_ends_inside(bed, drawn, first) }
    found.push(Outline { points, is_closed: edge == start, unsure_lines, interior })
    proof model.one_more_outline(bed, drawn, drawn + route, first, found)
    spec drawn = drawn + route
  }

  prove every piece in all { drawn.has(piece) }
  proof model.contour_is_done(bed, model.Drawing { pieces: drawn }, found)
  found
}

// Records the edges that one square's pieces of outline run from and to.
fn add_pieces(grid: Grid, level: F32, x: Int, y: Int, edit next: Map<Edge, Edge>) {
  spec bed = view(grid).bed(level)

  proved require bed.has_square(x, y)
  proved require every piece in pieces_of(bed, x, y) { not next.has(edge_of(piece)) }
  claim next.entry_list()
    == (old next).entry_list() + pieces_of(bed, x, y).map(piece => link_of(bed, piece))

  top = Edge { from: (x, y), to: (x + 1, y) }
  right = Edge { from: (x + 1, y), to: (x + 1, y + 1) }
  bottom = Edge { from: (x, y + 1), to: (x + 1, y + 1) }
  left = Edge { from: (x, y), to: (x, y + 1) }

  // The bits are the deep corners, clockwise from the top left.
  var case = 0
  for corner in [(x, y), (x + 1, y), (x + 1, y + 1), (x, y + 1)] {
    case = 2 * case + Int(not is_gap(grid, corner) and depth(grid, corner) > level)
  }

  prove case
    == 8 * Int(bed.is_deep(x, y))
      + 4 * Int(bed.is_deep(x + 1, y))
      + 2 * Int(bed.is_deep(x + 1, y + 1))
      + Int(bed.is_deep(x, y + 1))
  proof links_of_a_square(bed, x, y)
  match case {
    0b1000 => next[top] = left
    0b0100 => next[right] = top
    0b0010 => next[bottom] = right
    0b0001 => next[left] = bottom
    0b1100 => next[right] = left
    0b0110 => next[bottom] = top
    0b0011 => next[left] = right
    0b1001 => next[top] = bottom
    0b0111 => next[left] = top
    0b1011 => next[top] = right
    0b1101 => next[right] = bottom
    0b1110 => next[bottom] = left
    0b1010 => {
      next[top] = left
      next[bottom] = right
    }
    0b0101 => {
      next[right] = top
      next[left] = bottom
    }
    else => {}
  }
}

fn crossing(grid: Grid, level: F32, edge: Edge) -> Point {
  spec bed = view(grid).bed(level)

  proved require is_in_grid(bed, edge)
  claim identical(result, point_on(bed, edge))

  (from, to) = (F64(depth(grid, edge.from)), F64(depth(grid, edge.to)))
  share = if is_gap(grid, edge.from) {
    1.0
  } else if is_gap(grid, edge.to) {
    0.0
  } else {
    (F64(level) - from) / (to - from)
  }

  Point {
    x: F64(edge.from.0) + share * F64(edge.to.0 - edge.from.0),
    y: F64(edge.from.1) + share * F64(edge.to.1 - edge.from.1),
  }
}

// The bottom or right end of a closed outline's first edge is inside it.
fn interior_from(grid: Grid, level: F32, start: Edge) -> Interior {
  spec bed = view(grid).bed(level)

  proved require is_in_grid(bed, start)
  claim (result is :hollow) == bed.is_deep(start.to.0, start.to.1)

  if depth(grid, start.to) > level { :hollow } else { :shoal }
}

// Whether the square that has these two sides has a gap at any corner.
fn is_unsure(grid: Grid, entry: Edge, exit: Edge) -> Bool {
  (x, y) = (min(entry.from.0, exit.from.0), min(entry.from.1, exit.from.1))
  is_gap(grid, (x, y))
    or is_gap(grid, (x + 1, y))
    or is_gap(grid, (x, y + 1))
    or is_gap(grid, (x + 1, y + 1))
}

fn depth(grid: Grid, place: (Int, Int)) -> F32 { grid.depths[place.1 * grid.columns + place.0] }

fn is_gap(grid: Grid, place: (Int, Int)) -> Bool { not depth(grid, place).is_finite() }

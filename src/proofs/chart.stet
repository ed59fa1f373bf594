// Why the model keeps the chart's rules.
part of chart

proof fn quotient_is_a_fraction(part: F64, whole: F64) {
  require whole.is_finite(), whole != 0.0, 0.0 <= part <= whole or whole <= part <= 0.0
  claim 0.0 <= part / whole <= 1.0
}

proof fn difference_is_not_zero(from: F64, to: F64) {
  require from.is_finite(), to.is_finite(), from != to
  claim if from < to { to - from > 0.0 } else { to - from < 0.0 }
}

proof fn share_is_a_fraction(level: F32, from: F32, to: F32) {
  require from < F32.infinity(), to < F32.infinity(), (from > level) != (to > level)
  claim 0.0 <= share(level, from, to) <= 1.0

  if not from.is_finite() or not to.is_finite() { return }

  (part, whole) = (F64(level) - F64(from), F64(to) - F64(from))
  difference_is_not_zero(F64(from), F64(to))
  prove whole.is_finite() and whole != 0.0
  prove 0.0 <= part <= whole or whole <= part <= 0.0
  quotient_is_a_fraction(part, whole)
}

proof fn fraction_stays_between(n: Int, part: F64) {
  require 0 <= n <= 1 << 48, 0.0 <= part <= 1.0
  claim coordinate(n) + part * coordinate(0) == coordinate(n)
  claim coordinate(n) <= coordinate(n) + part * coordinate(1) <= coordinate(n + 1)

  prove F64(n) + 1.0 == F64(n + 1)
}

// The soundings at its two ends.
spec fn Interval.depths(self, bed: Bed) -> (F32, F32) {
  (sounding(bed.depths, bed.columns, @x, @y), sounding(bed.depths, bed.columns, @end_x(), @end_y()))
}

proof fn crossing_is_on_its_side(bed: Bed, piece: Piece) {
  require bed.is_valid(), interval_of(piece).is_crossed(bed)
  claim interval_of(piece).has(entry_point(bed, piece))

  side = interval_of(piece)
  (from, to) = side.depths(bed)
  share_is_a_fraction(bed.level, from, to)
  fraction_stays_between(side.x, share(bed.level, from, to))
  fraction_stays_between(side.y, share(bed.level, from, to))
}

proof fn traced_outlines_are_whole(bed: Bed, drawn: [Piece], outlines: [Outline]) {
  require bed.is_valid(), are_traced(bed, drawn, outlines)
  claim every line in outlines { is_whole(line, bed.columns, bed.rows) }
  decreases outlines.size

  if outlines.last() is some(line) {
    start = drawn.size - (line.points.size - 1)
    traced_outlines_are_whole(bed, drawn[..start], outlines[..outlines.size - 1])

    route = drawn[start..]
    (first, last) = (route[0], route[route.size - 1])
    pieces_stay_in_their_squares(bed, first)
    pieces_stay_in_their_squares(bed, last)
    prove identical(line.points[0], entry_point(bed, first))
    prove identical(line.points[line.points.size - 1], entry_point(bed, next(bed, last)))
    if starts_at_edge(bed, first) {
      prove next(bed, last) == beyond(last.x, last.y, model.exit(bed, last))
        and not is_inside(bed, next(bed, last))
    } else {
      prove next(bed, last) == first
    }
  }
}

// The one way in which an outline can cross an interval, as what comes into the square beyond it.
spec fn gate_of(bed: Bed, interval: Interval) -> Piece {
  (x, y) = (interval.x, interval.y)
  match (interval.is_down, bed.is_deep(x, y)) {
    (false, true) => Piece { x, y, entry: :top }
    (false, false) => Piece { x, y: y - 1, entry: :bottom }
    (true, true) => Piece { x: x - 1, y, entry: :right }
    (true, false) => Piece { x, y, entry: :left }
  }
}

// Each route's pieces, and after an open one, what it leads to outside the grid.
spec fn gates(bed: Bed, drawn: [Piece], outlines: [Outline]) -> [Piece] {
  last = outlines.last() else return []
  start = drawn.size - (last.points.size - 1)
  if not 0 <= start < drawn.size { return [] }
  gates(bed, drawn[..start], outlines[..outlines.size - 1]) + route_gates(bed, drawn[start..])
}

spec fn route_gates(bed: Bed, route: [Piece]) -> [Piece] {
  require route.size > 0

  if starts_at_edge(bed, route[0]) { route + [next(bed, route[route.size - 1])] } else { route }
}

// The piece that a gate is drawn with: itself, or else the one that leaves the grid by it.
spec fn owner(bed: Bed, gate: Piece) -> Piece {
  if is_inside(bed, gate) { gate } else { model.previous(bed, gate) }
}

spec fn is_gate(bed: Bed, gate: Piece) -> Bool {
  is_piece(bed, owner(bed, gate)) and (is_inside(bed, gate) or next(bed, owner(bed, gate)) == gate)
}

spec fn are_gates_of(bed: Bed, found: [Piece], drawn: [Piece]) -> Bool {
  (every gate: Piece {
    found.has(gate) == (is_gate(bed, gate) and drawn.has(owner(bed, gate)))
  })
    and every j in 0..found.size {
      every i in 0..j { found[i] != found[j] }
    }
}

proof fn route_has_its_gates(bed: Bed, drawn: [Piece], route: [Piece]) {
  require model.is_next_route(bed, drawn, route), route.size > 0
  claim are_gates_of(bed, route_gates(bed, route), route)

  model.leads_on(bed, route[route.size - 1])
}

proof fn gates_have_the_points(bed: Bed, drawn: [Piece], outlines: [Outline]) {
  require are_traced(bed, drawn, outlines)

  spec found = gates(bed, drawn, outlines)
  claim are_gates_of(bed, found, drawn)
  claim identical(points_of(outlines), found.map(gate => entry_point(bed, gate)))

  decreases outlines.size

  if outlines.last() is some(line) {
    start = drawn.size - (line.points.size - 1)
    (before, route) = (drawn[..start], drawn[start..])
    (earlier, later) = (gates(bed, before, outlines[..outlines.size - 1]), route_gates(bed, route))
    gates_have_the_points(bed, before, outlines[..outlines.size - 1])
    route_has_its_gates(bed, before, route)
    prove model.is_chain(bed, before, route)
      and drawn == before + route
      and found == earlier + later
    prove every gate in later { not earlier.has(gate) }
    prove identical(line.points[..later.size], later.map(gate => entry_point(bed, gate)))
  }
}

proof fn gate_is_in_an_interval(bed: Bed, gate: Piece) {
  require bed.is_valid(), is_gate(bed, gate)
  claim interval_of(gate).is_crossed(bed) and gate_of(bed, interval_of(gate)) == gate
  claim interval_of(gate).has(entry_point(bed, gate))

  piece = owner(bed, gate)
  pieces_stay_in_their_squares(bed, piece)
}

proof fn interval_has_a_gate(bed: Bed, interval: Interval) {
  require bed.has_square(0, 0), interval.is_crossed(bed)
  claim is_gate(bed, gate_of(bed, interval)) and interval_of(gate_of(bed, interval)) == interval
}

proof fn gates_fill_the_intervals(bed: Bed, drawn: [Piece], outlines: [Outline]) {
  require bed.is_valid(),
    bed.has_square(0, 0),
    are_traced(bed, drawn, outlines),
    is_all_drawn(bed, drawn)

  spec found = gates(bed, drawn, outlines)
  claim fill_the_intervals(bed, points_of(outlines), found.map(interval_of))

  gates_have_the_points(bed, drawn, outlines)
  prove every gate in found {
    interval_of(gate).is_crossed(bed)
      and gate_of(bed, interval_of(gate)) == gate
      and interval_of(gate).has(entry_point(bed, gate))
  } by {
    gate_is_in_an_interval(bed, gate)
  }

  prove every interval: Interval {
    if interval.is_crossed(bed) { found.map(interval_of).has(interval) }
  } by {
    interval_has_a_gate(bed, interval)
    prove found.has(gate_of(bed, interval))
  }
}

proof fn traced_lines_are_pieces(bed: Bed, drawn: [Piece], outlines: [Outline]) {
  require are_traced(bed, drawn, outlines)
  claim are_strokes(bed, outlines)
  decreases outlines.size

  if outlines.last() is some(line) {
    start = drawn.size - (line.points.size - 1)
    traced_lines_are_pieces(bed, drawn[..start], outlines[..outlines.size - 1])
  }
}

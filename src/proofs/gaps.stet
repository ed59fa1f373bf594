// Why a gap changes nothing outside the squares that it's a corner of.
part of chart

proof fn crossing_keeps_off_gaps(bed: Bed, piece: Piece) {
  require bed.is_valid(), interval_of(piece).is_crossed(bed)
  claim keeps_off_gaps(bed, piece)

  side = interval_of(piece)
  prove not (bed.is_gap(side.x, side.y) and bed.is_gap(side.end_x(), side.end_y()))
  ends_are_exact(side.x, side.end_x() - side.x)
  ends_are_exact(side.y, side.end_y() - side.y)
}

proof fn ends_are_exact(n: Int, along: Int) {
  require 0 <= n <= 1 << 48, 0 <= along <= 1
  claim coordinate(n) + 0.0 * coordinate(along) == coordinate(n)
  claim coordinate(n) + 1.0 * coordinate(along) == coordinate(n + along)

  prove F64(n) + 1.0 == F64(n + 1)
}

proof fn unsure_lines_are_listed(bed: Bed, route: [Piece]) {
  spec lines = model.unsure_lines(bed, route)

  claim every j in 0..lines.size {
    lines[j] < route.size and every i in 0..j { lines[i] < lines[j] }
  }

  claim every line, piece in route { lines.has(line) == bed.is_unsurveyed(piece.x, piece.y) }

  decreases route.size

  if route.size > 0 { unsure_lines_are_listed(bed, route[..route.size - 1]) }
}

proof fn traced_unsure_lines_are_sorted(bed: Bed, drawn: [Piece], outlines: [Outline]) {
  require are_traced(bed, drawn, outlines)
  claim every outline in outlines { outline.unsure_lines.is_sorted() }
  decreases outlines.size

  if outlines.last() is some(last) {
    start = drawn.size - (last.points.size - 1)
    traced_unsure_lines_are_sorted(bed, drawn[..start], outlines[..outlines.size - 1])
    unsure_lines_are_listed(bed, drawn[start..])
  }
}

proof fn surveyed_piece_stands(bed: Bed, truth: Bed, piece: Piece) {
  require agree_where_sounded(bed, truth)
  require is_piece(bed, piece), not bed.is_unsurveyed(piece.x, piece.y)
  claim is_piece(truth, piece)
  claim identical(entry_point(truth, piece), entry_point(bed, piece))
  claim identical(entry_point(truth, next(truth, piece)), entry_point(bed, next(bed, piece)))

  prove every y in piece.y..piece.y + 2 {
    every x in piece.x..piece.x + 2 {
      identical(sounding(truth.depths, bed.columns, x, y), sounding(bed.depths, bed.columns, x, y))
    }
  }

  prove truth.corners(piece.x, piece.y) == bed.corners(piece.x, piece.y)
}

// A route's line number `line` runs from where that piece comes in to where it goes out.
proof fn line_is_its_piece(bed: Bed, drawn: [Piece], route: [Piece], points: [Point], line: Int) {
  require 0 <= line < route.size
  require model.is_next_route(bed, drawn, route), model.are_points(bed, route[0], route, points)
  claim is_piece(bed, route[line])
  claim identical(points[line], entry_point(bed, route[line]))
  claim identical(points[line + 1], entry_point(bed, next(bed, route[line])))
}

proof fn drawn_piece_has_a_line(bed: Bed, drawn: [Piece], outlines: [Outline], piece: Piece) {
  require are_traced(bed, drawn, outlines), drawn.has(piece)
  claim have_line(outlines, entry_point(bed, piece), entry_point(bed, next(bed, piece)))
  decreases outlines.size

  if outlines.last() is some(last) {
    start = drawn.size - (last.points.size - 1)
    if not drawn[start..].has(piece) {
      drawn_piece_has_a_line(bed, drawn[..start], outlines[..outlines.size - 1], piece)
    }
  }
}

proof fn piece_has_a_line(bed: Bed, outlines: [Outline], piece: Piece) {
  require is_contour(bed, outlines), is_piece(bed, piece)
  claim have_line(outlines, entry_point(bed, piece), entry_point(bed, next(bed, piece)))

  prove every drawing: Drawing {
    if are_traced(bed, drawing.pieces, outlines) and is_all_drawn(bed, drawing.pieces) {
      have_line(outlines, entry_point(bed, piece), entry_point(bed, next(bed, piece)))
    }
  } by {
    drawn_piece_has_a_line(bed, drawing.pieces, outlines, piece)
  }
}

proof fn traced_sure_lines_stand(
  bed: Bed,
  drawn: [Piece],
  outlines: [Outline],
  truth: Bed,
  true_outlines: [Outline],
) {
  require agree_where_sounded(bed, truth)
  require are_traced(bed, drawn, outlines), is_contour(truth, true_outlines)
  claim are_sure_lines_in(outlines, true_outlines)
  decreases outlines.size

  if outlines.last() is some(last) {
    start = drawn.size - (last.points.size - 1)
    (before, route) = (drawn[..start], drawn[start..])
    traced_sure_lines_stand(bed, before, outlines[..outlines.size - 1], truth, true_outlines)
    unsure_lines_are_listed(bed, route)
    prove every line, piece in route {
      if not bed.is_unsurveyed(piece.x, piece.y) {
        have_line(true_outlines, last.points[line], last.points[line + 1])
      }
    } by {
      line_is_its_piece(bed, before, route, last.points, line)
      surveyed_piece_stands(bed, truth, piece)
      piece_has_a_line(truth, true_outlines, piece)
    }
  }
}

test "a step is the distance to the next square, where a column has eight" {
  expect Side.all.map(side => Int(toward(side)) - bias) == [-1, 8, 1, -8]
}

test "the steps follow the rules for a square, by whichever side it's entered" {
  (case, entry) = (each(0..16), each(Side.all))
  corners = corners_of(case)
  if not corners.is_entry(entry) { return }

  exit = if by_case[case] == saddle {
    partings[reversed(toward(entry))][3].exit
  } else {
    by_case[case]
  }

  expect exit == toward(corners.exit(entry))
}

test "a saddle's step is far only where it leaves the band" {
  from_right = partings[toward(:left)]
  expect from_right[0] == Parting { exit: toward(:top) + far, other: toward(:bottom) }
  expect from_right[1] == Parting { exit: toward(:top), other: toward(:bottom) }
  expect from_right[7] == Parting { exit: toward(:top), other: toward(:bottom) + far }
}

test "only a square whose corners are all alike is blank" {
  case = each(0..16)
  expect (by_case[case] == blank) == (case is 0 | 15)
}

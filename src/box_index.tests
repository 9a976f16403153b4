import ./samples { area }

test "the nearest box is found, whichever group it's in" {
  index = BoxIndex(List.filled_by(20, at => area(0, Mm(190 - at * 10), 7, Mm(194 - at * 10))))
  beside = Point { x: 8, y: Mm(each(0..20) * 10 + 2) }
  expect index.has_nearer(beside, 1.001) and not index.has_nearer(beside, 1)
}

expect not BoxIndex([]).has_nearer(Point { x: 0, y: 0 }, 1)

import ./samples { case_of, tile }

test "an empty case is one gap all the way round" {
  expect gaps(Case(), 5) == [Gap { start: 0, width: girth, floor: 0 }]
}

test "a gap can cross the slit, and a crack that's too narrow for any piece isn't one" {
  case = case_of([tile(0, 4, 0), tile(1, 12, 0), tile(2, 21, 0)])
  expect gaps(case, 0)
    == [Gap { start: 17, width: 4, floor: 0 }, Gap { start: 26, width: 22, floor: 0 }]
}

test "more leeway brings in shallower gaps, and in the end the whole rim" {
  case = case_of([tile(0, 0, 0), tile(1, 5, 2)])
  deepest = Gap { start: 10, width: 34, floor: 2 }
  next = Gap { start: 10, width: 39, floor: 8, rise: 6 }
  expect gaps(case, 5) == [deepest]
  expect gaps(case, 6) == [deepest, next]
  expect gaps(case, 8) == [deepest, next, Gap { start: 0, width: girth, floor: 10, rise: 8 }]
}

import ./helpers/samples { case_of, larva_at, tile }

test "her reach is a circle round her mouth" {
  larva = larva_at(100.0, 50.0)
  expect larva.can_reach(Point { x: 124.0, y: 50.0 })
    and larva.can_reach(Point { x: 84.0, y: 34.0 })
  expect not larva.can_reach(Point { x: 124.1, y: 50.0 })
  expect not larva.can_reach(Point { x: 83.0, y: 33.0 })
}

test "she can crawl to anywhere in the basin, without leaving it" (x: i16, y: i16) {
  goal = Point { x: F64(x), y: F64(y) }.within(basin_radius - 8.0)
  var larva = larva_at(180.0, 0.0), steps = 0
  while larva.mouth.distance_to(goal) > reach * 0.7 {
    larva.crawl_toward(goal, 0.1)
    steps += 1
    expect steps < 120 and larva.mouth.length() < basin_radius
  }
}

test "she grows as her case does" {
  half_built = case_of([tile(0, 0, 32)])
  expect (percent_grown(Case()), body_length(Case())) == (0, 30)
  expect (percent_grown(half_built), body_length(half_built)) == (50, 46)
  expect percent_grown(case_of([tile(0, 0, 77)])) == 100
}

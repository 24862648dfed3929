import ../helpers/samples { tile }

test "a tile that faces us is drawn across the axis, at about its own size" {
  // The radius there is 6.136, and 6.136 × sin(2.5 / 44 of a turn) is 2.14.
  expect project(tile(0, 10, 0), 12.5)?.transform() == "translate(4 0.00) scale(4 2.14)"
}

test "a tile on the far side is hidden, and one across the slit isn't" {
  expect project(tile(0, 20, 0), 0.0) is none
  expect project(tile(0, 42, 0), 0.5) == project(tile(0, 10, 0), 12.5)
}

test "neighbors meet without overlapping, however the tube is rolled" {
  facing = F64(each(0..girth))
  if project(tile(0, 41, 0), facing) is some(upper)
      and project(tile(1, 2, 0), facing) is some(lower) {
    expect upper.top < upper.bottom and upper.bottom == lower.top and lower.top < lower.bottom
  }
}

fn settled(take loose: Loose, step: F64) -> Loose {
  var seconds = 0.0
  while not loose.is_settled() {
    loose.drift(step)
    seconds += step
    expect loose.position.length() < basin_radius and seconds < 9.0
  }

  loose
}

test "wherever a piece is dropped, it stays in the basin and settles on its ring" (
  piece: Piece,
  x: i16,
  y: i16,
) {
  for step in [1.0 / 60.0, 0.1] {
    loose = settled(Loose.dropped(piece, Point { x: F64(x), y: F64(y) }), step)
    expect (loose.position.length() - ring_radius(piece)).abs() < 2.5
  }
}

test "gold that's dropped at the wall ends up inside shell that's dropped in the middle" {
  gold = Piece { id: 0, material: :gold, width: 5, length: 7 }
  shell = Piece { ..gold, material: :shell }
  expect 38.0 < settled(Loose.dropped(gold, Point { x: 190.0 }), 0.05).position.length() < 42.0
  expect 178.0 < settled(Loose.dropped(shell, Point {}), 0.05).position.length() < 182.0
}

test "a settled piece lies still until it's lifted" (piece: Piece) {
  resting = Loose { piece, position: Point { x: 50.0 } }
  var loose = copy resting
  loose.drift(1.0)
  expect loose == resting
  loose.lift()
  loose.drift(0.1)
  expect loose.position.y > 0.0
}

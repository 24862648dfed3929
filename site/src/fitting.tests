import ./helpers/samples { banded, case_of, tile }
import ./piece { Material, Side }

fn sized(id: Size, width: Side, length: Side, material: Material = :lapis) -> Piece {
  Piece { id, material, width, length }
}

// Offers the pieces to a gap of this width between two tiles, where the taste calls for lapis.
fn choice(width: Int, pieces: [Piece], taste: Taste = banded) -> Fit? {
  case = case_of([tile(100, 0, 0), tile(101, 5 + width, 0)])
  best_fit(case, taste, pieces, [Gap { start: 5, width, floor: 0 }])
}

test "the piece that fills the gap beats one that leaves a sliver" {
  expect choice(6, [sized(0, 5, 5), sized(1, 6, 6), sized(2, 4, 4)])?.piece.id == 1
}

test "a piece is turned if it fits better that way" {
  expect choice(6, [sized(0, 4, 6)])?.is_turned == true
  expect choice(6, [sized(0, 6, 8)])?.is_turned == false
}

test "a piece that would overlap is rejected, however much it's wanted" {
  expect choice(6, [sized(0, 7, 7)]) is none
  expect choice(6, [sized(0, 7, 7), sized(1, 4, 4, material: :grit)])?.piece.id == 1
  expect choice(6, []) is none
}

test "the wanted material beats a snugger piece of another" {
  expect choice(6, [sized(0, 6, 6, material: :gold), sized(1, 4, 4)])?.piece.id == 1
}

test "where there's plenty of room, the grain decides" {
  pieces = [sized(0, 5, 6), sized(1, 4, 4), sized(2, 7, 9)]
  expect choice(20, pieces, taste: Taste { ..banded, grain: :fine })?.piece.id == 1
  expect choice(20, pieces, taste: Taste { ..banded, grain: :bold })?.piece.id == 2
}

test "the deeper of two like gaps is filled first" {
  gaps = [Gap { start: 0, width: 6, floor: 1, rise: 1 }, Gap { start: 20, width: 6, floor: 0 }]
  expect best_fit(Case(), banded, [sized(0, 6, 6)], gaps)?.gap.start == 20
}

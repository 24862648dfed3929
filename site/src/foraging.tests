import ./helpers/samples { larva_at }
import ./piece { Material }
import ./point { Point }

// A larva at the middle wants lapis for this gap. Her other favorite is gold.
const first_gap = [Gap { start: 0, width: 20, floor: 0 }]

fn lying(id: Size, material: Material, x: F64, afloat: F64 = 0.0) -> Loose {
  Loose { piece: Piece { id, material, width: 5, length: 5 }, position: Point { x }, afloat }
}

fn ids_tried(basin: [Loose]) -> List<Size> {
  pieces_to_try(larva_at(0.0, 0.0), basin, first_gap).map(piece => piece.id)
}

fn goal_id(basin: [Loose]) -> Size? { next_goal(larva_at(0.0, 0.0), basin, first_gap)?.id }

test "she tries the three likeliest pieces, and the best of them last" {
  basin = [
    lying(0, :grit, 1.0), lying(1, :shell, 2.0), lying(2, :lapis, 20.0), lying(3, :gold, 3.0),
  ]
  expect ids_tried(basin) == [0, 3, 2]
}

test "she doesn't try a piece that's out of reach, or still afloat" {
  basin = [lying(0, :lapis, 24.5), lying(1, :lapis, 1.0, afloat: 0.1), lying(2, :grit, -24.0)]
  expect ids_tried(basin) == [2]
  expect ids_tried([]).is_empty()
}

test "she walks past other pieces to the nearest one that she wants" {
  others = [lying(0, :grit, 1.0), lying(1, :gold, 90.0)]
  expect goal_id(others + [lying(2, :lapis, 180.0), lying(3, :lapis, -150.0)]) == 3
  expect goal_id(others) == 1
  expect goal_id([lying(0, :lapis, 1.0, afloat: 0.1)]) is none
}

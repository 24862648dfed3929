import ./helpers/samples { banded, case_of, tile }
import ./piece { Material, Side }

// The gap is 6 wide, and the taste calls for lapis there.
fn verdict_on(material: Material, side: Side) -> Verdict {
  case = case_of([tile(1, 0, 0), tile(2, 11, 0)])
  piece = Piece { id: 0, material, width: side, length: side }
  trial(piece, case, banded, [Gap { start: 5, width: 6, floor: 0 }]).verdict
}

test "a verdict tells how the piece meets the gap" {
  expect verdict_on(:lapis, 7) == :overlaps
  expect verdict_on(:lapis, 6) == :snug
  expect verdict_on(:lapis, 5) == :fits
  expect verdict_on(:gold, 6) == :unwanted
}

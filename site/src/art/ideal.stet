// Draws the case that a taste would like best. Its pieces are only a picture, and aren't the
// hoard's.
import ../case { Case, Tile, girth }
import ../larva { full_growth }
import ../piece { Piece, Side }
import ../taste { Grain, Taste }
import ./tube { Tube }

// A finished case has been trimmed to about here.
const tail = 24

// The widths of a row's pieces, which go once round the tube, and their length.
fn row_of(grain: Grain) -> (List<Side>, Side) {
  match grain {
    :fine => (List.filled(11, 4), 4)
    :bold => ([7, 7, 8, 7, 7, 8], 8)
  }
}

fn ideal_case(taste: Taste) -> Case {
  (widths, length) = row_of(taste.grain)
  var case = Case()
  for row in 0..(full_growth - tail) / length {
    along = tail + row * length

    // Chevrons only show with a piece at their point, in the middle of the side that's drawn.
    var around = if taste.pattern == :chevrons { 4 } else { 0 }
    for width in widths {
      material = taste.wants(around + width / 2, along + length / 2)
      tile = Tile {
        piece: Piece { id: case.tiles.size, material, width, length },
        around: around % girth,
        along,
      }

      if not case.has_room_for(tile) { panic("a row's pieces overlap") }
      case.add(tile)
      around += width
    }
  }

  case
}

test "an ideal case is wholly to its taste, and shows both materials" (taste: Taste) {
  case = ideal_case(taste)
  expect taste.percent_met(case) == 100
  expect Set.of(case.tiles.map(tile => tile.piece.material)).size == 2
  expect case.tiles.size == if taste.grain == :fine { 154 } else { 42 }
}

pub view Ideal(taste: Taste) {
  live case = ideal_case(taste)

  <svg class="ideal" viewBox="-60 -11 64 22" aria-hidden="true"><Tube case={@case}/></svg>
}

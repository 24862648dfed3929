// Values that several modules' tests build on.
import ../case { Around, Case, Tile }
import ../larva { Jeweler, Larva }
import ../piece { Material, Piece }
import ../point { Point }
import ../taste { Taste }

// This wants lapis up to 12 from the tail, gold from there to 24, and so on.
pub const banded = Taste { ground: :lapis, accent: :gold, pattern: :bands, grain: :bold }

// The commission in the tests that have one.
pub const asked = Taste { ground: :glass, accent: :gold, pattern: :chevrons, grain: :fine }

// A tile that's 5 wide and 8 long.
pub fn tile(id: Size, around: Around, along: Size, material: Material = :grit) -> Tile {
  Tile { piece: Piece { id, material, width: 5, length: 8 }, around, along }
}

pub fn case_of(tiles: [Tile]) -> Case {
  var case = Case()
  for next in tiles {
    if not case.has_room_for(next) { panic("the test's tiles don't fit") }
    case.add(next)
  }

  case
}

pub fn larva_at(x: F64, y: F64) -> Larva {
  Larva { jeweler: Jeweler { name: "Tess", taste: banded }, mouth: Point { x, y } }
}

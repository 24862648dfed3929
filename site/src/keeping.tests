// A simulated keeper, for tests that need a courtyard with some history.
import math { tau }
import random { Rng }
import ./courtyard { Courtyard }
import ./founders
import ./piece { Material }
import ./point { Point }

pub const step = 0.1

pub fn top_up(edit courtyard: Courtyard, materials: [Material], edit rng: Rng) {
  for material in materials {
    if courtyard.hoard.basin.count(loose => loose.piece.material == material) < 35 {
      courtyard.scatter(material, Point.polar(100.0, rng.float() * tau), 8, edit rng)
    }
  }
}

// The courtyard after someone has kept it stocked with these materials for a while.
pub fn tended(materials: [Material], seconds: Int) -> Courtyard {
  var rng = random.new(7)
  var courtyard = founders.courtyard(edit rng)
  for _ in 0..seconds {
    top_up(edit courtyard, materials, edit rng)
    for _ in 0..10 { _ = courtyard.advance(step, edit rng) }
  }

  courtyard
}

// A simulated keeper, for tests that need time to pass without a page.
import math { tau }
import random { Rng }
import ../courtyard { Courtyard }
import ../founders
import ../piece { Material }
import ../point { Point }

pub const step = 0.1

// Nobody tends it meanwhile.
pub fn run(edit courtyard: Courtyard, seconds: Int, seed: Int = 1) {
  var rng = random.new(seed)
  for _ in 0..seconds * 10 { _ = courtyard.advance(step, edit rng) }
}

pub fn top_up(edit courtyard: Courtyard, materials: [Material], edit rng: Rng) {
  for material in materials {
    if courtyard.hoard.basin.count(loose => loose.piece.material == material) < 35 {
      courtyard.scatter(material, Point.polar(100.0, rng.float() * tau), 8, edit rng)
    }
  }
}

// The courtyard after someone has kept it stocked with these materials for a while.
pub fn tended(materials: [Material], seconds: Int, seed: Int = 7) -> Courtyard {
  var rng = random.new(seed)
  var courtyard = founders.courtyard(edit rng)
  for _ in 0..seconds {
    top_up(edit courtyard, materials, edit rng)
    for _ in 0..10 { _ = courtyard.advance(step, edit rng) }
  }

  courtyard
}

// The courtyard as a first visit finds it. The five are of different ages, so that a case is ready
// soon and the rest follow one at a time.
import math { tau }
import random { Rng }
import ./courtyard { Courtyard }
import ./current { basin_radius }
import ./hoard { Hoard }
import ./larva { Jeweler, Larva, Seat, body_length }
import ./names
import ./piece { Material }
import ./point { Point }
import ./rim
import ./taste { Taste }

// Each one's taste, and how far she has built.
const founders = [
  (Taste { ground: :lapis, accent: :gold, pattern: :bands, grain: :fine }, 72),
  (Taste { ground: :pearl, accent: :coral, pattern: :spiral, grain: :fine }, 58),
  (Taste { ground: :glass, accent: :amethyst, pattern: :chevrons, grain: :bold }, 46),
  (Taste { ground: :shell, accent: :glass, pattern: :stripes, grain: :bold }, 34),
  (Taste { ground: :coral, accent: :grit, pattern: :tips, grain: :fine }, 22),
]

const loose_of_each_material = 30

pub fn courtyard(edit rng: Rng) -> Courtyard {
  var hoard = Hoard(), larvae = List<Larva>()
  for seat, (taste, growth) in founders {
    angle = F64(seat) * tau * 0.4
    larva = Larva {
      jeweler: Jeweler { name: names.nth(seat), taste },
      mouth: Point.polar(60.0 + F64(seat) * 25.0, angle),
      heading: angle + tau / 5.0,
    }

    raise(edit hoard, seat, larva, growth, edit rng)
    larvae.push(larva)
  }

  for material in Material.all {
    for _ in 0..loose_of_each_material {
      hoard.scatter(material, Point.polar(basin_radius / 2.0, rng.float() * tau), edit rng)
    }
  }

  // The water is still turning a little when the visitor arrives.
  for _ in 0..20 { hoard.drift(0.25) }
  Courtyard(hoard, larvae, edit rng)
}

// Builds a case by the usual rules, with a few of whatever she wants always dropped at her mouth.
fn raise(edit hoard: Hoard, seat: Seat, larva: Larva, growth: Int, edit rng: Rng) {
  var leeway = 1
  while hoard.cases[seat].front() < growth {
    gaps = rim.gaps(hoard.cases[seat], leeway)
    wanted = larva.jeweler.taste.wants(gaps[0].start + 3, gaps[0].floor + 3)
    at_hand =
      hoard.basin.count(loose => loose.piece.material == wanted and larva.can_reach(loose.position))
    for _ in at_hand..5 { hoard.scatter(wanted, larva.mouth, edit rng) }

    tried = hoard.basin.map(loose => loose.piece)
    leeway = if hoard.build(seat, larva, tried, gaps) is none { leeway + 2 } else { 1 }
  }

  length = body_length(hoard.cases[seat])
  hoard.trim(seat, length, larva.mouth)
}

// A simulated keeper, for tests that need a courtyard with some history.
import json
import math { tau }
import random { Rng }
import ./case { Case, Tile }
import ./census { Census }
import ./commissions { Commission, Commissions }
import ./courtyard { Courtyard, Save, seconds_to_pupate }
import ./current { Loose, ring_radius }
import ./founders
import ./hoard { Hoard, Jewel }
import ./larva { Jeweler, Larva, Seat }
import ./names
import ./piece { Material, Piece }
import ./point { Point }
import ./samples { asked, banded, case_of, larva_at }
import ./taste { Taste }

pub const step = 0.1

// Its eggs are the same on every run.
pub fn courtyard_of(hoard: Hoard, larvae: [Larva]) -> Courtyard {
  var rng = random.new(1)
  Courtyard(hoard, larvae, edit rng)
}

pub fn top_up(edit courtyard: Courtyard, materials: [Material], edit rng: Rng) {
  for material in materials {
    if courtyard.hoard.basin.count(loose => loose.piece.material == material) < 35 {
      courtyard.scatter(material, Point.polar(100.0, rng.float() * tau), 8, edit rng)
    }
  }
}

// The courtyard after someone has kept it stocked with these materials for a while.
pub fn tended(materials: [Material], seconds: Int, seed: Int = 7) -> Courtyard {
  var rng = random.new(seed)
  var courtyard = founders.courtyard(edit rng)
  for _ in 0..seconds {
    top_up(edit courtyard, materials, edit rng)
    for _ in 0..10 { _ = courtyard.advance(step, edit rng) }
  }

  courtyard
}

// A basin with room for one more handful, and a necklace that would take hours to grow. Each of its
// cases is a copy, in new pieces, of the one that has the most pieces after eight minutes.
pub fn with_long_necklace(case_count: Size) -> Courtyard {
  var rng = random.new(1)
  var first = founders.courtyard(edit rng)
  first.scatter(:amethyst, Point {}, first.room() - 20, edit rng)

  finished = tended(Material.all, 480).hoard.necklace
  model = finished.max_by(jewel => jewel.case.tiles.size) else panic("nobody finished")
  necklace = List.filled_by(case_count, place => {
    var tiles = copy model.case.tiles
    for index in 0..tiles.size {
      tiles[index].piece.id = first.hoard.scattered + place * tiles.size + index
    }

    Jewel { maker: Jeweler { ..model.maker, name: names.nth(place) }, case: case_of(tiles) }
  })

  var larvae = copy first.larvae
  for seat in 0..larvae.size { larvae[seat].jeweler.name = names.nth(case_count + seat) }
  census = Census { basin: first.hoard.basin, cases: first.hoard.cases, necklace }
  courtyard_of(Hoard.from_stand_in(census) else panic("a piece is lost or doubled"), larvae)
}

// A courtyard that has no pieces, and so is quick to draw. The cases on its necklace are bare.
pub fn with_bare_cases(case_count: Size) -> Courtyard {
  var hoard = Hoard(), larvae = List.filled(5, larva_at(0.0, 0.0))
  for place in 0..case_count {
    hoard.string(0, Jeweler { name: names.nth(place), taste: banded })
  }

  for seat in 0..larvae.size { larvae[seat].jeweler.name = names.nth(case_count + seat) }
  courtyard_of(hoard, larvae)
}

// The same, but each case's maker is a daughter of the one before, with a taste of her own.
pub fn with_many_tastes(case_count: Size) -> Courtyard {
  var hoard = Hoard(), larvae = copy with_bare_cases(case_count).larvae, rng = random.new(1)
  var maker = Jeweler { name: names.nth(0), taste: banded }
  for place in 1..=case_count {
    hoard.string(0, maker)
    taste = maker.taste.passed_on(edit rng)
    maker = Jeweler { name: names.nth(place), mother: maker.name, generation: place + 1, taste }
  }

  larvae[0].jeweler = maker
  courtyard_of(hoard, larvae)
}

// Its cases are bare, and three larvae are about to fly: after half a second, and then one a
// second.
pub fn with_three_pupae(case_count: Size) -> Courtyard {
  start = with_bare_cases(case_count)
  var larvae = copy start.larvae
  for seat in 0..3 {
    larvae[seat].activity = :pupating
    larvae[seat].seconds = seconds_to_pupate - 0.5 - F64(seat)
  }

  courtyard_of(start.hoard, larvae)
}

// A first visit's larvae in an empty basin. Those in these seats fly after so many seconds.
pub fn first_visit_pupating(flights: [(Seat, F64)]) -> Courtyard {
  var rng = random.new(1)
  var larvae = copy founders.courtyard(edit rng).larvae
  for (seat, seconds) in flights {
    larvae[seat].activity = :pupating
    larvae[seat].seconds = seconds_to_pupate - seconds
  }

  courtyard_of(Hoard(), larvae)
}

// So many pieces of each material, numbered on from `first_id`.
fn pieces_of(amounts: [(Material, Size)], first_id: Size) -> List<Piece> {
  materials = amounts.flat_map(((material, count)) => List.filled(count, material))
  List.filled_by(materials.size, index => {
    Piece { id: first_id + index, material: materials[index], width: 5, length: 6 }
  })
}

// Five hatchlings with bare cases, these loose pieces, and a strung case for each list of pieces.
pub fn with_pieces(loose: [(Material, Size)], strung: [List<(Material, Size)>]) -> Courtyard {
  basin = pieces_of(loose, 0)
    .map(piece => Loose { piece, position: Point.polar(ring_radius(piece), F64(piece.id)) })
  var necklace = List<Jewel>(), count = basin.size
  for place, amounts in strung {
    pieces = pieces_of(amounts, count)
    count += pieces.size
    tiles = List.filled_by(pieces.size, index => {
      Tile { piece: pieces[index], around: index % 8 * 5, along: 20 + index / 8 * 6 }
    })

    maker = Jeweler { name: names.nth(place), taste: banded }
    necklace.push(Jewel { maker, case: case_of(tiles) })
  }

  hoard = Hoard.from_stand_in(Census { basin, cases: Hoard().cases, necklace })
    else panic("a piece is lost or doubled")
  courtyard_of(hoard, with_bare_cases(strung.size).larvae)
}

pub const two_hundred: List<(Material, Size)> = [(:gold, 20), (:lapis, 30), (:shell, 150)]

// Ondine's case has 71 pieces, Mirel's has 60 and Saffi's has 50.
pub fn with_three_cases() -> Courtyard {
  with_pieces(two_hundred, [[(:gold, 30), (:lapis, 41)], [(:pearl, 60)], [(:glass, 50)]])
}

// A case of 80 pieces, of which the first `liked` are what the taste wants.
fn finished_case(taste: Taste, liked: Int, first_id: Int) -> Case {
  case_of(List.filled_by(80, index => {
    (around, along) = (index % 8 * 5, 20 + index / 8 * 6)
    wanted = taste.wants(around + 2, along + 3)
    unwanted = if wanted == taste.ground { taste.accent } else { taste.ground }
    material = if index < liked { wanted } else { unwanted }
    Tile { piece: Piece { id: first_id + index, material, width: 5, length: 6 }, around, along }
  }))
}

// The first commission is for `asked`. Each of these larvae has a taste, a case with so many of its
// 80 pieces to that taste, and some seconds until she flies.
pub fn with_finished_cases(pupae: [(Taste, Int, F64)]) -> Courtyard {
  var larvae = copy first_visit_pupating([]).larvae, cases = copy Hoard().cases
  for seat, (taste, liked, seconds) in pupae {
    larvae[seat].jeweler.taste = taste
    larvae[seat].activity = :pupating
    larvae[seat].seconds = seconds_to_pupate - seconds
    cases[seat] = finished_case(taste, liked, seat * 80)
  }

  tastes = [asked, Taste { ..banded, ground: :grit }, Taste { ..banded, accent: :shell }]
  all = json.encode(tastes.map(taste => Commission { taste }))
  commissions = json.try_decode<Commissions>("\{\"all\":{all}}") else panic("two are alike")
  hoard = Hoard.from_stand_in(Census { basin: [], cases, necklace: [] })
    else panic("a piece is lost or doubled")
  Courtyard.from_stand_in(Save { hoard, larvae, commissions }) else panic("the save is unsound")
}

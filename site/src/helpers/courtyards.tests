// Ready-made courtyards, for tests to start from.
import json
import random
import ../case { Case, Tile }
import ../census { Census }
import ../commissions { Commission, Commissions }
import ../courtyard { Courtyard, Save, seconds_to_pupate }
import ../current { Loose, ring_radius }
import ../founders
import ../hoard { Hoard, Jewel }
import ../larva { Jeweler, Larva, Seat }
import ../names
import ../piece { Material, Piece }
import ../point { Point }
import ../taste { Taste }
import ./keeper { tended }
import ./samples { asked, banded, case_of, larva_at }

// Its eggs are the same on every run.
pub fn courtyard_of(hoard: Hoard, larvae: [Larva]) -> Courtyard {
  var rng = random.new(1)
  Courtyard(hoard, larvae, edit rng)
}

pub fn courtyard_from(save: Save) -> Courtyard {
  Courtyard.from_stand_in(save) else panic("the save is unsound")
}

// The worn cases are bare, unless they're given.
pub fn hoard_of(
  basin: [Loose] = [],
  worn: [Case] = Hoard().cases,
  necklace: [Jewel] = [],
) -> Hoard {
  Hoard.from_stand_in(Census { basin, cases: worn, necklace })
    else panic("a piece is lost or doubled")
}

// A basin with room for one more handful, and a necklace that would take hours to grow. Each of its
// cases is a copy, in new pieces, of the one that has the most pieces after eight minutes.
pub fn with_long_necklace(case_count: Size) -> Courtyard {
  var rng = random.new(1)
  var first = founders.courtyard(edit rng)
  first.scatter(:amethyst, Point {}, first.room() - 20, edit rng)

  finished = tended(Material.all, seconds: 480).hoard.necklace
  model = finished.max_by(jewel => jewel.case.tiles.size) else panic("nobody finished")
  necklace = List.filled_by(case_count, place => {
    var tiles = copy model.case.tiles
    for index in 0..tiles.size {
      tiles[index].piece.id = first.hoard.scattered + place * tiles.size + index
    }

    Jewel { maker: Jeweler { ..model.maker, name: names.nth(place) }, case: case_of(tiles) }
  })

  var larvae = copy first.larvae
  for seat in 0..larvae.size { larvae[seat].jeweler.name = names.nth(case_count + seat) }
  courtyard_of(
    hoard_of(basin: first.hoard.basin, worn: first.hoard.cases, necklace: necklace),
    larvae,
  )
}

// A courtyard that has no pieces, and so is quick to draw. The cases on its necklace are bare.
pub fn with_bare_cases(case_count: Size) -> Courtyard {
  var hoard = Hoard(), larvae = List.filled(5, larva_at(0.0, 0.0))
  for place in 0..case_count {
    hoard.string(0, Jeweler { name: names.nth(place), taste: banded })
  }

  for seat in 0..larvae.size { larvae[seat].jeweler.name = names.nth(case_count + seat) }
  courtyard_of(hoard, larvae)
}

// The same, but each case's maker is a daughter of the one before, with a taste of her own.
pub fn with_many_tastes(case_count: Size) -> Courtyard {
  var hoard = Hoard(), larvae = copy with_bare_cases(case_count).larvae, rng = random.new(1)
  var maker = Jeweler { name: names.nth(0), taste: banded }
  for place in 1..=case_count {
    hoard.string(0, maker)
    taste = maker.taste.varied(edit rng)
    maker = Jeweler { name: names.nth(place), mother: maker.name, generation: place + 1, taste }
  }

  larvae[0].jeweler = maker
  courtyard_of(hoard, larvae)
}

// A first visit's larvae, in an empty basin.
pub fn with_founders() -> Courtyard {
  var rng = random.new(1)
  courtyard_of(Hoard(), founders.courtyard(edit rng).larvae)
}

fn pupate(edit larva: Larva, flies_in: Duration) {
  larva.activity = :pupating
  larva.seconds = seconds_to_pupate - F64(flies_in.ms()) / 1000.0
}

pub data Pupa { seat: Seat, flies_in: Duration }

// The same pieces and larvae, but some of those are about to fly.
pub fn with_pupae(start: Courtyard, pupae: [Pupa]) -> Courtyard {
  var larvae = copy start.larvae
  for pupa in pupae { pupate(edit larvae[pupa.seat], pupa.flies_in) }
  courtyard_of(start.hoard, larvae)
}

// The first three larvae fly after half a second, and then one a second.
pub fn with_three_pupae(bare_cases: Size) -> Courtyard {
  pupae = List.filled_by(3, seat => Pupa { seat, flies_in: 500ms + 1s * seat })
  with_pupae(with_bare_cases(bare_cases), pupae)
}

// So many pieces of each material, numbered on from `first_id`.
fn pieces_of(amounts: [(Material, Size)], first_id: Size) -> List<Piece> {
  materials = amounts.flat_map(((material, count)) => List.filled(count, material))
  List.filled_by(materials.size, index => {
    Piece { id: first_id + index, material: materials[index], width: 5, length: 6 }
  })
}

// Five hatchlings with bare cases, these loose pieces, and a strung case for each list of pieces.
pub fn with_pieces(loose: [(Material, Size)], strung: [List<(Material, Size)>]) -> Courtyard {
  basin = pieces_of(loose, 0)
    .map(piece => Loose { piece, position: Point.polar(ring_radius(piece), F64(piece.id)) })
  var necklace = List<Jewel>(), count = basin.size
  for place, amounts in strung {
    pieces = pieces_of(amounts, count)
    count += pieces.size
    tiles = List.filled_by(pieces.size, index => {
      Tile { piece: pieces[index], around: index % 8 * 5, along: 20 + index / 8 * 6 }
    })

    maker = Jeweler { name: names.nth(place), taste: banded }
    necklace.push(Jewel { maker, case: case_of(tiles) })
  }

  courtyard_of(hoard_of(basin: basin, necklace: necklace), with_bare_cases(strung.size).larvae)
}

pub const two_hundred: List<(Material, Size)> = [(:gold, 20), (:lapis, 30), (:shell, 150)]

// Ondine's case has 71 pieces, Mirel's has 60 and Saffi's has 50.
pub fn with_three_cases() -> Courtyard {
  with_pieces(loose: two_hundred, strung: [
    [(:gold, 30), (:lapis, 41)],
    [(:pearl, 60)],
    [(:glass, 50)],
  ])
}

// A larva who's about to leave a case of 80 pieces, of which `liked` are to her taste.
pub data Finisher { taste: Taste, liked: Int, flies_in: Duration }

fn case_by(finisher: Finisher, first_id: Int) -> Case {
  taste = finisher.taste
  case_of(List.filled_by(80, index => {
    (around, along) = (index % 8 * 5, 20 + index / 8 * 6)
    wanted = taste.wants(around + 2, along + 3)
    unwanted = if wanted == taste.ground { taste.accent } else { taste.ground }
    material = if index < finisher.liked { wanted } else { unwanted }
    Tile { piece: Piece { id: first_id + index, material, width: 5, length: 6 }, around, along }
  }))
}

// They have the first seats, and the first commission is for `asked`.
pub fn with_finishers(finishers: [Finisher]) -> Courtyard {
  var larvae = copy with_founders().larvae, worn = copy Hoard().cases
  for seat, finisher in finishers {
    larvae[seat].jeweler.taste = finisher.taste
    pupate(edit larvae[seat], finisher.flies_in)
    worn[seat] = case_by(finisher, seat * 80)
  }

  tastes = [asked, Taste { ..banded, ground: :grit }, Taste { ..banded, accent: :shell }]
  all = json.encode(tastes.map(taste => Commission { taste }))
  commissions = json.try_decode<Commissions>("\{\"all\":{all}}") else panic("two are alike")
  courtyard_from(Save { hoard: hoard_of(worn: worn), larvae, commissions })
}

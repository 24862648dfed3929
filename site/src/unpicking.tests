// Taking cases apart, and what the courtyard does afterward.
import json
import random
import ./courtyard { Courtyard, Save }
import ./current { ring_radius }
import ./founders
import ./helpers/courtyards {
  Finisher, courtyard_from, with_finishers, with_pieces, with_three_cases, with_three_pupae,
}
import ./helpers/keeper { run, step, top_up }
import ./helpers/samples { asked }
import ./hoard { Jewel }
import ./names
import ./piece { Material }

fn strung(courtyard: Courtyard) -> List<Text> {
  courtyard.hoard.necklace.map(jewel => jewel.maker.name)
}

fn unpick_at(edit courtyard: Courtyard, place: Size) {
  expect courtyard.unpick(copy courtyard.hoard.necklace[place])
}

test "a case is unpicked wherever it has moved to, and only once" {
  var courtyard = with_three_cases()
  mirels = copy courtyard.hoard.necklace[1]
  courtyard.restring(1, each(0, 1, 2))
  expect courtyard.unpick(mirels) and not courtyard.unpick(mirels)
  expect strung(courtyard) == ["Ondine", "Saffi"] and courtyard.unpicked == [mirels.maker]
  expect courtyard.hoard.basin.size == 260
  expect courtyard.hoard.basin[200..].map(loose => loose.piece)
    == mirels.case.tiles.map(tile => tile.piece)
  expect json.try_decode<Courtyard>(json.encode(courtyard)) == courtyard
}

test "another case by a maker of the same name isn't unpicked" {
  var courtyard = with_three_cases()
  expect not courtyard.unpick(with_pieces(loose: [], strung: [[(:grit, 60)]]).hoard.necklace[0])
  expect courtyard == with_three_cases()
}

test "a sealed case can't be unpicked, though one that fell short can" {
  var courtyard = with_finishers([
    Finisher { taste: asked, liked: 71, flies_in: 0.5s },
    Finisher { taste: asked, liked: 80, flies_in: 1.5s },
  ])
  run(edit courtyard, seconds: 2)
  [short, sealed] = copy courtyard.hoard.necklace else panic("two should have flown")
  expect not courtyard.unpick(sealed) and not courtyard.unpick(Jewel { ..sealed, is_sealed: false })
  expect courtyard.unpick(short)
  expect courtyard.hoard.necklace == [sealed] and courtyard.commissions_met() == 1
}

test "a full basin takes all of the pieces" {
  var courtyard = with_pieces(loose: [(:shell, 500)], strung: [[(:gold, 71)]])
  unpick_at(edit courtyard, 0)
  expect courtyard.hoard.basin.size == 571 and courtyard.room() == 0
}

test "the current sorts the pieces onto their rings" {
  var courtyard = with_pieces(loose: [], strung: [Material.all.map(material => (material, 8))])
  unpick_at(edit courtyard, 0)
  expect courtyard.hoard.basin.size == 64
  for loose in courtyard.hoard.basin {
    var carried = copy loose
    for _ in 0..100 { carried.drift(step) }
    expect carried.is_settled() and carried.position.length().is_near(ring_radius(loose.piece), 8.0)
  }
}

test "a maker is no longer a partner, but a cross with her that's already chosen stands" {
  var courtyard = with_three_pupae(bare_cases: 2)
  ondine = copy courtyard.hoard.necklace[0].maker
  courtyard.cross(0, ondine, [:size])
  unpick_at(edit courtyard, 0)
  expect courtyard.cross(1, ondine, [:size]) fails :not_a_partner
  run(edit courtyard, seconds: 1)
  expect courtyard.larvae[0].jeweler.partner == "Ondine"
}

test "daughters get new names, even if an earlier page has dropped the unpicked makers" {
  var courtyard = with_three_pupae(bare_cases: 3)
  for _ in 0..2 { unpick_at(edit courtyard, 0) }
  if each(true, false) {
    courtyard = courtyard_from(Save { hoard: courtyard.hoard, larvae: courtyard.larvae })
  }

  run(edit courtyard, seconds: 3)
  expect courtyard.larvae.map(larva => larva.jeweler.name)
    == ["Perla", "Nixie", "Alba", "Wren", "Zaida"]
}

test "a keeper who unpicks and restrings for twenty minutes has the necklace in her notes" {
  set_time_limit(120s)
  var rng = random.new(each(0..3))
  var courtyard = founders.courtyard(edit rng), notes = List<Text>(), hatched = 5
  for _ in 0..1200 {
    top_up(edit courtyard, Material.all, edit rng)
    for _ in 0..10 {
      for adult in courtyard.advance(step, edit rng) {
        notes.push(adult.jeweler.name)
        daughter = courtyard.larvae.first_where(larva => larva.jeweler.mother == adult.jeweler.name)
        expect daughter?.jeweler.name == names.nth(hatched)
        hatched += 1
      }
    }

    if notes.size < 2 or not rng.chance(0.03) { continue }
    (from, to) = (rng.below(notes.size), rng.below(notes.size))
    name = notes.remove(from)
    if rng.chance(0.5) or courtyard.hoard.necklace[from].is_sealed {
      courtyard.restring(from, to)
      notes.insert(to, name)
    } else {
      unpick_at(edit courtyard, from)
    }

    expect strung(courtyard) == notes
    expect json.try_decode<Courtyard>(json.encode(courtyard)) == courtyard
  }

  expect courtyard.unpicked.size >= 5
}

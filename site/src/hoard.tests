import json
import random
import ./helpers/samples { banded, larva_at }
import ./rim

fn hoard_with(pieces: [(Material, F64)]) -> Hoard {
  var hoard = Hoard(), rng = random.new(1)
  for (material, x) in pieces { hoard.scatter(material, Point { x }, edit rng) }
  hoard
}

// The larva in seat 2, who's in the middle of the basin, has tried every piece in it.
fn build_once(edit hoard: Hoard) -> Fit? {
  tried = hoard.basin.map(loose => loose.piece)
  gaps = rim.gaps(hoard.cases[2], 9)
  hoard.build(2, larva_at(0.0, 0.0), tried, gaps)
}

fn built_from(count: Size) -> Hoard {
  var hoard = hoard_with(List.filled(count, (Material.lapis, 0.0)))
  for _ in 0..count { expect build_once(edit hoard) is not none }
  hoard
}

test "a larva makes do with grit when the lapis that she wants is just out of reach" {
  var hoard = hoard_with([(:lapis, 25.0), (:grit, 23.0)])
  expect build_once(edit hoard)?.piece.material == :grit
  expect build_once(edit hoard) is none
  expect hoard.basin.map(loose => loose.piece.id) == [0]
  expect hoard.cases.map(case => case.tiles.size) == [0, 0, 1, 0, 0]
}

test "when two larvae have tried one piece, only the first gets it" {
  var hoard = hoard_with([(:lapis, 0.0), (:lapis, 0.0)])
  tried = [hoard.basin[1].piece]
  gaps = rim.gaps(Case(), 0)
  expect hoard.build(0, larva_at(5.0, 0.0), tried, gaps)?.piece.id == 1
  expect hoard.build(1, larva_at(0.0, 5.0), tried, gaps) is none
}

test "trimmed pieces fall back into the basin, oldest first" {
  var hoard = built_from(40)
  before = hoard.cases[2].tiles.map(tile => tile.piece)
  hoard.trim(2, 20, Point { x: 70.0 })
  expect hoard.basin.size > 5 and hoard.basin.all(loose => loose.position == Point { x: 70.0 })
  expect hoard.basin.map(loose => loose.piece) + hoard.cases[2].tiles.map(tile => tile.piece)
    == before
}

test "a case goes on the necklace whole" {
  var hoard = built_from(10)
  case = copy hoard.cases[2]
  hoard.string(2, larva_at(0.0, 0.0).jeweler)
  expect hoard.necklace.map(jewel => jewel.case) == [case] and hoard.cases[2] == Case()
}

test "a hoard reads back as it was saved, but not if a piece is lost or doubled" {
  var hoard = built_from(40)
  hoard.trim(2, 20, Point {})
  hoard.string(2, larva_at(0.0, 0.0).jeweler)
  expect build_once(edit hoard) is not none
  saved = json.encode(hoard)
  expect json.try_decode<Hoard>(saved) == hoard
  expect json.try_decode<Hoard>(saved.replace(`"id":7,`, `"id":8,`)) is none
  expect json.try_decode<Hoard>(saved.replace(`"id":7,`, `"id":40,`)) is none
}

test "a case can be moved forward, backward or nowhere" {
  (from, to, expected) = each((0, 2, "BCAD"), (3, 1, "ADBC"), (0, 3, "BCDA"), (2, 2, "ABCD"))
  var hoard = Hoard()
  for name in ["A", "B", "C", "D"] { hoard.string(0, Jeweler { name, taste: banded }) }
  hoard.restring(from, to)
  expect hoard.necklace.map(jewel => jewel.maker.name).join("") == expected
}

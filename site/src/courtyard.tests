import random
import ./case { Case, girth }
import ./current { basin_radius }
import ./founders
import ./helpers/courtyards { courtyard_of }
import ./helpers/keeper { step, tended, top_up }
import ./helpers/samples { larva_at }
import ./trials

fn percent_covered(case: Case) -> Int {
  case.tiles.sum(tile => tile.width() * tile.length()) * 100 / (girth * case.length())
}

test "well supplied larvae leave close-set cases that follow their tastes" {
  necklace = tended(Material.all, seconds: 480).hoard.necklace
  expect necklace.size >= 7
  for jewel in necklace {
    expect 53 <= jewel.case.length() <= 62 and percent_covered(jewel.case) >= 75
    expect (jewel.maker.taste.percent_met(jewel.case) else 0) >= 90
  }
}

test "larvae that get nothing but grit still finish, in grit" {
  set_time_limit(120s)
  last = tended([:grit], seconds: 600).hoard.necklace.last() else panic("nobody finished")
  expect last.maker.generation > 1

  // The first visit's other pieces are trimmed off and used again, until they've all been strung.
  later = tended([:grit], seconds: 1800, seed: each(0..8)).hoard.necklace.last()
    else panic("nobody finished")
  expect later.case.tiles.count(tile => tile.piece.material != :grit) < 5
}

test "five hatchlings that get only grit each leave a case of it within ten minutes" {
  set_time_limit(120s)
  var rng = random.new(each(0..12))
  hatchlings = founders.courtyard(edit rng).larvae
  var courtyard = Courtyard(Hoard(), hatchlings, edit rng)
  for _ in 0..600 {
    top_up(edit courtyard, [:grit], edit rng)
    clutches = copy courtyard.clutches
    for _ in 0..10 { _ = courtyard.advance(step, edit rng) }
    for seat, larva in courtyard.larvae { expect clutches[seat].eggs.has(larva.jeweler.taste) }
  }

  for hatchling in hatchlings {
    hers = courtyard.hoard.necklace.first_where(jewel => jewel.maker == hatchling.jeweler)
    case = hers?.case else panic("she hasn't flown")
    expect case.front() >= 80 and case.tiles.all(tile => tile.piece.material == :grit)
  }
}

test "with nothing scattered they use up the basin and wait, and go on when there's more" {
  var courtyard = tended([], seconds: 420), rng = random.new(1)
  expect courtyard.hoard.basin.is_empty()
    and courtyard.larvae.all(larva => larva.activity == :waiting)
  courtyard.scatter(:shell, Point {}, 5, edit rng)
  for _ in 0..300 { _ = courtyard.advance(step, edit rng) }
  expect courtyard.hoard.basin.count(loose => loose.piece.id >= courtyard.hoard.scattered - 5) < 5
}

test "scattering stops when the basin is full" {
  var rng = random.new(1)
  var courtyard = founders.courtyard(edit rng)
  courtyard.scatter(:gold, Point {}, 1000, edit rng)
  expect courtyard.hoard.basin.size == 500 and courtyard.room() == 0
}

// Compares one seat before and after a step, without using the code's own tests of reach.
fn check_step(before: Courtyard, after: Courtyard, seat: Seat) {
  (was, now) = (before.hoard.cases[seat].tiles[..], after.hoard.cases[seat].tiles[..])
  larva = before.larvae[seat]
  if after.larvae[seat].jeweler != larva.jeweler {
    expect after.larvae[seat].jeweler.mother == larva.jeweler.name and now.is_empty()
    expect after.hoard.necklace.any(
      jewel => jewel.maker == larva.jeweler and jewel.case.tiles == was
    )
    (mothers, hers) = (larva.jeweler.taste, after.larvae[seat].jeweler.taste)
    kept = [
      mothers.ground == hers.ground,
      mothers.accent == hers.accent,
      mothers.pattern == hers.pattern,
      mothers.grain == hers.grain,
    ]
    expect kept.count(is_kept => is_kept) >= 3 and before.clutches[seat].eggs.has(hers)
  } else if now.size > was.size {
    expect now[..now.size - 1] == was
    source = before.hoard.basin.first_where(loose => loose.piece == now[was.size].piece)
    offset = (source?.position else panic("it wasn't in the basin")) - larva.mouth
    expect offset.x.hypot(offset.y) <= 24.0
  } else {
    expect now == was[was.size - now.size..]
  }

  expect after.larvae[seat].mouth.length() < basin_radius
  expect larva.activity is not :fetching(_) or larva.seconds < 30.0
}

test "all five keep the rules at every step, while someone scatters and stirs" {
  var rng = random.new(each(0..3))
  var courtyard = founders.courtyard(edit rng)
  for _ in 0..1500 {
    if rng.chance(0.05) { top_up(edit courtyard, Material.all, edit rng) }
    if rng.chance(0.003) { courtyard.stir() }
    before = copy courtyard
    _ = courtyard.advance(step, edit rng)
    for seat in 0..larva_count { check_step(before, courtyard, seat) }
  }

  expect not courtyard.hoard.necklace.is_empty()
}

// Five larvae at these places, who have all just finished measuring the same three pieces at the
// middle of the basin.
fn rivals(places: [F64], edit rng: Rng) -> Courtyard {
  var hoard = Hoard()
  for material in [Material.grit, :lapis, :lapis] { hoard.scatter(material, Point {}, edit rng) }
  tried = hoard.basin.map(loose => loose.piece)
  courtyard_of(hoard, places.map(x => Larva {
    ..larva_at(x, 0.0),
    activity: :measuring(tried),
    seconds: 1.5,
  }))
}

test "when all five choose at once, each who's near enough gets the best that's left" {
  var rng = random.new(1)
  var courtyard = rivals([10.0, 60.0, -10.0, 5.0, 0.0], edit rng)
  _ = courtyard.advance(0.01, edit rng)
  expect courtyard.hoard.cases.map(
    case => case.tiles.map(tile => tile.piece.material.name).join(" ")
  ) == ["lapis", "", "lapis", "grit", ""]
  expect courtyard.hoard.basin.is_empty()
  expect courtyard.larvae.map(larva => larva.misses) == [0, 1, 0, 0, 1]
}

test "a piece that the current has just carried out of reach isn't taken" {
  var rng = random.new(1)
  var courtyard = rivals([-23.0; 5], edit rng)
  _ = courtyard.advance(step, edit rng)
  expect courtyard.hoard.basin.size == 3 and courtyard.larvae.all(larva => larva.misses == 1)
}

test "she isn't seen holding a piece that another has just set in her own case" {
  var rng = random.new(1)
  start = rivals([0.0; 5], edit rng)
  var larvae = copy start.larvae
  for seat in 1..larva_count { larvae[seat].seconds = 1.2 }
  var courtyard = courtyard_of(start.hoard, larvae)
  _ = courtyard.advance(0.01, edit rng)

  taken = courtyard.hoard.cases[0].tiles[0].piece.id
  expect trials.so_far(courtyard, 1).map(trial => trial.fit.piece.id)
    == [0, 1, 2].filter(id => id != taken)
}

test "she doesn't toss away a piece that has left her reach" {
  var rng = random.new(1)
  var courtyard = rivals([-23.0; 5], edit rng)
  untouched = courtyard.hoard.basin.map(loose => loose.drifted(step))
  _ = courtyard.advance(step, edit rng)
  expect courtyard.hoard.basin == untouched
}

test "a courtyard reads back as it was saved, whatever its larvae are doing" {
  var rng = random.new(each(0..3))
  var courtyard = founders.courtyard(edit rng)
  while courtyard.hoard.necklace.is_empty() {
    for _ in 0..8 { _ = courtyard.advance(step, edit rng) }
    expect json.try_decode<Courtyard>(json.encode(courtyard)) == courtyard
  }
}

test "a save isn't read if a larva is missing, or has another's eggs" {
  var rng = random.new(1)
  var save = founders.courtyard(edit rng).stand_in()
  match each("larva", "clutch", "swap") {
    "larva" => save = Save { hoard: save.hoard, larvae: save.larvae[..4] }
    "clutch" => save.clutches = save.clutches.map(clutches => clutches[..4])
    else => save.clutches = save.clutches.map(clutches => clutches.reversed())
  }

  expect json.try_decode<Courtyard>(json.encode(save)) is none
}

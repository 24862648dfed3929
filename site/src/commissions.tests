import random
import ./courtyard { Courtyard }
import ./founders
import ./helpers/courtyards { Finisher, with_finishers }
import ./helpers/keeper { run }
import ./helpers/samples { asked }

fn seals(courtyard: Courtyard) -> List<Bool> {
  courtyard.hoard.necklace.map(jewel => jewel.is_sealed)
}

fn check_that_it_is_new(taste: Taste, courtyard: Courtyard) {
  distances = courtyard.larvae.map(larva => {
    hers = larva.jeweler.taste
    [
      hers.ground != taste.ground,
      hers.accent != taste.accent,
      hers.pattern != taste.pattern,
      hers.grain != taste.grain,
    ].count(differs => differs)
  })

  expect distances.has(2) and not distances.has(0)
  expect courtyard.commissions.all.count(commission => commission.taste == taste) == 1
}

test "a first visit has three commissions, each two likings from a larva" {
  var rng = random.new(each(0..20))
  first = founders.courtyard(edit rng)
  expect first.commissions.all.size == 3 and first.commissions_met() == 0
  for commission in first.commissions.all { check_that_it_is_new(commission.taste, first) }
}

test "a commission takes the exact taste, and 72 pieces of 80" {
  large = Taste { ..asked, grain: :bold }
  var courtyard = with_finishers([
    Finisher { taste: large, liked: 80, flies_in: 0.5s },
    Finisher { taste: asked, liked: 71, flies_in: 1.5s },
    Finisher { taste: asked, liked: 72, flies_in: 2.5s },
  ])
  (before, seed) = (copy courtyard.commissions, each(0..8))
  run(edit courtyard, seconds: 1, seed: seed)
  expect seals(courtyard) == [false] and courtyard.commissions == before

  run(edit courtyard, seconds: 1, seed: seed)
  expect seals(courtyard) == [false, false] and courtyard.commissions_met() == 0
  expect courtyard.commissions.all[0]
    == Commission { taste: asked, attempt: Attempt { maker: "Mirel", percent: 88 } }

  run(edit courtyard, seconds: 1, seed: seed)
  expect seals(courtyard) == [false, false, true] and courtyard.commissions_met() == 1
  expect courtyard.commissions.all[1..] == before.all[1..]
  expect not courtyard.commissions.asks_for(asked) and courtyard.commissions.all[0].attempt is none
  check_that_it_is_new(courtyard.commissions.all[0].taste, courtyard)
}

test "of several who fly in the same moment, just one has the seal for a commission" {
  set_time_limit(120s)
  (liked, expected) = each(
    ([80, 80, 80, 80, 80], [true, false, false, false, false]),
    ([71, 80, 71, 80, 0], [false, true, false, false, false]),
  )
  start =
    with_finishers(liked.map(count => Finisher { taste: asked, liked: count, flies_in: 0.5s }))
  for seed in 0..300 {
    var courtyard = copy start
    run(edit courtyard, seconds: 1, seed: seed)
    expect seals(courtyard) == expected and not courtyard.commissions.asks_for(asked)
    check_that_it_is_new(courtyard.commissions.all[0].taste, courtyard)
  }
}

test "all three commissions can be met in the same moment" {
  tastes = with_finishers([]).commissions.all.map(commission => commission.taste)
  var courtyard = with_finishers(tastes.map(taste => Finisher { taste, liked: 80, flies_in: 0.5s }))
  run(edit courtyard, seconds: 1, seed: each(0..20))
  expect seals(courtyard) == [true, true, true] and courtyard.commissions_met() == 3
  for commission in courtyard.commissions.all {
    expect not tastes.has(commission.taste)
    check_that_it_is_new(commission.taste, courtyard)
  }
}

import ./courtyard { Courtyard }
import ./helpers/courtyards { Pupa, with_founders, with_pupae }
import ./helpers/keeper { run }
import ./words

const ondine = 0
const mirel = 1
const saffi = 2
const juno = 3

fn cross(edit courtyard: Courtyard, seat: Int, partner: Int, taken: [Liking]) {
  courtyard.cross(seat, copy courtyard.larvae[partner].jeweler, taken)
}

test "a partner may fly first and serve several crosses, and her own daughter is from her eggs" {
  var courtyard = with_pupae(with_founders(), [
    Pupa { seat: ondine, flies_in: 0.5s },
    Pupa { seat: saffi, flies_in: 1.5s },
    Pupa { seat: mirel, flies_in: 1.5s },
  ])
  (partner, eggs) = (copy courtyard.larvae[ondine].jeweler, copy courtyard.clutches[ondine].eggs)
  cross(edit courtyard, saffi, ondine, [:accent, :size])
  seed = each(0..8)
  run(edit courtyard, seconds: 1, seed: seed)
  hers = copy courtyard.larvae[ondine].jeweler
  expect hers.mother == "Ondine" and hers.partner is none and eggs.has(hers.taste)

  courtyard.cross(mirel, partner, [:pattern])
  run(edit courtyard, seconds: 1, seed: seed)
  daughters = [saffi, mirel].map(seat => courtyard.larvae[seat].jeweler)
  expect daughters.map(daughter => words.taste(daughter.taste))
    == ["chevrons of gold on glass, in small pieces", "bands of coral on pearl, in small pieces"]
  expect words.lineage(daughters[0]) == "Daughter of Saffi, crossed with Ondine, generation 2"
  expect courtyard.clutches.all(clutch => clutch.choice is none)
}

test "a cross that's refused changes nothing, and one that's accepted replaces the egg" {
  var courtyard = with_pupae(with_founders(), [Pupa { seat: juno, flies_in: 0.5s }])
  courtyard.choose_egg(juno, 1)
  before = copy courtyard
  expect cross(edit courtyard, juno, saffi, [:ground]) fails Refusal.one_material(:glass)
  expect cross(edit courtyard, juno, saffi, []) fails Refusal.nothing_taken
  expect cross(edit courtyard, juno, juno, [:size]) fails Refusal.not_a_partner
  expect courtyard == before

  cross(edit courtyard, juno, saffi, [:ground, :accent])
  run(edit courtyard, seconds: 1, seed: 0)
  expect words.taste(courtyard.larvae[juno].jeweler.taste)
    == "stripes of amethyst on glass, in large pieces"
}

test "an egg replaces a cross, and leaves no partner in her daughter's line" {
  var courtyard = with_pupae(with_founders(), [Pupa { seat: juno, flies_in: 0.5s }])
  cross(edit courtyard, juno, mirel, Liking.all)
  courtyard.choose_egg(juno, 3)
  chosen = courtyard.clutches[juno].eggs[3]
  run(edit courtyard, seconds: 1, seed: each(0..8))
  daughter = courtyard.larvae[juno].jeweler
  expect daughter.taste == chosen and daughter.partner is none
}

import json
import random
import ./helpers/samples { banded }

test "any change of one liking can turn up in an egg, and nothing else does" {
  var rng = random.new(1), seen = Set<Taste>()
  for _ in 0..200 {
    eggs = Clutch(banded, edit rng).eggs
    expect eggs[0] == banded and Set.of(eggs).size == 4
    for egg in eggs[1..] { seen.add(egg) }
  }

  // There are six other materials for each of the two, four other patterns and one other size.
  expect seen.size == 17
  expect seen.count(egg => egg == Taste { ..banded, pattern: egg.pattern }) == 4
  expect seen.count(egg => egg.ground != :lapis) == 6
    and seen.count(egg => egg.accent != :gold) == 6
}

test "left to chance, each egg hatches about as often as the others" {
  var rng = random.new(1)
  clutch = Clutch(banded, edit rng)
  hatched = List.filled_by(1000, _ => clutch.hatch(edit rng))
  for egg in clutch.eggs { expect 200 <= hatched.count(taste => taste == egg) <= 300 }
}

test "a saved clutch isn't read if an egg is missing, doubled or too unlike her" {
  fine = Taste { ..banded, grain: :fine }
  start: List<Taste> = [banded, fine, Taste { ..banded, pattern: :tips }]
  (last, is_sound): (List<Taste>, Bool) = each(
    ([Taste { ..banded, ground: :grit }], true),
    ([], false),
    ([fine], false),
    ([Taste { ..fine, ground: :grit }], false),
  )
  saved = "\{\"eggs\":{json.encode(start + last)}}"
  expect (json.try_decode<Clutch>(saved) is not none) == is_sound
}

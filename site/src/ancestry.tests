import random
import ./case { Case }
import ./helpers/courtyards { with_many_tastes }
import ./helpers/samples { banded }

test "a line is the same however the necklace is ordered, and whichever cases are unpicked" {
  in_order = with_many_tastes(case_count: 50).hoard.necklace
  var necklace = copy in_order, rng = random.new(each(0..4))
  rng.shuffle(edit necklace)
  (place, strung) = (each(0, 1, 44), each(50, 30, 0))
  unpicked = necklace[strung..].map(jewel => jewel.maker)
  expect line(in_order[place].maker, necklace[..strung], unpicked)
      .map(generation => generation.jeweler)
    == in_order[..place + 1].map(jewel => jewel.maker).reversed()
}

test "a line ends, even if a save makes her her own mother" {
  odd = Jeweler { name: "Tess", mother: "Tess", taste: banded }
  expect line(odd, [Jewel { maker: odd, case: Case() }], [odd])
    == [Generation { jeweler: odd, mother: :nobody }]
}

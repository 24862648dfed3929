import random
import ./case { Case }
import ./keeping { with_many_tastes }
import ./samples { banded }

test "a line is the same however the necklace is ordered" {
  in_order = with_many_tastes(50).hoard.necklace
  var necklace = copy in_order, rng = random.new(each(0..4))
  rng.shuffle(edit necklace)
  place = each(0, 1, 44)
  expect line(in_order[place], necklace) == in_order[..place + 1].reversed()
}

test "a line ends, even if a save makes her her own mother" {
  odd = Jewel { maker: Jeweler { name: "Tess", mother: "Tess", taste: banded }, case: Case() }
  expect line(odd, [odd]) == [odd]
}

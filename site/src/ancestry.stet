// Tracing a larva's line through the cases that her foremothers left.
import ./hoard { Jewel }
import ./larva { Jeweler }

// The generations have to fall, so that even a save that was edited by hand can't go in a circle.
fn is_mother_of(mother: Jeweler, daughter: Jeweler) -> Bool {
  daughter.mother == mother.name and mother.generation < daughter.generation
}

// Her own case, then her mother's, and so on back to the first of her line.
pub fn line(hers: Jewel, necklace: [Jewel]) -> List<Jewel> {
  claim result.first() == hers
  claim every index in 1..result.size {
    necklace.has(result[index]) and result[index - 1].maker.mother == result[index].maker.name
  }

  // It goes back as far as the necklace does.
  claim every jewel in necklace { not is_mother_of(jewel.maker, result[result.size - 1].maker) }

  var line: List<Jewel> = [hers]
  loop {
    mother = necklace.first_where(jewel => is_mother_of(jewel.maker, line[line.size - 1].maker))
      else return line
    line.push(mother)
  }
}

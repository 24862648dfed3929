// Tracing a larva's line through her foremothers.
import ./hoard { Jewel }
import ./larva { Jeweler }

// The generations have to fall, so that even a save that was edited by hand can't go in a circle.
fn is_mother_of(mother: Jeweler, daughter: Jeweler) -> Bool {
  daughter.mother == mother.name and mother.generation < daughter.generation
}

// She comes first, then her mother, and so on back to the first of her line. Those who have flown
// are the makers of the strung cases, and of the `unpicked` ones.
pub fn line(her: Jeweler, necklace: [Jewel], unpicked: [Jeweler]) -> List<Jeweler> {
  claim result.first() == her
  claim every index in 1..result.size {
    (unpicked.has(result[index]) or any jewel in necklace { jewel.maker == result[index] })
      and result[index - 1].mother == result[index].name
  }

  // It never guesses: nobody else who has flown could be that mother.
  claim every index in 1..result.size {
    every maker in necklace.map(jewel => jewel.maker) + unpicked {
      if maker.name == result[index].name and maker.generation + 1 == result[index - 1].generation {
        maker == result[index]
      }
    }
  }

  // It goes back as far as they do.
  claim every jewel in necklace { not is_mother_of(jewel.maker, result[result.size - 1]) }
  claim every maker in unpicked { not is_mother_of(maker, result[result.size - 1]) }

  flown = necklace.map(jewel => jewel.maker) + unpicked
  var line: List<Jeweler> = [her]
  loop {
    mother = flown.first_where(maker => is_mother_of(maker, line[line.size - 1])) else return line
    line.push(mother)
  }
}

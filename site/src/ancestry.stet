// Tracing a larva's line through her foremothers.
import ./hoard { Jewel }
import ./larva { Jeweler }

// This is all that a save says of her mother. The generations fall, so that even a save that was
// edited by hand can't go in a circle.
fn could_be_mother_of(maker: Jeweler, daughter: Jeweler) -> Bool {
  daughter.mother == maker.name and maker.generation + 1 == daughter.generation
}

// Those who have flown are the makers of the strung cases, and of the `unpicked` ones.
pub fn flown(necklace: [Jewel], unpicked: [Jeweler]) -> List<Jeweler> {
  necklace.map(jewel => jewel.maker) + unpicked
}

// There's more than one only if they share a name.
pub fn possible_mothers(her: Jeweler, makers: [Jeweler]) -> List<Jeweler> {
  makers.filter(maker => could_be_mother_of(maker, her))
}

// She comes first, then her mother, and so on back to the first of her line.
pub fn line(her: Jeweler, necklace: [Jewel], unpicked: [Jeweler]) -> List<Jeweler> {
  claim result.first() == her
  claim every index in 1..result.size {
    (unpicked.has(result[index]) or any jewel in necklace { jewel.maker == result[index] })
      and result[index - 1].mother == result[index].name
      and result[index - 1].generation == result[index].generation + 1
  }

  // It never guesses: nobody else who has flown could be that mother.
  claim every index in 1..result.size {
    every maker in necklace.map(jewel => jewel.maker) + unpicked {
      if maker.name == result[index].name and maker.generation + 1 == result[index - 1].generation {
        maker == result[index]
      }
    }
  }

  // It goes back for as long as just one could be.
  claim flown(necklace, unpicked).count(maker => could_be_mother_of(maker, result[result.size - 1]))
    != 1

  makers = flown(necklace, unpicked)
  var line: List<Jeweler> = [her]
  loop {
    [mother] = possible_mothers(line[line.size - 1], makers) else return line
    line.push(mother)
  }
}

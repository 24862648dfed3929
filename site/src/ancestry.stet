// Tracing a larva's line through her foremothers.
import ./hoard { Jewel }
import ./larva { Jeweler }

// What the save says of a larva's mother. Several could be the one only if they share a name.
pub type Mother = known(Jeweler) | one_of(Size) | nobody

pub data Generation { jeweler: Jeweler, mother: Mother }

// This is all that a save says of her mother. The generations fall, so that even a save that was
// edited by hand can't go in a circle.
fn could_be_mother_of(maker: Jeweler, daughter: Jeweler) -> Bool {
  daughter.mother == maker.name and maker.generation + 1 == daughter.generation
}

// Those who have flown are the makers of the strung cases, and of the `unpicked` ones.
pub fn flown(necklace: [Jewel], unpicked: [Jeweler]) -> List<Jeweler> {
  necklace.map(jewel => jewel.maker) + unpicked
}

fn mother_of(her: Jeweler, makers: [Jeweler]) -> Mother {
  match makers.filter(maker => could_be_mother_of(maker, her)) {
    [] => :nobody
    [mother] => :known(mother)
    namesakes => :one_of(namesakes.size)
  }
}

// She comes first, then her mother, and so on back to the first of her line.
pub fn line(her: Jeweler, necklace: [Jewel], unpicked: [Jeweler]) -> List<Generation> {
  claim result.first()?.jeweler == her
  claim every index in 1..result.size {
    (daughter, mother) = (result[index - 1].jeweler, result[index].jeweler)
    (unpicked.has(mother) or any jewel in necklace { jewel.maker == mother })
      and daughter.mother == mother.name
      and daughter.generation == mother.generation + 1
  }

  // It never guesses: nobody else who has flown could be that mother.
  claim every index in 1..result.size {
    (daughter, mother) = (result[index - 1].jeweler, result[index].jeweler)
    every maker in necklace.map(jewel => jewel.maker) + unpicked {
      if maker.name == mother.name and maker.generation + 1 == daughter.generation {
        maker == mother
      }
    }
  }

  // It goes back for as long as just one could be, and the last says how many could.
  claim every index in 1..result.size { result[index - 1].mother == :known(result[index].jeweler) }
  claim {
    last = result[result.size - 1]
    count = (necklace.map(jewel => jewel.maker) + unpicked).count(maker => {
      last.jeweler.mother == maker.name and last.jeweler.generation == maker.generation + 1
    })

    count != 1 and last.mother == if count == 0 { :nobody } else { :one_of(count) }
  }

  makers = flown(necklace, unpicked)
  var line: List<Generation> = [Generation { jeweler: her, mother: mother_of(her, makers) }]
  loop {
    invariant every generation in line {
      generation.mother == mother_of(generation.jeweler, makers)
    }

    :known(mother) = copy line[line.size - 1].mother else return line
    line.push(Generation { jeweler: mother, mother: mother_of(mother, makers) })
  }
}

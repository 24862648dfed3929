// The eggs that a larva carries.
import json { Json }
import random { Rng }
import ./taste { Taste, differences }

pub const egg_count = 4

// The first egg has her own taste.
pub type Clutch { pub readonly eggs: List<Taste> }
  claim @eggs.size == egg_count
  // Each of the others differs from hers in exactly one liking, and no two are alike.
  claim every egg in 1..egg_count { differences(@eggs[0], @eggs[egg]) == 1 }
  claim every later in 0..egg_count {
    every earlier in 0..later { @eggs[earlier] != @eggs[later] }
  }

pub Clutch is Json

pub fn Clutch.new(hers: Taste, edit rng: Rng) -> Clutch {
  claim result.eggs[0] == hers

  var eggs: List<Taste> = [hers]
  while eggs.size < egg_count {
    egg = hers.passed_on(edit rng)
    if not eggs.has(egg) { eggs.push(egg) }
  }

  Clutch { eggs }
}

// Her daughter's taste.
pub fn Clutch.hatch(self, edit rng: Rng) -> Taste {
  claim @eggs.has(result)

  @eggs[rng.below(egg_count)]
}

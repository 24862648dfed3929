// The eggs that a larva carries, and the keeper's choice of her daughter.
import json { Json }
import random { Rng }
import ./crossing { Cross }
import ./taste { Taste, differences }

pub const egg_count = 4

pub type Egg = Int where 0 <= it < egg_count

pub type Choice = egg(Egg) | cross(Cross)
pub Choice is Json

// The first egg has her own taste.
pub type Clutch { pub readonly eggs: List<Taste>, pub readonly choice: Choice? = none }
  claim @eggs.size == egg_count
  // Each of the others differs from hers in exactly one liking, and no two are alike.
  claim every egg in 1..egg_count { differences(@eggs[0], @eggs[egg]) == 1 }
  claim every later in 0..egg_count {
    every earlier in 0..later { @eggs[earlier] != @eggs[later] }
  }
  // Her eggs never change.
  claim every method { @eggs == old @eggs }

pub Clutch is Json

pub fn Clutch.new(hers: Taste, edit rng: Rng) -> Clutch {
  claim result.eggs[0] == hers and result.choice is none

  var eggs: List<Taste> = [hers]
  while eggs.size < egg_count {
    egg = hers.varied(edit rng)
    if not eggs.has(egg) { eggs.push(egg) }
  }

  Clutch { eggs }
}

pub fn Clutch.choose(edit self, take choice: Choice?) {
  claim @choice == old choice

  @choice = choice
}

pub fn Clutch.cross(self) -> Cross? {
  if @choice is some(:cross(cross)) { cross } else { none }
}

// Her daughter's taste.
pub fn Clutch.hatch(self, edit rng: Rng) -> Taste {
  match @choice {
    some(:egg(egg)) => @eggs[egg]
    some(:cross(cross)) => cross.taste
    none => @eggs[rng.below(egg_count)]
  }
}

// Where those in a line are now. They may move on while it's open, and so may another tab's save.
import ./case { Case }
import ./courtyard { Courtyard }
import ./hoard { Jewel }
import ./larva { Jeweler, Seat }

pub type Whereabouts = in_basin(Case) | strung(Jewel) | unpicked

pub fn Whereabouts.case(self) -> Case? {
  match self {
    :in_basin(case) => case
    :strung(jewel) => jewel.case
    :unpicked => none
  }
}

// A larva as the keeper picked her. Her seat or her case tells her from a namesake who's like her
// in every other way.
pub type Pick = portrait(Seat, Jeweler) | card(Jewel)

pub fn Pick.jeweler(self) -> Jeweler {
  match self {
    :portrait(_, jeweler) => jeweler
    :card(jewel) => jewel.maker
  }
}

// She's looked for where she was picked, and then wherever she could have gone from there.
pub fn Pick.find_in(self, courtyard: Courtyard) -> Whereabouts? {
  match self {
    :portrait(seat, her) => {
      if courtyard.larvae[seat].jeweler == her { return :in_basin(courtyard.hoard.cases[seat]) }
      if courtyard.hoard.necklace.last_where(jewel => jewel.maker == her) is some(jewel) {
        return :strung(jewel)
      }

      if courtyard.unpicked.has(her) { :unpicked } else { none }
    }
    :card(jewel) => {
      if courtyard.hoard.necklace.has(jewel) { return :strung(jewel) }
      if courtyard.unpicked.has(jewel.maker) { return :unpicked }

      // Another tab's save may have set the courtyard back to before she flew.
      seat = try courtyard.larvae.find_where(larva => larva.jeweler == jewel.maker)
      :in_basin(courtyard.hoard.cases[seat])
    }
  }
}

// A foremother has flown, so her case is strung unless it was unpicked.
pub fn of_foremother(her: Jeweler, necklace: [Jewel]) -> Whereabouts {
  hers = necklace.first_where(jewel => jewel.maker == her) else return :unpicked
  :strung(hers)
}

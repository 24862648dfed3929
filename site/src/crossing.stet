// Mixing a larva's taste with a partner's.
import json { Json }
import ./piece { Material }
import ./taste { Liking, Taste }

// The taste that her daughter is to have, and the name of the partner that it came from.
pub data Cross { partner: Text, taste: Taste }
pub Cross is Json

pub type Refusal = not_a_partner | nothing_taken | one_material(Material)

// Whether each liking that's `taken` is the partner's, and each of the others is hers.
pub spec fn is_mix(mixed: Taste, hers: Taste, partners: Taste, taken: [Liking]) -> Bool {
  not taken.is_empty()
    and mixed.ground == (if taken.has(:ground) { partners.ground } else { hers.ground })
    and mixed.accent == (if taken.has(:accent) { partners.accent } else { hers.accent })
    and mixed.pattern == (if taken.has(:pattern) { partners.pattern } else { hers.pattern })
    and mixed.grain == (if taken.has(:size) { partners.grain } else { hers.grain })
}

pub fn mix(hers: Taste, partners: Taste, taken: [Liking]) -> Taste {
  claim if succeeds { is_mix(result, hers, partners, taken) }

  // It's refused only if there's no such taste.
  claim every mixed: Taste {
    if is_mix(mixed, hers, partners, taken) { succeeds }
  }

  if taken.is_empty() { fail Refusal.nothing_taken }
  ground = if taken.has(:ground) { partners.ground } else { hers.ground }
  accent = if taken.has(:accent) { partners.accent } else { hers.accent }
  if ground == accent { fail Refusal.one_material(ground) }
  Taste {
    ground,
    accent,
    pattern: if taken.has(:pattern) { partners.pattern } else { hers.pattern },
    grain: if taken.has(:size) { partners.grain } else { hers.grain },
  }
}

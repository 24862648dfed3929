// What may happen to the courtyard as time passes. Nothing here runs: it's what the claims in
// courtyard.stet hold the larvae to.
import ./case { is_trimmed, offcuts }
import ./clutch { Choice, Clutch }
import ./commissions { Commissions, is_fine_work, is_judged, is_renewed }
import ./courtyard { Courtyard, seconds_to_pupate, seconds_to_trim, seconds_to_try_a_piece }
import ./current { Loose }
import ./fitting { Fit }
import ./hoard { Jewel, has_drifted, is_best_choice, keeps_other_cases }
import ./larva { Jeweler, Seat, body_length, larva_count }
import ./piece { Piece }
import ./taste { Taste, differences }

// The current moves the loose pieces, and then each larva has one turn, in the order of the seats.
// `moments` has the courtyard before each turn, and after the last. Then the commissions that were
// met are replaced, going by the larvae that there are now.
pub spec fn is_round(
  before: Courtyard,
  moments: [Courtyard],
  after: Courtyard,
  seconds: F64,
) -> Bool {
  moments.size == larva_count + 1
    and has_drifted(before.hoard, moments[0].hoard, seconds)
    and identical(moments[0].larvae, before.larvae)
    and moments[0].clutches == before.clutches
    and moments[0].commissions == before.commissions
    and (every seat in 0..larva_count { is_turn(moments[seat], moments[seat + 1], seat, seconds) })
    and identical(after.hoard, moments[larva_count].hoard)
    and identical(after.larvae, moments[larva_count].larvae)
    and after.clutches == moments[larva_count].clutches
    and is_renewed(moments[larva_count].commissions, after.commissions, after.larvae)
}

// One larva's turn. She touches no other larva or case, and leaves the hoard alone unless she has
// just finished measuring, trimming or pupating.
pub spec fn is_turn(before: Courtyard, after: Courtyard, seat: Seat, seconds: F64) -> Bool {
  spent = before.larvae[seat].seconds + seconds
  stays = after.larvae[seat].jeweler == before.larvae[seat].jeweler
    and after.clutches[seat] == before.clutches[seat]
    and after.commissions == before.commissions
    and after.hoard.necklace == before.hoard.necklace
  does_her_work = match before.larvae[seat].activity {
    :measuring(tried) if spent >= F64(tried.size) * seconds_to_try_a_piece =>
      stays and has_chosen(before, after, seat, tried)
    :trimming if spent >= seconds_to_trim => stays and has_trimmed(before, after, seat)
    :pupating if spent >= seconds_to_pupate => has_flown(before, after, seat)
    else => stays and identical(after.hoard, before.hoard)
  }

  does_her_work and leaves_others_alone(before, after, seat)
}

pub spec fn leaves_others_alone(before: Courtyard, after: Courtyard, seat: Seat) -> Bool {
  keeps_other_cases(before.hoard, after.hoard, seat) and every other in 0..larva_count {
    other == seat
      or (identical(after.larvae[other], before.larvae[other])
        and after.clutches[other] == before.clutches[other])
  }
}

// By her own reach and taste, and the gaps in her own rim, she adds the best fit if there's any.
pub spec fn has_chosen(before: Courtyard, after: Courtyard, seat: Seat, tried: [Piece]) -> Bool {
  (was, now) = (before.hoard.cases[seat], after.hoard.cases[seat])

  // She doesn't push what's left into another's reach, or out of it, and what's beyond her own
  // reach she doesn't touch at all.
  leaves_the_rest = every loose in after.hoard.basin {
    any earlier in before.hoard.basin {
      earlier.piece == loose.piece
        and identical(earlier.position, loose.position)
        and (before.larvae[seat].can_reach(earlier.position) or identical(earlier, loose))
    }
  }

  leaves_the_rest and any chosen: Fit? {
    is_best_choice(chosen, before.hoard, seat, before.larvae[seat], tried, before.gaps(seat))
      and if chosen is some(fit) { now.tiles == was.tiles + [fit.tile()] } else { now == was }
  }
}

// She cuts her case to the length of her body, and the basin gains just what came off.
pub spec fn has_trimmed(before: Courtyard, after: Courtyard, seat: Seat) -> Bool {
  (was, now) = (before.hoard.cases[seat], after.hoard.cases[seat])
  count = before.hoard.basin.size
  is_trimmed(was, now, body_length(was))
    and after.hoard.basin.size >= count
    and identical(after.hoard.basin[..count], before.hoard.basin[..])
    and after.hoard.basin[count..].map(loose => loose.piece)
      == offcuts(was, now).map(tile => tile.piece)
}

// Her case goes on the end of the necklace, whole and under her name, and her daughter starts bare.
pub spec fn has_flown(before: Courtyard, after: Courtyard, seat: Seat) -> Bool {
  mother = before.larvae[seat].jeweler
  is_sealed = after.hoard.necklace.last()?.is_sealed == true
  jewel = Jewel { maker: mother, case: before.hoard.cases[seat], is_sealed }
  after.hoard.necklace == before.hoard.necklace + [jewel]
    and is_judged(before.commissions, after.commissions, jewel)
    and after.hoard.cases[seat].tiles.is_empty()
    and identical(after.hoard.basin, before.hoard.basin)
    and is_daughter(after.larvae[seat].jeweler, mother, before.clutches[seat])
    and after.clutches[seat].choice is none
}

pub spec fn is_daughter(daughter: Jeweler, mother: Jeweler, clutch: Clutch) -> Bool {
  is_as_chosen = match clutch.choice {
    some(:cross(cross)) => daughter.taste == cross.taste and daughter.partner == cross.partner
    some(:egg(egg)) => daughter.taste == clutch.eggs[egg] and daughter.partner is none
    none => clutch.eggs.has(daughter.taste) and daughter.partner is none
  }

  daughter.mother == mother.name
    and daughter.generation == mother.generation + 1
    and is_as_chosen
    and (daughter.partner is not none or differences(mother.taste, daughter.taste) <= 1)
}

// She's still there, and has built at least as far. Or else her daughter is, and her case is
// strung.
pub spec fn keeps_her_place(before: Courtyard, after: Courtyard, seat: Seat) -> Bool {
  (jeweler, case) = (before.larvae[seat].jeweler, before.hoard.cases[seat])
  if after.larvae[seat].jeweler == jeweler {
    after.hoard.cases[seat].front() >= case.front()
      and after.clutches[seat] == before.clutches[seat]
  } else {
    is_daughter(after.larvae[seat].jeweler, jeweler, before.clutches[seat])
      and any jewel in after.hoard.necklace { jewel.maker == jeweler and jewel.case == case }
  }
}

// The choice is now this one, for that larva alone. No egg has changed, and no piece has moved.
pub spec fn has_bred(before: Courtyard, after: Courtyard, seat: Seat, choice: Choice?) -> Bool {
  after.clutches[seat].choice == choice
    and after.clutches[seat].eggs == before.clutches[seat].eggs
    and (every other in 0..larva_count {
      other == seat or after.clutches[other] == before.clutches[other]
    })
    and identical(after.hoard, before.hoard)
}

// If the case was good enough for an open commission, that's now closed. If not, it has no seal.
pub spec fn is_fairly_judged(before: Commissions, after: Commissions, jewel: Jewel) -> Bool {
  if before.asks_for(jewel.maker.taste) and is_fine_work(jewel.maker, jewel.case) {
    not after.asks_for(jewel.maker.taste)
  } else {
    not jewel.is_sealed
  }
}

pub spec fn seals_for(taste: Taste, jewels: [Jewel]) -> Int {
  jewels.count(jewel => jewel.is_sealed and jewel.maker.taste == taste)
}

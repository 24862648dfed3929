// What an onlooker sees of a larva's measuring.
import ./case { Case }
import ./courtyard { Courtyard, seconds_to_try_a_piece }
import ./fitting { Fit, best_fit }
import ./larva { Seat }
import ./piece { Piece }
import ./rim { Gap }
import ./taste { Taste }

pub table Verdict | label: Str {
  overlaps        | "Overlaps"
  unwanted        | "Wrong color"
  fits            | "Fits"
  snug            | "Snug"
}

pub data Trial { fit: Fit, verdict: Verdict }

// The pieces that she has held up so far, less any that a rival or the current has since taken.
// She's holding the last one now.
pub fn so_far(courtyard: Courtyard, seat: Seat) -> List<Trial> {
  // She's only seen with pieces that are still in the basin, and within her reach.
  claim every shown in result {
    any loose in courtyard.hoard.basin {
      loose.piece == shown.fit.piece and courtyard.larvae[seat].can_reach(loose.position)
    }
  }

  larva = courtyard.larvae[seat]
  :measuring(pieces) = larva.activity else return []
  count =
    min((larva.seconds / seconds_to_try_a_piece).to_int_clamped(0, pieces.size) + 1, pieces.size)
  gaps = courtyard.gaps(seat)
  in_reach = courtyard.hoard.basin.filter(loose => larva.can_reach(loose.position))
  held = pieces[..count].filter(piece => in_reach.any(loose => loose.piece == piece))
  held.map(piece => trial(piece, courtyard.hoard.cases[seat], larva.jeweler.taste, gaps))
}

fn trial(piece: Piece, case: Case, taste: Taste, gaps: [Gap]) -> Trial {
  fit = best_fit(case, taste, [piece], gaps)
    else return Trial { fit: Fit { piece, gap: gaps[0], is_turned: false }, verdict: :overlaps }

  verdict: Verdict = if not taste.likes(fit.tile()) {
    :unwanted
  } else if fit.spare() == 0 {
    :snug
  } else {
    :fits
  }

  Trial { fit, verdict }
}

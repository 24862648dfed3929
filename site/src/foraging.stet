// How a larva decides, by eye, which pieces are worth measuring.
import ./current { Loose }
import ./fitting { Fit }
import ./larva { Larva }
import ./piece { Piece }
import ./rim { Gap }
import ./taste { Taste }

const most_tried_at_once = 3

// How much further she would walk to get a piece that looks just right, in place of this one.
fn detour(piece: Piece, taste: Taste, gaps: [Gap]) -> Int {
  is_a_favorite = piece.material == taste.ground or piece.material == taste.accent
  detours = gaps.map(gap => {
    fit = Fit { piece, gap, is_turned: false }
    for_material = if taste.likes(fit.tile()) { 0 } else if is_a_favorite { 400 } else { 600 }
    for_material + max(-fit.spare(), 0) * 70 + gap.rise * 15
  })

  detours.min() else 0
}

// The piece to walk to next. She leaves alone what the current is still carrying.
pub fn next_goal(larva: Larva, basin: [Loose], gaps: [Gap]) -> Piece? {
  settled = basin.filter(loose => loose.is_settled())
  settled.min_by(loose => {
    larva.mouth.distance_to(loose.position) + F64(detour(loose.piece, larva.jeweler.taste, gaps))
  })?.piece
}

// The likeliest few pieces within her reach, with the best saved for last.
pub fn pieces_to_try(larva: Larva, basin: [Loose], gaps: [Gap]) -> List<Piece> {
  var pieces = basin
    .filter(loose => loose.is_settled() and larva.can_reach(loose.position))
    .map(loose => loose.piece)
  pieces.sort_by(piece => detour(piece, larva.jeweler.taste, gaps))
  pieces.truncate(most_tried_at_once)
  pieces.reversed()
}

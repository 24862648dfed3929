// How a larva decides, by eye, which pieces are worth measuring.
import ./current { Loose, basin_radius }
import ./fitting { Fit }
import ./larva { Larva }
import ./piece { Piece }
import ./rim { Gap }
import ./taste { Taste, worst_size_error }

const most_tried_at_once = 3

// How much further she would walk to get a piece that looks just right, in place of this one.
fn detour(piece: Piece, taste: Taste, gaps: [Gap]) -> Int {
  is_a_favorite = piece.material == taste.ground or piece.material == taste.accent
  detours = gaps.map(gap => {
    fit = Fit { piece, gap, is_turned: false }
    for_material = if taste.likes(fit.tile()) { 0 } else if is_a_favorite { 700 } else { 1200 }

    // A piece that's too wide for the gap gets no credit for its size.
    size_error = if fit.spare() < 0 { worst_size_error } else { taste.size_error(piece) }
    for_material + size_error * 4 + max(-fit.spare(), 0) * 70 + gap.rise * 15
  })

  detours.min() else 0
}

// Of two pieces that fit a gap in the right color, she'll walk further for the one nearer her size.
pub proof fn size_is_worth_a_walk(taste: Taste, gap: Gap, small: Piece, large: Piece) {
  require small.width * small.length < large.width * large.length
  require is_right_for(gap, small, taste) and is_right_for(gap, large, taste)

  claim match taste.grain {
    :fine => detour(small, taste, [gap]) < detour(large, taste, [gap])
    :bold => detour(large, taste, [gap]) < detour(small, taste, [gap])
  }
}

// Whatever their sizes, she'll cross the whole basin for one that fits in the right color.
pub proof fn color_is_worth_a_longer_walk(taste: Taste, gap: Gap, right: Piece, wrong: Piece) {
  require is_right_for(gap, right, taste)
  require not taste.likes(Fit { piece: wrong, gap, is_turned: false }.tile())

  claim F64(detour(wrong, taste, [gap]) - detour(right, taste, [gap])) > basin_radius * 2.0
}

spec fn is_right_for(gap: Gap, piece: Piece, taste: Taste) -> Bool {
  piece.width <= gap.width and taste.likes(Fit { piece, gap, is_turned: false }.tile())
}

// The piece to walk to next. She leaves alone what the current is still carrying.
pub fn next_goal(larva: Larva, basin: [Loose], gaps: [Gap]) -> Piece? {
  // She makes do with anything rather than wait.
  claim (result is none) == not basin.any(loose => loose.is_settled())

  settled = basin.filter(loose => loose.is_settled())
  settled.min_by(loose => {
    larva.mouth.distance_to(loose.position) + F64(detour(loose.piece, larva.jeweler.taste, gaps))
  })?.piece
}

// The likeliest few pieces within her reach, with the best saved for last.
pub fn pieces_to_try(larva: Larva, basin: [Loose], gaps: [Gap]) -> List<Piece> {
  var pieces = basin
    .filter(loose => loose.is_settled() and larva.can_reach(loose.position))
    .map(loose => loose.piece)
  pieces.sort_by(piece => detour(piece, larva.jeweler.taste, gaps))
  pieces.truncate(most_tried_at_once)
  pieces.reversed()
}

// How a larva measures pieces against the gaps in her rim, and chooses among them.
import ./case { Case, Tile }
import ./piece { Piece, shortest_side }
import ./rim { Gap }
import ./taste { Taste }

// One way to hold a piece up to a gap.
pub data Fit { piece: Piece, gap: Gap, is_turned: Bool }

pub fn Fit.tile(self) -> Tile {
  Tile { piece: @piece, around: @gap.start, along: @gap.floor, is_turned: @is_turned }
}

// The claims about overlaps and the best fit go by these sides, so they can't vouch for them.
pub proof fn a_tile_is_its_piece_as_held(fit: Fit) {
  spec piece = fit.piece
  claim (fit.tile().width(), fit.tile().length())
    == if fit.is_turned { (piece.length, piece.width) } else { (piece.width, piece.length) }
}

// How much of the gap's width the piece leaves. It's negative for a piece that's too wide.
pub fn Fit.spare(self) -> Int { @gap.width - @tile().width() }

// What a larva holds against a fit. The wrong material counts for most.
pub fn Fit.flaws(self, taste: Taste) -> Int {
  claim never panics

  for_material = if taste.likes(@tile()) { 0 } else { 40 }
  for_size = taste.size_error(@piece) / 3

  // A sliver that no piece can fill is worse than room for a neighbor.
  for_slack = if @spare() >= shortest_side { 3 } else { @spare() * 3 }
  for_material + for_size + for_slack + @gap.rise * 6
}

pub proof fn color_beats_size_in_a_gap(taste: Taste, right: Fit, wrong: Fit) {
  require right.gap == wrong.gap and right.spare() >= 0 and wrong.spare() >= 0
  require taste.likes(right.tile()) and not taste.likes(wrong.tile())

  claim right.flaws(taste) < wrong.flaws(taste)
}

pub fn ways_to_hold(piece: Piece, gaps: [Gap]) -> List<Fit> {
  claim every fit in result { fit.piece == piece and gaps.has(fit.gap) }
  claim every gap in gaps {
    every is_turned: Bool { result.has(Fit { piece, gap, is_turned }) }
  }

  var ways = List<Fit>()
  for gap in gaps {
    ways.push(Fit { piece, gap, is_turned: false })
    ways.push(Fit { piece, gap, is_turned: true })
  }

  ways
}

// Whether `chosen` is at least as good as this piece is in any gap, and either way round. If
// nothing was chosen, it says that the piece doesn't fit at all.
pub spec fn is_unbeaten(chosen: Fit?, case: Case, taste: Taste, piece: Piece, gaps: [Gap]) -> Bool {
  every gap in gaps {
    every is_turned: Bool {
      rival = Fit { piece, gap, is_turned }
      if case.has_room_for(rival.tile()) {
        chosen is some(fit) and fit.flaws(taste) <= rival.flaws(taste)
      }
    }
  }
}

pub fn best_fit(case: Case, taste: Taste, pieces: [Piece], gaps: [Gap]) -> Fit? {
  claim if result is some(fit) {
    pieces.has(fit.piece) and gaps.has(fit.gap) and case.has_room_for(fit.tile())
  }

  claim every piece in pieces { is_unbeaten(result, case, taste, piece, gaps) }

  ways = pieces.flat_map(piece => ways_to_hold(piece, gaps))
  fits = ways.filter(fit => case.has_room_for(fit.tile()))
  prove every piece in pieces {
    every gap in gaps {
      every is_turned: Bool {
        ways_to_hold(piece, gaps).has(Fit { piece, gap, is_turned })
          and ways.has(Fit { piece, gap, is_turned })
      }
    }
  }

  prove every fit in ways {
    if case.has_room_for(fit.tile()) { fits.has(fit) }
  }

  best = fits.min_by(fit => fit.flaws(taste))
  prove every fit in fits {
    best is some(chosen) and chosen.flaws(taste) <= fit.flaws(taste)
  }

  best
}

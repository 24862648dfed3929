// A larva's case is a tube of pieces. Think of it as slit open and laid flat: `along` runs from the
// tail toward the rim, and `around` goes round the tube and comes back to 0.
import json { Json }
import ./piece { Piece, Side, longest_side }

pub const girth = 44

pub type Around = Int where 0 <= it < girth

// A piece at a place on a case. `around` and `along` are where its first corner is.
pub data Tile { piece: Piece, around: Around, along: Size, is_turned: Bool = false }
pub Tile is Json

pub fn Tile.width(self) -> Side {
  if @is_turned { @piece.length } else { @piece.width }
}

pub fn Tile.length(self) -> Side {
  if @is_turned { @piece.width } else { @piece.length }
}

pub fn Tile.front(self) -> Int { Int(@along) + @length() }

// How far it is from one place to another, going forward round the tube.
pub fn steps_round(from: Around, to: Around) -> Around {
  if from <= to { to - from } else { to - from + girth }
}

pub fn Tile.overlaps(self, other: Tile) -> Bool {
  are_level = @along < other.front() and other.along < @front()
  are_in_line = steps_round(@around, other.around) < @width()
    or steps_round(other.around, @around) < other.width()
  are_level and are_in_line
}

// Whether a tile lies on a spot of the tube. One that runs past the slit comes round to the start.
spec fn covers(tile: Tile, around: Int, along: Int) -> Bool {
  tile.along <= along < tile.along + tile.length()
    and (tile.around <= around < tile.around + tile.width()
      or around + girth < tile.around + tile.width())
}

// The tiles are in the order in which they were added.
pub type Case { pub readonly tiles: List<Tile> }
  // No two pieces overlap.
  // allow(slow-guard): A case has about 70 tiles.
  claim every newer in 0..@tiles.size {
    every older in 0..newer { not @tiles[older].overlaps(@tiles[newer]) }
  }
  // An older piece is never further from the tail than a newer one, so the tail is the oldest end.
  // allow(slow-guard): A case has about 70 tiles.
  claim every newer in 0..@tiles.size {
    every older in 0..newer { @tiles[older].along <= @tiles[newer].along }
  }

pub Case is Json

pub fn Case.new() -> Case { Case { tiles: [] } }

pub fn Case.tail(self) -> Size { @tiles.first()?.along else 0 }

pub fn Case.front(self) -> Int {
  // Trimming measures from here, which is as far forward as any piece reaches.
  claim every tile in @tiles { tile.along + tile.length() <= result }
  claim if @tiles.is_empty() {
    result == 0
  } else {
    any tile in @tiles { tile.along + tile.length() == result }
  }

  @tiles.map(tile => tile.front()).max() else 0
}

pub fn Case.length(self) -> Int { @front() - @tail() }

// Behind its newest piece a case is lined with silk, and nothing more can be set there.
pub fn Case.lined_to(self) -> Size { @tiles.last()?.along else 0 }

pub fn Case.has_room_for(self, tile: Tile) -> Bool {
  claim result == every other in @tiles { other.along <= tile.along and not other.overlaps(tile) }

  tile.along >= @lined_to() and not @tiles.any(other => other.overlaps(tile))
}

pub fn Case.add(edit self, tile: Tile) {
  proved require @has_room_for(tile)
  claim @tiles == old @tiles + [tile]

  @tiles.push(tile)
}

// As many of the oldest tiles as a case has lost.
pub spec fn offcuts(before: Case, after: Case) -> [Tile] {
  before.tiles[..max(before.tiles.size - after.tiles.size, 0)]
}

// Whether `after` is `before` without its oldest tiles: all that stick out behind `length`, and no
// others.
pub spec fn is_trimmed(before: Case, after: Case, length: Size) -> Bool {
  offcuts(before, after) + after.tiles == before.tiles
    and (every tile in offcuts(before, after) { tile.along < before.front() - length })
    and (every tile in after.tiles { tile.along >= before.front() - length })
}

// Cuts the case down to `length`, and returns the tiles that came off.
pub fn Case.trim(edit self, length: Size) -> List<Tile> {
  // The oldest tiles come off, in order, and the rest stay just as they were.
  claim result + @tiles == old @tiles

  // It takes off all that stick out behind, and no others.
  claim every tile in result { tile.along < old @front() - length }
  claim every tile in @tiles { tile.along >= old @front() - length }

  // So long as there's room for one piece, it never sets the rim back.
  claim if length >= longest_side { @front() == old @front() }

  cut = @front() - length
  count = @tiles.find_where(tile => tile.along >= cut) else @tiles.size
  trimmed: List<Tile> = @tiles[..count]
  @tiles.remove_range(0, count)
  trimmed
}

// This doesn't rely on `overlaps` being right: no spot of a case lies under two pieces.
pub proof fn no_spot_is_covered_twice(case: Case, around: Around, along: Int) {
  claim every newer in 0..case.tiles.size {
    every older in 0..newer {
      not (covers(case.tiles[older], around, along) and covers(case.tiles[newer], around, along))
    }
  }
}

// Nor is `overlaps` too fussy: tiles that it objects to really do share a spot.
pub proof fn overlapping_tiles_share_a_spot(a: Tile, b: Tile) {
  require a.overlaps(b)

  spec along = max(a.along, b.along)
  claim (covers(a, a.around, along) and covers(b, a.around, along))
    or (covers(a, b.around, along) and covers(b, b.around, along))
}

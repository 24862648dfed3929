// Where every piece is. Only the functions here can move one from place to place.
import json { Json }
import random { Rng }
import ./case { Case, Tile, girth, is_trimmed, offcuts }
import ./census { Census, has_each_once, in_basin, in_cases, in_tiles, on_necklace }
import ./current { Loose }
import ./fitting { Fit, best_fit, is_unbeaten }
import ./larva { Jeweler, Larva, Seat, larva_count }
import ./piece { Material, Piece }
import ./point { Point }
import ./rim { Gap }

// An empty case on the necklace. It's sealed if it met a commission.
pub data Jewel { maker: Jeweler, case: Case, is_sealed: Bool = false }
pub Jewel is Json

// The pieces are numbered from 0 as they're scattered. There's a case for each larva's seat.
pub type Hoard {
  pub readonly basin: List<Loose>,
  pub readonly cases: List<Case>,
  pub readonly necklace: List<Jewel>,
  pub readonly scattered: Size,
}
  claim @cases.size == larva_count
  // Every piece that was scattered is in exactly one place, and there are no others.
  claim every id: Size {
    in_basin(@basin, id) + in_cases(@cases, id) + on_necklace(@necklace, id) == Int(id < @scattered)
  }
  // A piece keeps its material and its size, however it's moved.
  claim every method except [scatter] { has_same_pieces(old self, self) }
  // These are the only ways to change a case or the necklace.
  claim every method except [build, trim, string] { @cases == old @cases }
  claim every method except [string, restring, unpick] { @necklace == old @necklace }

pub Hoard is StandIn {
  fn stand_in(self) -> Census { Census { basin: @basin, cases: @cases, necklace: @necklace } }

  fn from_stand_in(take census: Census) -> Hoard? {
    // A sound save is accepted, and what's accepted is just what was saved.
    claim every count: Size {
      if old census.cases.size == larva_count and has_each_once(old census, count) {
        result is not none
      }
    }

    claim if result is some(hoard) { identical(hoard.stand_in(), old census) }

    if census.cases.size != larva_count { return none }
    scattered = try census.piece_count()
    Census { basin, cases, necklace } = take census
    Hoard { basin, cases, necklace, scattered }
  }
}

pub fn Hoard.new() -> Hoard {
  Hoard { basin: [], cases: List.filled(larva_count, Case()), necklace: [], scattered: 0 }
}

// How many pieces have this one's number, material and size, wherever they are.
pub spec fn copies(hoard: Hoard, piece: Piece) -> Int {
  hoard.basin.count(loose => loose.piece == piece)
    + hoard.cases.sum(case => copies_in(case.tiles, piece))
    + hoard.necklace.sum(jewel => copies_in(jewel.case.tiles, piece))
}

spec fn copies_in(tiles: [Tile], piece: Piece) -> Int { tiles.count(tile => tile.piece == piece) }

pub spec fn has_same_pieces(before: Hoard, after: Hoard) -> Bool {
  every piece: Piece { copies(after, piece) == copies(before, piece) }
}

pub spec fn keeps_other_cases(before: Hoard, after: Hoard, seat: Seat) -> Bool {
  every other in 0..larva_count { other == seat or after.cases[other] == before.cases[other] }
}

pub fn Hoard.scatter(edit self, material: Material, position: Point, edit rng: Rng) {
  claim @scattered == old @scattered + 1

  // The basin gains one piece of that material, and the rest lie as they did.
  claim @basin.size == old @basin.size + 1 and @basin[old @basin.size].piece.material == material
  claim identical(@basin[..old @basin.size], old @basin[..])

  @basin.push(Loose.dropped(Piece.random(@scattered, material, edit rng), position))
  @scattered += 1
}

pub spec fn has_drifted(before: Hoard, after: Hoard, seconds: F64) -> Bool {
  after.cases == before.cases
    and after.necklace == before.necklace
    and after.basin.size == before.basin.size
    and every index, loose in before.basin { identical(after.basin[index], loose.drifted(seconds)) }
}

pub fn Hoard.drift(edit self, seconds: F64) {
  claim has_drifted(old self, self, seconds)

  for index in 0..@basin.size { @basin[index].drift(seconds) }
}

// Gives the chosen pieces back to the current.
pub fn Hoard.lift(edit self, is_chosen: pure fn(Loose) -> Bool) {
  claim @basin.size == old @basin.size
  claim every index, loose in old @basin {
    @basin[index].piece == loose.piece and identical(@basin[index].position, loose.position)
  }

  claim every index, loose in old @basin { is_chosen(loose) or identical(@basin[index], loose) }

  for index in 0..@basin.size {
    if is_chosen(@basin[index]) { @basin[index].lift() }
  }
}

// Whether a larva may choose this for the case at `seat`. She may only choose none if nothing fits.
pub spec fn is_best_choice(
  chosen: Fit?,
  hoard: Hoard,
  seat: Seat,
  larva: Larva,
  tried: [Piece],
  gaps: [Gap],
) -> Bool {
  // She tried the piece against that gap, and it's lying in the basin within her reach.
  is_at_hand = if chosen is some(fit) {
    tried.has(fit.piece)
      and gaps.has(fit.gap)
      and any loose in hoard.basin { loose.piece == fit.piece and larva.can_reach(loose.position) }
  } else {
    true
  }

  // Nothing else that she tried and can reach would fit better.
  is_at_hand and every loose in hoard.basin {
    if tried.has(loose.piece) and larva.can_reach(loose.position) {
      is_unbeaten(chosen, hoard.cases[seat], larva.jeweler.taste, loose.piece, gaps)
    }
  }
}

// Of the pieces that a larva has tried, she sets the best fit that's still within her reach.
pub fn Hoard.build(edit self, seat: Seat, larva: Larva, tried: [Piece], gaps: [Gap]) -> Fit? {
  claim is_best_choice(result, old self, seat, larva, tried, gaps)

  // It goes on the front of her own case. If none fits, nothing changes.
  claim if result is some(fit) {
    @cases[seat].tiles == old @cases[seat].tiles + [fit.tile()]
  } else {
    identical(self, old self)
  }

  claim keeps_other_cases(old self, self, seat)

  at_hand = @basin.filter(loose => tried.has(loose.piece) and larva.can_reach(loose.position))
  fit = try best_fit(@cases[seat], larva.jeweler.taste, at_hand.map(loose => loose.piece), gaps)
  index = @basin.find_where(loose => loose.piece == fit.piece) else panic("it came from the basin")
  _ = @basin.remove(index)
  @cases[seat].add(fit.tile())
  fit
}

// Cuts a case down to `length`. What comes off falls back into the basin at `position`.
pub fn Hoard.trim(edit self, seat: Seat, length: Size, position: Point) {
  claim is_trimmed(old @cases[seat], @cases[seat], length)
  claim keeps_other_cases(old self, self, seat)

  // Just those pieces land in the basin, and what was there already stays where it was.
  claim identical(
    @basin,
    old @basin
      + offcuts(old @cases[seat], @cases[seat]).map(tile => Loose.dropped(tile.piece, position)),
  )

  trimmed = @cases[seat].trim(length)
  for index, tile in trimmed {
    invariant every id: Size {
      in_basin(@basin, id) == in_basin(old @basin, id) + in_tiles(trimmed[..index], id)
    }

    invariant every piece: Piece {
      @basin.count(loose => loose.piece == piece)
        == (old @basin).count(loose => loose.piece == piece) + copies_in(trimmed[..index], piece)
    }

    @basin.push(Loose.dropped(tile.piece, position))
  }
}

// Moves a case, just as it is, to the end of the necklace, and leaves its seat with none.
pub fn Hoard.string(edit self, seat: Seat, take maker: Jeweler, is_sealed: Bool = false) {
  claim @necklace == old @necklace + [Jewel { maker: old maker, case: old @cases[seat], is_sealed }]
  claim @cases[seat].tiles.is_empty()
  claim keeps_other_cases(old self, self, seat) and identical(@basin, old @basin)

  @necklace.push(Jewel { maker, case: replace(edit @cases[seat], Case()), is_sealed })
}

// The case that was at `from` is now at `to`, and the others have kept their order.
pub spec fn is_restrung(before: [Jewel], after: [Jewel], from: Size, to: Size) -> Bool {
  from < before.size
    and to < after.size
    and after[to] == before[from]
    and after[..to] + after[to + 1..] == before[..from] + before[from + 1..]
}

// Takes a case off the necklace, and puts it back with `to` others before it.
pub fn Hoard.restring(edit self, from: Size, to: Size) {
  require from < @necklace.size and to < @necklace.size

  claim is_restrung(old @necklace, @necklace, from, to)

  // No case is lost, doubled or altered.
  claim is_permutation(@necklace, old @necklace)
  claim identical(@basin, old @basin)

  jewel = @necklace.remove(from)
  @necklace.insert(to, jewel)
}

// The case at `place` has gone, and the others have kept their order. The basin has gained just its
// pieces, all afloat, and what was there already lies as it did.
pub spec fn is_unpicked(before: Hoard, after: Hoard, place: Int) -> Bool {
  count = before.basin.size
  0 <= place < before.necklace.size
    and after.necklace == before.necklace[..place] + before.necklace[place + 1..]
    and after.basin.size == count + before.necklace[place].case.tiles.size
    and identical(after.basin[..count], before.basin[..])
    and every index, tile in before.necklace[place].case.tiles {
      after.basin[count + index].piece == tile.piece and not after.basin[count + index].is_settled()
    }
}

// Takes a case off the necklace, and drops its pieces into the basin.
pub fn Hoard.unpick(edit self, place: Size) {
  require place < @necklace.size

  claim is_unpicked(old self, self, place)

  case = @necklace.remove(place).case
  @basin += case.tiles.map(tile => Loose.dropped(tile.piece, landing(tile, case)))
}

// A case falls open over the middle of the basin, so that its pieces don't hide each other.
fn landing(tile: Tile, case: Case) -> Point {
  along = F64(tile.along - case.tail()) - F64(case.length()) / 2.0
  Point { x: along, y: F64(tile.around - girth / 2) } * 1.5
}

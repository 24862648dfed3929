// The five larvae and their pieces, and what happens to them as time passes.
import json { Json }
import math { tau }
import random { Rng }
import ./ancestry
import ./clutch { Clutch, Egg }
import ./commissions { Commissions, commission_count, is_new }
import ./crossing { Cross, Refusal, is_mix }
import ./foraging
import ./hoard { Hoard, Jewel, has_same_pieces, is_restrung, is_unpicked }
import ./larva { Jeweler, Larva, Seat, body_length, full_growth, larva_count, reach }
import ./names
import ./piece { Material, Piece }
import ./point { Point }
import ./rim { Gap }
import ./taste { Liking, Taste }
import ./turns { has_bred, is_fairly_judged, is_round, is_turn, keeps_her_place, seals_for }

// Scattering stops at this many loose pieces, since more would bury the larvae.
pub const capacity = 500

pub const seconds_to_try_a_piece = 0.5
pub const seconds_to_glue = 0.45
const seconds_to_look_round = 0.4
pub const seconds_to_trim = 1.0
pub const seconds_to_pupate = 8.0

// There's a larva and a clutch for each seat. `unpicked` has the makers of the cases that were
// unpicked, who are still in their descendants' lines.
pub type Courtyard {
  pub readonly hoard: Hoard,
  pub readonly larvae: List<Larva>,
  pub readonly clutches: List<Clutch>,
  pub readonly commissions: Commissions,
  pub readonly unpicked: List<Jeweler>,
}
  claim @larvae.size == larva_count
  claim are_their_own(@clutches, @larvae)
  // Only scattering adds pieces, and nothing removes one or changes its material or its size.
  claim every method except [scatter] { has_same_pieces(old @hoard, @hoard) }
  // Nothing that the keeper does touches a larva or her case.
  claim every pub method except [advance] {
    @hoard.cases == old @hoard.cases and identical(@larvae, old @larvae)
  }
  claim every pub method except [advance, restring, unpick] {
    @hoard.necklace == old @hoard.necklace
  }
  claim every method except [unpick] { @unpicked == old @unpicked }
  claim every pub method except [advance, choose_egg, cross] { @clutches == old @clutches }
  claim every pub method except [advance] { @commissions == old @commissions }

// A courtyard as it's saved. One from before there was breeding has no clutches or commissions.
pub data Save {
  hoard: Hoard,
  larvae: List<Larva>,
  clutches: List<Clutch>? = none,
  commissions: Commissions? = none,
  unpicked: List<Jeweler> = [],
}

pub Save is Json

pub Courtyard is StandIn {
  fn stand_in(self) -> Save {
    Save {
      hoard: @hoard,
      larvae: @larvae,
      clutches: @clutches,
      commissions: @commissions,
      unpicked: @unpicked,
    }
  }

  fn from_stand_in(take save: Save) -> Courtyard? {
    // An earlier save is accepted, and nothing that was saved is changed.
    claim if old save.larvae.size == larva_count
        and old save.clutches is none
        and old save.commissions is none {
      result is not none
    }

    claim if result is some(read) {
      identical(read.hoard, old save.hoard)
        and identical(read.larvae, old save.larvae)
        and read.unpicked == old save.unpicked
        and (old save.clutches is none or old save.clutches == read.clutches)
        and (old save.commissions is none or old save.commissions == read.commissions)
    }

    if save.larvae.size != larva_count { return none }

    // What an earlier save gains is the same in every tab, however often it's read.
    var rng = random.new(save.hoard.scattered)
    clutches = save.clutches else clutches_for(save.larvae, edit rng)
    if not are_their_own(clutches, save.larvae) { return none }
    commissions = save.commissions else Commissions(save.larvae, edit rng)
    if commissions.all.any(commission => commission.is_met()) { return none }
    Courtyard {
      hoard: take save.hoard,
      larvae: take save.larvae,
      clutches,
      commissions,
      unpicked: take save.unpicked,
    }
  }
}

pub fn Courtyard.new(take hoard: Hoard, take larvae: List<Larva>, edit rng: Rng) -> Courtyard {
  require larvae.size == larva_count

  claim every commission in result.commissions.all { is_new(commission, result.larvae) }

  clutches = clutches_for(larvae, edit rng)
  commissions = Commissions(larvae, edit rng)
  Courtyard { hoard, larvae, clutches, commissions, unpicked: [] }
}

fn clutches_for(larvae: [Larva], edit rng: Rng) -> List<Clutch> {
  claim are_their_own(result, larvae)

  var clutches = List<Clutch>()
  for larva in larvae { clutches.push(Clutch(larva.jeweler.taste, edit rng)) }
  clutches
}

// Whether each larva has a clutch, whose first egg has her taste.
fn are_their_own(clutches: [Clutch], larvae: [Larva]) -> Bool {
  clutches.size == larvae.size
    and every seat in 0..larvae.size { clutches[seat].eggs[0] == larvae[seat].jeweler.taste }
}

pub fn Courtyard.room(self) -> Size { max(capacity - @hoard.basin.size, 0) }

// The seals are the count, so the two can't disagree.
pub fn Courtyard.commissions_met(self) -> Int { @hoard.necklace.count(jewel => jewel.is_sealed) }

// Drops `count` pieces round about `position`, or as many as there's room for.
pub fn Courtyard.scatter(
  edit self,
  material: Material,
  position: Point,
  count: Size,
  edit rng: Rng,
) {
  spec before = old @hoard.basin

  claim @hoard.basin.size == max(before.size, min(before.size + count, capacity))
  claim identical(@hoard.basin[..before.size], before[..])
  claim every loose in @hoard.basin[before.size..] { loose.piece.material == material }

  for _ in 0..min(count, @room()) {
    offset = Point.polar(rng.float().sqrt() * 16.0, rng.float() * tau)
    @hoard.scatter(material, position + offset, edit rng)
  }
}

pub fn Courtyard.stir(edit self) { @hoard.lift(_ => true) }

pub fn Courtyard.restring(edit self, from: Size, to: Size) {
  claim is_restrung(old @hoard.necklace, @hoard.necklace, from, to)

  @hoard.restring(from, to)
}

// It's given the case itself, and not a place, since the necklace can change while the keeper is
// being asked. Returns false if that case has gone, or is sealed, as those stay for good.
pub fn Courtyard.unpick(edit self, jewel: Jewel) -> Bool {
  claim result == (old @hoard.necklace.has(jewel) and not jewel.is_sealed)
  claim if result {
    @unpicked == old @unpicked + [jewel.maker] and any place, strung in old @hoard.necklace {
      strung == jewel and is_unpicked(old @hoard, @hoard, place)
    }
  } else {
    identical(self, old self)
  }

  // The keeper loses no other case, and no commission that she has met.
  claim every other in old @hoard.necklace { other == jewel or @hoard.necklace.has(other) }
  claim @commissions_met() == old @commissions_met()

  if jewel.is_sealed { return false }
  place = @hoard.necklace.find(jewel) else return false
  @hoard.unpick(place)
  @unpicked.push(jewel.maker)
  true
}

// With none, it's left to chance.
pub fn Courtyard.choose_egg(edit self, seat: Seat, egg: Egg?) {
  claim has_bred(old self, self, seat, egg.map(chosen => :egg(chosen)))

  @clutches[seat].choose(egg.map(chosen => :egg(chosen)))
}

// Those that she may be crossed with: the other larvae, and then the makers of the strung cases.
pub fn Courtyard.partners(self, seat: Seat) -> List<Jeweler> {
  claim every partner: Jeweler {
    result.has(partner)
      == ((any other in 0..larva_count { other != seat and @larvae[other].jeweler == partner })
        or any jewel in @hoard.necklace { jewel.maker == partner })
  }

  var partners = List<Jeweler>()
  for other, larva in @larvae {
    if other != seat { partners.push(larva.jeweler) }
  }

  partners + @hoard.necklace.map(jewel => jewel.maker)
}

// Her daughter is to have the partner's likings where they're `taken`, and her own for the rest.
pub fn Courtyard.cross(edit self, seat: Seat, partner: Jeweler, taken: [Liking]) {
  spec hers = old @larvae[seat].jeweler.taste
  spec is_a_partner = (old self).partners(seat).has(partner)
  claim succeeds
    == (is_a_partner and any taste: Taste { is_mix(taste, hers, partner.taste, taken) })
  claim if fails {
    identical(self, old self)
  } else {
    @clutches[seat].choice is some(:cross(cross))
      and cross.partner == partner.name
      and is_mix(cross.taste, hers, partner.taste, taken)
      and has_bred(old self, self, seat, @clutches[seat].choice)
  }

  if not @partners(seat).has(partner) { fail Refusal.not_a_partner }
  taste = crossing.mix(@larvae[seat].jeweler.taste, partner.taste, taken)
  @clutches[seat].choose(:cross(Cross { partner: partner.name, taste }))
}

pub fn Courtyard.gaps(self, seat: Seat) -> List<Gap> {
  rim.gaps(@hoard.cases[seat], @larvae[seat].leeway())
}

// Moves everything on by a fraction of a second, and returns those who flew away meanwhile.
pub fn Courtyard.advance(edit self, seconds: F64, edit rng: Rng) -> List<Larva> {
  claim any moments: List<Courtyard> { is_round(old self, moments, self, seconds) }

  // Whatever the turns allow, the keeper never loses a case, and gains one for each who flew.
  spec strung = old @hoard.necklace.size
  claim @hoard.necklace.size == strung + result.size
    and @hoard.necklace[..strung] == old @hoard.necklace
  claim every index, adult in result { @hoard.necklace[strung + index].maker == adult.jeweler }

  // And no larva has her rim set back, or loses her seat to anyone but her daughter.
  claim every seat in 0..larva_count { keeps_her_place(old self, self, seat) }

  // No case has a seal that it didn't earn, or misses one that it did. A commission closes just
  // when one case is sealed for it, and none is left waiting to be replaced.
  claim every jewel in @hoard.necklace[strung..] {
    is_fairly_judged(old @commissions, @commissions, jewel)
  }

  claim every taste: Taste {
    seals_for(taste, @hoard.necklace[strung..])
      == Int((old @commissions).asks_for(taste) and not @commissions.asks_for(taste))
  }

  claim every commission in @commissions.all { not commission.is_met() }

  @hoard.drift(seconds)
  spec start = self
  spec var moments: List<Courtyard> = [self]
  var flown = List<Larva>()
  for seat in 0..larva_count {
    invariant moments.size == seat + 1
      and identical(moments[0], start)
      and identical(moments[seat], self)
    invariant every done in 0..seat { is_turn(moments[done], moments[done + 1], done, seconds) }
    invariant @hoard.necklace.size == strung + flown.size
      and @hoard.necklace[..strung] == old @hoard.necklace
    invariant every index, adult in flown { @hoard.necklace[strung + index].maker == adult.jeweler }
    invariant every index in 0..commission_count {
      @commissions.all[index].taste == old @commissions.all[index].taste
        and (@commissions.all[index].is_met() or not old @commissions.all[index].is_met())
    }

    invariant every jewel in @hoard.necklace[strung..] {
      is_fairly_judged(old @commissions, @commissions, jewel)
    }

    invariant every taste: Taste {
      seals_for(taste, @hoard.necklace[strung..])
        == Int((old @commissions).asks_for(taste) and not @commissions.asks_for(taste))
    }

    invariant every done in 0..seat { keeps_her_place(old self, self, done) }
    invariant every later in seat..larva_count {
      @hoard.cases[later] == old @hoard.cases[later]
        and @larvae[later].jeweler == old @larvae[later].jeweler
        and @clutches[later] == old @clutches[later]
    }

    if @take_turn(seat, seconds, edit rng) is some(adult) { flown.push(adult) }
    spec moments += [self]
  }

  @commissions.renew(@larvae, edit rng)
  prove is_round(old self, moments, self, seconds)
  flown
}

// Returns the larva if she flew away.
fn Courtyard.take_turn(edit self, seat: Seat, seconds: F64, edit rng: Rng) -> Larva? {
  claim is_turn(old self, self, seat, seconds)

  @larvae[seat].seconds += seconds
  spent = @larvae[seat].seconds
  match copy @larvae[seat].activity {
    :waiting => if spent >= seconds_to_look_round { @decide(seat) }
    :fetching(piece) => @fetch(seat, piece, seconds)
    :measuring(tried) => if spent >= F64(tried.size) * seconds_to_try_a_piece {
      @choose(seat, tried)
    }
    :gluing => if spent >= seconds_to_glue { @decide(seat) }
    :trimming => if spent >= seconds_to_trim { @trim(seat) }
    :pupating => if spent >= seconds_to_pupate { return @emerge(seat, edit rng) }
  }

  none
}

fn Courtyard.decide(edit self, seat: Seat) {
  case = @hoard.cases[seat]
  is_grown = case.front() >= full_growth

  // While she's growing, she lets about a row build up before she goes back to trim it.
  overhang = if is_grown { 0 } else { 6 }
  next: larva.Activity = if case.length() > body_length(case) + overhang {
    :trimming
  } else if is_grown {
    :pupating
  } else if foraging.next_goal(@larvae[seat], @hoard.basin, @gaps(seat)) is some(piece) {
    :fetching(piece)
  } else {
    :waiting
  }

  @larvae[seat].begin(next)
}

fn Courtyard.fetch(edit self, seat: Seat, piece: Piece, seconds: F64) {
  // Another larva may have taken it, or the water may have been stirred.
  found = @hoard.basin.first_where(loose => loose.piece.id == piece.id and loose.is_settled())
  goal = found?.position else return @decide(seat)
  if @larvae[seat].mouth.distance_to(goal) <= reach * 0.6 {
    tried = foraging.pieces_to_try(@larvae[seat], @hoard.basin, @gaps(seat))
    @larvae[seat].begin(:measuring(tried))
  } else {
    @larvae[seat].mouth += @sidestep(seat) * seconds
    @larvae[seat].crawl_toward(goal, seconds)
  }
}

// She edges away from the others' cases as she walks. It's slower than her walk, so she clambers
// over anyone who's right in her way.
fn Courtyard.sidestep(self, seat: Seat) -> Point {
  var push = Point {}
  for other_seat, other in @larvae {
    if other_seat == seat { continue }
    for along in [10.0, 30.0, 50.0] {
      away = @larvae[seat].behind(12.0) - other.behind(along)
      push += Point.polar(max(28.0 - away.length(), 0.0) * 2.0, away.angle())
    }
  }

  push.within(24.0)
}

fn Courtyard.choose(edit self, seat: Seat, tried: [Piece]) {
  gaps = @gaps(seat)
  if @hoard.build(seat, @larvae[seat], tried, gaps) is none {
    // Tossing the rejects to the current keeps her from trying the same ones again.
    tosser = @larvae[seat]
    @hoard.lift(loose => tried.has(loose.piece) and tosser.can_reach(loose.position))
    @larvae[seat].misses += 1
    @decide(seat)
  } else {
    @larvae[seat].misses = 0
    @larvae[seat].begin(:gluing)
  }
}

fn Courtyard.trim(edit self, seat: Seat) {
  length = body_length(@hoard.cases[seat])
  @hoard.trim(seat, length, @larvae[seat].behind(F64(length) + 14.0))
  @decide(seat)
}

// The adult leaves her case for the necklace, and a daughter hatches where she was.
fn Courtyard.emerge(edit self, seat: Seat, edit rng: Rng) -> Larva {
  mother = copy @larvae[seat]
  daughter = Jeweler {
    name: names.unused(@jewelers()),
    mother: mother.jeweler.name,
    partner: @clutches[seat].cross()?.partner,
    generation: mother.jeweler.generation + 1,
    taste: @clutches[seat].hatch(edit rng),
  }

  is_sealed = @commissions.judge(mother.jeweler, @hoard.cases[seat])
  @hoard.string(seat, mother.jeweler, is_sealed: is_sealed)
  @clutches[seat] = Clutch(daughter.taste, edit rng)
  @larvae[seat] = Larva { jeweler: daughter, mouth: mother.mouth, heading: mother.heading }
  mother
}

// Everyone who has hatched here.
fn Courtyard.jewelers(self) -> List<Jeweler> {
  @larvae.map(larva => larva.jeweler) + ancestry.flown(@hoard.necklace, @unpicked)
}

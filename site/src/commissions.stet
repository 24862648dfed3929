// The tastes that are asked for, and the cases that meet them.
import json { Json }
import random { Rng }
import ./case { Case }
import ./hoard { Jewel }
import ./larva { Jeweler, Larva }
import ./taste { Taste, differences }

pub const commission_count = 3
pub const needed_percent = 90

// A case whose maker had a commission's taste, and how much of it was to that taste.
pub data Attempt { maker: Text, percent: Int }
pub Attempt is Json

// `attempt` is the latest.
pub data Commission { taste: Taste, attempt: Attempt? = none }
pub Commission is Json

// One that's met is replaced before the moment is over, so the keeper never sees it.
pub fn Commission.is_met(self) -> Bool {
  @attempt is some(attempt) and attempt.percent >= needed_percent
}

pub type Commissions { pub readonly all: List<Commission> }
  claim @all.size == commission_count
  // No two ask for the same taste.
  claim every later in 0..commission_count {
    every earlier in 0..later { @all[earlier].taste != @all[later].taste }
  }

pub Commissions is Json

pub fn Commissions.new(larvae: [Larva], edit rng: Rng) -> Commissions {
  require not larvae.is_empty()

  claim every commission in result.all { is_new(commission, larvae) }

  var all = List<Commission>()
  for _ in 0..commission_count { all.push(draw(larvae, all, edit rng)) }
  Commissions { all }
}

pub fn Commissions.asks_for(self, taste: Taste) -> Bool {
  @all.any(commission => commission.taste == taste and not commission.is_met())
}

// It's exactly two likings from some living larva's taste, and isn't any living larva's.
pub spec fn is_new(commission: Commission, larvae: [Larva]) -> Bool {
  commission.attempt is none
    and (any larva in larvae { differences(larva.jeweler.taste, commission.taste) == 2 })
    and every larva in larvae { larva.jeweler.taste != commission.taste }
}

// About a hundred tastes are two likings from any other, and only a few are ruled out.
fn draw(larvae: [Larva], others: [Commission], edit rng: Rng) -> Commission {
  require not larvae.is_empty()

  claim is_new(result, larvae) and every other in others { other.taste != result.taste }

  loop {
    near = larvae[rng.below(larvae.size)].jeweler.taste
    taste = near.varied(edit rng).varied(edit rng)
    is_taken =
      larvae.any(larva => larva.jeweler.taste == taste) or others.any(other => other.taste == taste)
    if near.changes_from(taste).size == 2 and not is_taken { return Commission { taste } }
  }
}

// At least nine in ten of its pieces are what she wanted there.
pub spec fn is_fine_work(maker: Jeweler, case: Case) -> Bool {
  not case.tiles.is_empty()
    and case.tiles.count(tile => maker.taste.likes(tile)) * 10 >= case.tiles.size * 9
}

// The case is sealed just if it meets an open commission. That one is then met, and no other is.
pub spec fn is_judged(before: Commissions, after: Commissions, jewel: Jewel) -> Bool {
  jewel.is_sealed == (before.asks_for(jewel.maker.taste) and is_fine_work(jewel.maker, jewel.case))
    and every index in 0..commission_count {
      (was, now) = (before.all[index], after.all[index])
      if was.taste == jewel.maker.taste and not was.is_met() {
        now.taste == was.taste and now.is_met() == jewel.is_sealed
      } else {
        now == was
      }
    }
}

// Returns whether a case that's being strung has earned a seal.
pub fn Commissions.judge(edit self, maker: Jeweler, case: Case) -> Bool {
  claim is_judged(old self, self, Jewel { maker, case, is_sealed: result })

  index = @all.find_where(commission => commission.taste == maker.taste and not commission.is_met())
    else return false

  // A case that has no pieces is to nobody's taste.
  @all[index].attempt = Attempt { maker: maker.name, percent: maker.taste.percent_met(case) else 0 }
  @all[index].is_met()
}

// Each one that was met has given way to a new one, which is none of the three that there were.
pub spec fn is_renewed(before: Commissions, after: Commissions, larvae: [Larva]) -> Bool {
  every index in 0..commission_count {
    now = after.all[index]
    if before.all[index].is_met() {
      is_new(now, larvae) and every was in before.all { was.taste != now.taste }
    } else {
      now == before.all[index]
    }
  }
}

pub fn Commissions.renew(edit self, larvae: [Larva], edit rng: Rng) {
  require not larvae.is_empty()

  claim is_renewed(old self, self, larvae)

  if not @all.any(commission => commission.is_met()) { return }
  var others = copy @all
  for index in 0..commission_count {
    if not @all[index].is_met() { continue }
    @all[index] = draw(larvae, others, edit rng)
    others.push(@all[index])
  }
}

// A keeper who breeds for the commissions, checked against her own notes.
import json
import random { Rng }
import ./courtyard { Courtyard }
import ./crossing
import ./founders
import ./helpers/keeper { step, top_up }
import ./piece { Material }
import ./taste { Liking, Taste }

fn distance(taste: Taste, courtyard: Courtyard) -> Int {
  courtyard.commissions.all.map(commission => taste.changes_from(commission.taste).size).min()
    else 0
}

// Chooses the egg that's nearest to a commission, and then any cross that she finds to be nearer.
// Returns the taste that she chose last.
fn breed(edit courtyard: Courtyard, seat: Int, edit rng: Rng) -> Taste {
  eggs = copy courtyard.clutches[seat].eggs
  egg = [0, 1, 2, 3].min_by(index => distance(eggs[index], courtyard)) else 0
  courtyard.choose_egg(seat, egg)
  var best = eggs[egg]
  for _ in 0..40 {
    partner = rng.choice(courtyard.partners(seat)) else panic("she has no partner")
    taken = rng.sample(Liking.all, rng.between(1, 4))
    mixed = crossing.mix(eggs[0], partner.taste, taken) catch :one_material(_) { continue }
    if distance(mixed, courtyard) >= distance(best, courtyard) { continue }
    courtyard.cross(seat, partner, taken)
    best = mixed
  }

  best
}

test "a keeper who breeds gets each daughter that she chose, and meets commissions" {
  set_time_limit(180s)
  var rng = random.new(each(0..3))
  var courtyard = founders.courtyard(edit rng), chosen = List<Taste>(), earners = List<Text>()
  for seat in 0..5 { chosen.push(breed(edit courtyard, seat, edit rng)) }
  for _ in 0..1800 {
    top_up(edit courtyard, Material.all, edit rng)
    for _ in 0..10 {
      var open = courtyard.commissions.all.map(commission => commission.taste)
      for adult in courtyard.advance(step, edit rng) {
        hers = copy adult.jeweler
        seat = courtyard.larvae.find_where(larva => larva.jeweler.mother == hers.name)
          else panic("she has no daughter")
        expect courtyard.larvae[seat].jeweler.taste == chosen[seat]
        chosen[seat] = breed(edit courtyard, seat, edit rng)

        tiles = courtyard.hoard.necklace.last_where(jewel => jewel.maker == hers)?.case.tiles
          else panic("her case isn't strung")
        is_good = tiles.count(tile => hers.taste.likes(tile)) * 10 >= tiles.size * 9
        if is_good and open.has(hers.taste) {
          earners.push(hers.name)
          open.retain(taste => taste != hers.taste)
        }
      }

      expect open.all(taste => courtyard.commissions.asks_for(taste))
    }
  }

  sealed = courtyard.hoard.necklace.filter(jewel => jewel.is_sealed)
  expect sealed.map(jewel => jewel.maker.name) == earners and earners.size >= 2
  expect json.try_decode<Courtyard>(json.encode(courtyard)) == courtyard
}

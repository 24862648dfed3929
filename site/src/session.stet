// The courtyard on show, and what the keeper does to it.
import random
import widgets/toasts
import ./clock
import ./clutch { Egg }
import ./courtyard { Courtyard }
import ./dispute
import ./flights
import ./founders
import ./hoard { Jewel }
import ./larva { Jeweler, Seat }
import ./other_tabs
import ./piece { Material }
import ./point { Point }
import ./save_slot
import ./saving
import ./taste { Liking }
import ./words

var rng = random.new(Random.below(1 << 30))

var has_opened = false
pub var courtyard = opening_courtyard()
pub var watched: Seat = 0

// How many pieces of each material are loose in the basin.
pub live stock = Material.all.map(
  material => @courtyard.hoard.basin.count(loose => loose.piece.material == material)
)

// The claims in app.stet let this make a new courtyard unasked, but can't say when it's called.
fn opening_courtyard() -> Courtyard {
  if @has_opened { panic("the page is already open") }
  save_slot.opening_courtyard() else first_courtyard()
}

task open { @has_opened = true }

fn first_courtyard() -> Courtyard {
  var founding_rng = random.new(Random.below(1 << 30))
  founders.courtyard(edit founding_rng)
}

// Returns false if it's refused. One gesture scatters many times, so it's for the hand to save.
pub fn scatter(material: Material, position: Point, count: Size) -> Bool {
  if not dispute.may_change() { return false }
  @courtyard.scatter(material, position, count, edit @rng)
  note_change()
  true
}

pub fn stir() {
  if not dispute.may_change() { return }
  @courtyard.stir()
  note_change()
  saving.save()
}

pub fn restring(from: Size, to: Size) {
  if not dispute.may_change() { return }
  @courtyard.restring(from, to)
  note_change()
  saving.save()
}

// Returns false if it's refused.
pub fn unpick(jewel: Jewel) -> Bool {
  // While the keeper was being asked, another tab may have saved without this one's hearing.
  other_tabs.look()
  if not dispute.may_change() { return false }
  if not @courtyard.unpick(jewel) {
    toasts.show("{jewel.maker.name}’s case is no longer on the necklace.")
    return false
  }

  note_change()
  saving.save()
  toasts.show("{jewel.maker.name}’s case has been unpicked.")
  true
}

pub fn choose_egg(seat: Seat, egg: Egg?) {
  if not dispute.may_change() { return }
  @courtyard.choose_egg(seat, egg)
  note_change()
  saving.save()
}

// Returns false if it's refused.
pub fn cross(seat: Seat, partner: Jeweler, taken: [Liking]) -> Bool {
  if not dispute.may_change() { return false }
  @courtyard.cross(seat, partner, taken) catch refusal {
    toasts.show(words.refusal(refusal), kind: :error)
    return false
  }

  note_change()
  saving.save()
  true
}

pub fn start_over() {
  if not dispute.may_change() { return }
  @courtyard = first_courtyard()
  saving.note_fresh_start()
  clock.resume()
  note_change()
  saving.save()
  _ = save_slot.erase_replaced()
}

pub fn watch(seat: Seat) { @watched = seat }

pub fn advance(seconds: F64) {
  before = copy @courtyard.larvae
  _ = @courtyard.advance(seconds, edit @rng)
  for seat, larva in before {
    if @courtyard.larvae[seat].jeweler == larva.jeweler { continue }
    saving.note_new_case()
    flights.see_off(seat, larva)
  }

  saving.note_unsaved()
  other_tabs.take_over()
}

// Shows another tab's courtyard in place of this one.
pub fn adopt(take theirs: Courtyard) { @courtyard = theirs }

fn note_change() {
  other_tabs.record_change()
  saving.note_unsaved()
  other_tabs.take_over()
}

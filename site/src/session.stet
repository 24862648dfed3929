// The courtyard on show, and what the keeper does to it.
import random
import widgets/toasts
import ./clock
import ./clutch { Egg }
import ./courtyard { Courtyard }
import ./dispute
import ./flights
import ./founders
import ./hoard { Jewel }
import ./larva { Jeweler, Seat }
import ./other_tabs
import ./piece { Material }
import ./point { Point }
import ./save_slot
import ./saving
import ./taste { Liking }
import ./words

var rng = random.new(Random.below(1 << 30))

var has_opened = false
pub var courtyard = opening_courtyard()
pub var watched: Seat = 0

// How many pieces of each material are loose in the basin.
pub live stock = Material.all.map(
  material => @courtyard.hoard.basin.count(loose => loose.piece.material == material)
)

// The claims in app.stet let this make a new courtyard unasked, but can't say when it's called.
fn opening_courtyard() -> Courtyard {
  if @has_opened { panic("the page is already open") }
  save_slot.opening_courtyard() else first_courtyard()
}

task open { @has_opened = true }

fn first_courtyard() -> Courtyard {
  var founding_rng = random.new(Random.below(1 << 30))
  founders.courtyard(edit founding_rng)
}

// Shows another tab's courtyard in place of this one.
pub fn adopt(take theirs: Courtyard) { @courtyard = theirs }

// Makes one of the keeper's changes, and saves it at once, since another tab's save replaces
// whatever isn't. Returns false if a dispute has to be answered first.
fn change<E>(make: fn() fails E) -> ignorable Bool fails E {
  if not dispute.may_change() { return false }
  make()
  note_change()
  saving.save()
  true
}

fn note_change() {
  other_tabs.record_change()
  saving.note_unsaved()
  other_tabs.take_over()
}

// Returns false if it's refused. One gesture scatters many times, so it's for the hand to save.
pub fn scatter(material: Material, position: Point, count: Size) -> Bool {
  if not dispute.may_change() { return false }
  @courtyard.scatter(material, position, count, edit @rng)
  note_change()
  true
}

pub fn stir() { change(() => @courtyard.stir()) }

pub fn restring(from: Size, to: Size) { change(() => @courtyard.restring(from, to)) }

pub fn choose_egg(seat: Seat, egg: Egg?) { change(() => @courtyard.choose_egg(seat, egg)) }

// Returns false if it's refused.
pub fn cross(seat: Seat, partner: Jeweler, taken: [Liking]) -> Bool {
  change(() => @courtyard.cross(seat, partner, taken)) catch refusal {
    toasts.show(words.refusal(refusal), kind: :error)
    false
  }
}

data CaseHasGone {}

// Returns false if it's refused.
pub fn unpick(jewel: Jewel) -> Bool {
  // While the keeper was being asked, another tab may have saved without this one's hearing.
  other_tabs.look()
  is_unpicked = change(() => if not @courtyard.unpick(jewel) { fail CaseHasGone {} }) catch _ {
    toasts.show("{jewel.maker.name}’s case is no longer on the necklace.")
    return false
  }

  if is_unpicked { toasts.show("{jewel.maker.name}’s case has been unpicked.") }
  is_unpicked
}

pub fn start_over() {
  has_started_over = change(() => {
    @courtyard = first_courtyard()
    saving.note_fresh_start()
    clock.resume()
  })

  if has_started_over { _ = save_slot.erase_replaced() }
}

pub fn watch(seat: Seat) { @watched = seat }

// Running has to be saved too, but it isn't one of the keeper's changes.
pub fn advance(seconds: F64) {
  before = copy @courtyard.larvae
  _ = @courtyard.advance(seconds, edit @rng)
  for seat, larva in before {
    if @courtyard.larvae[seat].jeweler == larva.jeweler { continue }
    saving.note_new_case()
    flights.see_off(seat, larva)
  }

  saving.note_unsaved()
  other_tabs.take_over()
}

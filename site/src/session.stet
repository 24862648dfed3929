// The page's state, and the clock that drives it.
import random
import widgets/toasts
import ./courtyard { Courtyard }
import ./founders
import ./larva { Larva, Seat }
import ./piece { Material }
import ./point { Point }

// A longer gap between frames, as when the tab was hidden, counts as this many seconds.
const longest_frame = 0.1

pub const hurried_pace = 4

var rng = random.new(Random.below(1 << 30))

pub var courtyard = first_courtyard()
pub var is_paused = false
pub var is_hurried = false
pub var watched: Seat = 0

// The adults that are still in sight.
pub var flying = List<Larva>()

// How many pieces of each material are loose in the basin.
pub live stock = Material.all.map(
  material => @courtyard.hoard.basin.count(loose => loose.piece.material == material)
)

fn first_courtyard() -> Courtyard {
  var founding_rng = random.new(Random.below(1 << 30))
  founders.courtyard(edit founding_rng)
}

pub fn scatter(material: Material, position: Point, count: Size) {
  @courtyard.scatter(material, position, count, edit @rng)
}

pub fn stir() { @courtyard.stir() }
pub fn watch(seat: Seat) { @watched = seat }
pub fn toggle_pause() { @is_paused = not @is_paused }
pub fn toggle_hurry() { @is_hurried = not @is_hurried }

fn advance(seconds: F64) {
  for adult in @courtyard.advance(seconds, edit @rng) { see_off(adult) }
}

action see_off(adult: Larva) {
  overlap if running

  name = adult.jeweler.name
  if @courtyard.larvae.first_where(larva => larva.jeweler.mother == name) is some(daughter) {
    toasts.show(
      "{name} has flown and left you her case. Her daughter {daughter.jeweler.name} has hatched."
    )
  }

  @flying.push(adult)
  await sleep(5s)
  @flying.retain(other => other.jeweler.name != name)
}

task keep_time {
  run while not @is_paused

  var last_frame = await Window.next_frame()
  loop {
    now = await Window.next_frame()
    seconds = min((now - last_frame) / 1000.0, longest_frame)
    last_frame = now
    pace = if @is_hurried { hurried_pace } else { 1 }
    for _ in 0..pace { advance(seconds) }
  }
}

// The page's state, and the clock that drives it.
import json
import random
import storage
import widgets/toasts
import ./courtyard { Courtyard }
import ./founders
import ./larva { Larva, Seat }
import ./piece { Material }
import ./point { Point }

// A longer gap between frames, as when the tab was hidden, counts as this many seconds.
const longest_frame = 0.1

pub const hurried_pace = 4

var rng = random.new(Random.below(1 << 30))

const save_key = "courtyard"

live saved = storage.slot<Courtyard?>(save_key, none)

// This listens in place of the slot, which stops hearing other tabs once a save has failed.
live other_tabs = storage.watch(save_key, on.outside_change: follow_other_tab())

// What was stored when this tab last looked. Any other text there is another tab's work.
var last_seen = Storage.get(:local, save_key)

var has_opened = false
pub var courtyard = opening_courtyard()
var has_unsaved_changes = false
pub var is_tended_elsewhere = false

pub var is_paused = false
pub var is_hurried = false
pub var watched: Seat = 0

// The adults that are still in sight.
pub var flying = List<Larva>()

// How many pieces of each material are loose in the basin.
pub live stock = Material.all.map(
  material => @courtyard.hoard.basin.count(loose => loose.piece.material == material)
)

// The claims in app.stet let this make a new courtyard unasked, but can't say when it's called.
fn opening_courtyard() -> Courtyard {
  if @has_opened { panic("the page is already open") }
  @saved.value else first_courtyard()
}

fn first_courtyard() -> Courtyard {
  var founding_rng = random.new(Random.below(1 << 30))
  founders.courtyard(edit founding_rng)
}

// One gesture scatters many times, so it's for the hand to save.
pub fn scatter(material: Material, position: Point, count: Size) {
  @courtyard.scatter(material, position, count, edit @rng)
  note_change()
}

pub fn stir() {
  @courtyard.stir()
  note_change()
  save()
}

pub fn restring(from: Size, to: Size) {
  @courtyard.restring(from, to)
  note_change()
  save()
}

pub fn start_over() {
  @courtyard = first_courtyard()
  @is_paused = false
  note_change()
  save()
}

pub fn watch(seat: Seat) { @watched = seat }
pub fn toggle_pause() { @is_paused = not @is_paused }
pub fn toggle_hurry() { @is_hurried = not @is_hurried }

fn advance(seconds: F64) {
  for adult in @courtyard.advance(seconds, edit @rng) { see_off(adult) }
  note_change()
}

action see_off(adult: Larva) {
  overlap if running

  name = adult.jeweler.name
  if @courtyard.larvae.first_where(larva => larva.jeweler.mother == name) is some(daughter) {
    toasts.show(
      "{name} has flown and left you her case. Her daughter {daughter.jeweler.name} has hatched."
    )
  }

  // She can fly twice, if another tab's save has set the courtyard back a moment.
  @flying.retain(other => other.jeweler.name != name)
  @flying.push(adult)
  await sleep(5s)
  @flying.retain(other => other.jeweler.name != name)
}

task keep_time {
  run while not @is_paused

  var last_frame = await Window.next_frame()
  loop {
    now = await Window.next_frame()
    seconds = min((now - last_frame) / 1000.0, longest_frame)
    last_frame = now
    pace = if @is_hurried { hurried_pace } else { 1 }
    for _ in 0..pace { advance(seconds) }
  }
}

// Only one tab tends the basin at a time. This one takes over by saving at once.
fn note_change() {
  @has_unsaved_changes = true
  if @is_tended_elsewhere {
    @is_tended_elsewhere = false
    save()
  }
}

fn follow_other_tab() {
  stored = Storage.get(:local, save_key) else return
  if stored == @last_seen { return }
  @last_seen = stored
  @courtyard = json.try_decode<Courtyard>(stored) else return
  @has_unsaved_changes = false
  @is_tended_elsewhere = true
  @is_paused = true
}

// What the keeper does is saved at once, since another tab's save replaces whatever isn't.
pub fn save() {
  // A tab that was frozen, or in the back/forward cache, hasn't heard what was saved meanwhile.
  follow_other_tab()
  if not @has_unsaved_changes { return }
  @saved.set(@courtyard)
  @last_seen = Storage.get(:local, save_key)

  // If storage is full, there may be room the next time.
  @has_unsaved_changes = @saved.has_failed
}

task save_often {
  @has_opened = true
  if @saved.is_unreadable {
    toasts.show(
      "Your saved basin couldn’t be read, so this is a new one.",
      kind: :warning,
      duration: 0s,
    )
  }

  loop {
    await sleep(3s)

    // A tab that's out of sight doesn't try again, since the keeper may have gone on in another.
    if Window.is_visible() or not @saved.has_failed { save() }
  }
}

task save_on_leaving {
  loop {
    await Window.wait_for(["visibilitychange", "pagehide", "blur"])
    save()
  }
}

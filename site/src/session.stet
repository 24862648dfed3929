// The page's state.
import random
import storage
import widgets/toasts
import ./clock
import ./clutch { Egg }
import ./courtyard { Courtyard }
import ./flights
import ./founders
import ./history { History, is_undone }
import ./hoard { Jewel }
import ./larva { Jeweler, Seat }
import ./old_save
import ./piece { Material }
import ./point { Point }
import ./save_slot
import ./snapshot { Snapshot }
import ./taste { Liking }
import ./words

var rng = random.new(Random.below(1 << 30))

// This listens in place of the slot, which stops hearing other tabs once a save has failed.
live other_tabs = storage.watch(save_slot.save_key, on.outside_change: look_at_storage())

var has_opened = false
pub var courtyard = opening_courtyard()
var history = save_slot.opening_history() else History {}

// What histories call this tab, and how many changes the keeper has made in it.
var tab_id = Random.below(1 << 48).hex(12)
var changes_made: Size = 0

var has_unsaved_changes = false
var has_unsaved_cases = false
pub var is_tended_elsewhere = false

// Whether a save of the courtyard on show has failed. `save_slot.was_full` outlasts that, if the
// tab has since taken another's courtyard.
pub var is_unsaved = false

// Another tab's latest save, if following it would lose cases that this tab failed to save. Until
// the keeper chooses between the two, this tab changes nothing and saves nothing.
pub var rival: Snapshot? = none

// Another tab's latest save, if that tab was only running and hadn't heard of a change that this
// one has. This tab is about to save over it.
var outdated: Snapshot? = none

// The question of which to keep. `had_no_room` is open too, after "Keep this one" has failed.
pub type Question = closed | open | had_no_room
pub var question = Question.closed

tested claim if @rival is none {
  @question == :closed
} else {
  clock.is_paused and @has_unsaved_cases
}

pub var watched: Seat = 0

// How many pieces of each material are loose in the basin.
pub live stock = Material.all.map(
  material => @courtyard.hoard.basin.count(loose => loose.piece.material == material)
)

// The claims in app.stet let this make a new courtyard unasked, but can't say when it's called.
fn opening_courtyard() -> Courtyard {
  if @has_opened { panic("the page is already open") }
  save_slot.opening_courtyard() else first_courtyard()
}

fn first_courtyard() -> Courtyard {
  var founding_rng = random.new(Random.below(1 << 30))
  founders.courtyard(edit founding_rng)
}

// If the keeper has yet to choose between two courtyards, this asks again.
pub fn may_change() -> Bool {
  if @rival is none { return true }
  look_at_storage()
  @question = :open
  false
}

// Returns false if it's refused. One gesture scatters many times, so it's for the hand to save.
pub fn scatter(material: Material, position: Point, count: Size) -> Bool {
  if not may_change() { return false }
  @courtyard.scatter(material, position, count, edit @rng)
  note_keepers_change()
  true
}

pub fn stir() {
  if not may_change() { return }
  @courtyard.stir()
  note_keepers_change()
  save()
}

pub fn restring(from: Size, to: Size) {
  if not may_change() { return }
  @courtyard.restring(from, to)
  note_keepers_change()
  save()
}

// Returns false if it's refused.
pub fn unpick(jewel: Jewel) -> Bool {
  // While the keeper was being asked, another tab may have saved without this one's hearing.
  look_at_storage()
  if not may_change() { return false }
  if not @courtyard.unpick(jewel) {
    toasts.show("{jewel.maker.name}’s case is no longer on the necklace.")
    return false
  }

  note_keepers_change()
  save()
  toasts.show("{jewel.maker.name}’s case has been unpicked.")
  true
}

pub fn choose_egg(seat: Seat, egg: Egg?) {
  if not may_change() { return }
  @courtyard.choose_egg(seat, egg)
  note_keepers_change()
  save()
}

// Returns false if it's refused.
pub fn cross(seat: Seat, partner: Jeweler, taken: [Liking]) -> Bool {
  if not may_change() { return false }
  @courtyard.cross(seat, partner, taken) catch refusal {
    toasts.show(words.refusal(refusal), kind: :error)
    return false
  }

  note_keepers_change()
  save()
  true
}

pub fn start_over() {
  if not may_change() { return }
  @courtyard = first_courtyard()
  @has_unsaved_cases = false
  clock.resume()
  note_keepers_change()
  save()
  _ = save_slot.erase_replaced()
}

pub fn watch(seat: Seat) { @watched = seat }

pub fn advance(seconds: F64) {
  before = copy @courtyard.larvae
  _ = @courtyard.advance(seconds, edit @rng)
  for seat, larva in before {
    if @courtyard.larvae[seat].jeweler == larva.jeweler { continue }
    @has_unsaved_cases = true
    flights.see_off(seat, larva)
  }

  note_change()
}

fn note_keepers_change() {
  add_to_history()
  note_change()
}

fn add_to_history() {
  @changes_made += 1
  @history.latest[@tab_id] = @changes_made
}

// Only one tab tends the basin at a time. This one takes over by saving at once.
fn note_change() {
  @has_unsaved_changes = true
  if @is_tended_elsewhere {
    @is_tended_elsewhere = false
    save()
  }
}

fn look_at_storage() {
  theirs = save_slot.look() else return
  if @history.is_ahead_of(theirs.history) and not has_cases_to_lose() {
    @outdated = theirs
    @has_unsaved_changes = true
  } else {
    give_way_to(theirs)
  }
}

fn give_way_to(take theirs: Snapshot) {
  @outdated = none
  clock.pause()
  if has_cases_to_lose() {
    if @rival is none { @question = :open }
    @rival = theirs
  } else {
    report_any_loss(theirs.history)
    follow(theirs)
  }
}

fn has_cases_to_lose() -> Bool { @has_unsaved_cases and save_slot.was_full() }

fn report_any_loss(theirs: History) {
  if not is_undone(@tab_id, @history, theirs) { return }

  // An earlier page's save doesn't say which changes it has.
  fate = if theirs.origin == @history.origin { "was lost" } else { "may have been lost" }
  toasts.show(
    "Your last change here {fate}, because another window saved over it.",
    kind: :warning,
    duration: 0s,
  )
}

fn follow(take theirs: Snapshot) {
  @courtyard = take theirs.courtyard
  @history = take theirs.history
  @is_tended_elsewhere = true
  note_saved()
}

pub fn close_question() { @question = :closed }

pub fn take_the_other() {
  look_at_storage()
  if @rival.take() is some(theirs) { follow(theirs) }
}

pub fn keep_this_one() {
  look_at_storage()

  // Otherwise the other tab could take this for a save that was made by just running.
  add_to_history()
  write()
  if save_slot.was_full() { @question = :had_no_room }
}

// What the keeper does is saved at once, since another tab's save replaces whatever isn't.
pub fn save() {
  // A tab that was frozen, or in the back/forward cache, hasn't heard what was saved meanwhile.
  look_at_storage()
  if @has_unsaved_changes and @rival is none { write() }

  // If there was no room to replace it, it's the only courtyard that a reload would find.
  if @outdated.take() is some(theirs) { give_way_to(theirs) }
}

// If storage is full, the changes stay marked as unsaved, since there may be room the next time.
fn write() {
  if save_slot.write(@courtyard, @history) { note_saved() } else { @is_unsaved = true }
}

// The courtyard on show is now the one that's stored.
fn note_saved() {
  @has_unsaved_changes = false
  @has_unsaved_cases = false
  @is_unsaved = false
  @rival = none
  @outdated = none
  @question = :closed
  old_save.note_saved()
}

pub fn erase_old_save() {
  look_at_storage()
  if old_save.is_in_place { @has_unsaved_changes = true }
  old_save.erase()
  save()
}

task open {
  @has_opened = true
  old_save.note_in_place(old_save.is_standing_in)

  // The warning has to say from the start whether the old save is in the way.
  if old_save.is_standing_in {
    note_change()
    save()
  }
}

task replace_outdated_save {
  run while @outdated is not none

  save()
}

task save_often {
  loop {
    await sleep(3s)

    // A tab that's out of sight doesn't try again, since the keeper may have gone on in another.
    if Window.is_visible() or not save_slot.was_full() { save() }
  }
}

task save_on_leaving {
  loop {
    await Window.wait_for(["visibilitychange", "pagehide", "blur"])
    save()
  }
}

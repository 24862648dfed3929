// What this tab does about another's save: it follows it, saves over it, or disputes it.
import storage
import widgets/toasts
import ./clock
import ./dispute
import ./history { History, is_undone }
import ./save_slot
import ./saving
import ./session
import ./snapshot { Snapshot, save_key }

// This listens in place of the slot, which stops hearing other tabs once a save has failed.
live listener = storage.watch(save_key, on.outside_change: look())

// Which of the keeper's changes the courtyard on show has.
pub var history = save_slot.opening_history() else History {}

// What histories call this tab, and how many changes the keeper has made in it.
var tab_id = Random.below(1 << 48).hex(12)
var changes_made: Size = 0

pub var is_tended_elsewhere = false

// Another tab's latest save, if that tab was only running and hadn't heard of a change that this
// one has. This tab is about to save over it.
var outdated: Snapshot? = none

pub fn record_change() {
  @changes_made += 1
  @history.latest[@tab_id] = @changes_made
}

// Only one tab tends the basin at a time. This one takes over by saving at once.
pub fn take_over() {
  if not @is_tended_elsewhere { return }
  @is_tended_elsewhere = false
  saving.save()
}

pub fn look() {
  theirs = save_slot.look() else return
  if @history.is_ahead_of(theirs.history) and not saving.has_cases_to_lose() {
    @outdated = theirs
    saving.note_unsaved()
  } else {
    give_way_to(theirs)
  }
}

task replace_outdated {
  run while @outdated is not none

  saving.save()
}

pub fn forget_outdated() { @outdated = none }

// If there was no room to replace it, it's the only courtyard that a reload would find.
pub fn give_way_to_outdated() {
  if @outdated.take() is some(theirs) { give_way_to(theirs) }
}

fn give_way_to(take theirs: Snapshot) {
  forget_outdated()
  clock.pause()
  if saving.has_cases_to_lose() {
    dispute.raise(theirs)
  } else {
    report_any_loss(theirs.history)
    follow(theirs)
  }
}

fn report_any_loss(theirs: History) {
  if not is_undone(@tab_id, @history, theirs) { return }

  // An earlier page's save doesn't say which changes it has.
  fate = if theirs.origin == @history.origin { "was lost" } else { "may have been lost" }
  toasts.show(
    "Your last change here {fate}, because another window saved over it.",
    kind: :warning,
    duration: 0s,
  )
}

pub fn follow(take theirs: Snapshot) {
  session.adopt(take theirs.courtyard)
  @history = take theirs.history
  @is_tended_elsewhere = true
  saving.note_saved()
}

// When the courtyard is saved, and what's still waiting to be.
import ./dispute
import ./old_save
import ./other_tabs
import ./save_slot
import ./session

// What the courtyard on show has that the save lacks. `something` is any running or change, and
// `cases` is that with a newly strung case among it.
pub type Unsaved = nothing | something | cases
pub var unsaved = Unsaved.nothing

// Whether a save of the courtyard on show has failed. Taking another tab's courtyard ends that.
pub var has_failed = false

// Whether the page opened with a new courtyard, in place of a save that it couldn't read.
pub var is_standing_in = save_slot.is_unreadable()

// Cases that are only waiting for the next save don't count.
pub fn has_cases_to_lose() -> Bool { @unsaved == :cases and save_slot.was_full() }

pub fn note_unsaved() {
  if @unsaved == :nothing { @unsaved = :something }
}

pub fn note_new_case() { @unsaved = :cases }

// Starting over gives up any cases.
pub fn note_fresh_start() { @unsaved = :something }

// The courtyard on show is now the one that's stored.
pub fn note_saved() {
  @unsaved = :nothing
  @has_failed = false
  dispute.end()
  other_tabs.forget_outdated()
  old_save.note_saved()
}

pub fn save() {
  // A tab that was frozen, or in the back/forward cache, hasn't heard what was saved meanwhile.
  other_tabs.look()
  if @unsaved != :nothing and dispute.rival is none { write() }
  other_tabs.give_way_to_outdated()
}

// If storage is full, what's unsaved stays so, since there may be room the next time.
pub fn write() {
  is_written = save_slot.write(session.courtyard, other_tabs.history)
  if is_written { note_saved() } else { @has_failed = true }
}

pub fn erase_old_save() {
  other_tabs.look()
  if old_save.is_in_place { note_unsaved() }
  old_save.erase()
  @is_standing_in = false
  save()
}

task save_on_opening {
  old_save.note_in_place(@is_standing_in)

  // The warning has to say from the start whether the old save is in the way.
  if @is_standing_in {
    note_unsaved()
    save()
  }
}

task save_often {
  loop {
    await sleep(3s)

    // A tab that's out of sight doesn't try again, since the keeper may have gone on in another.
    if Window.is_visible() or not save_slot.was_full() { save() }
  }
}

task save_on_leaving {
  loop {
    await Window.wait_for(["visibilitychange", "pagehide", "blur"])
    save()
  }
}

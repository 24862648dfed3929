// The place in the browser's storage that holds the save, which all tabs share.
import json
import storage
import ./courtyard { Courtyard }
import ./history { History }
import ./old_save
import ./snapshot { Snapshot, save_key }

// If the slot is about to drop part of a save, as it does after a rollback, it keeps the text here.
const replaced_key = "{save_key}.replaced"

live slot = storage.slot<Snapshot?>(save_key, none, shows_notice: false)

// What was stored when this tab last looked. Any other text there is another tab's work.
var last_seen = Storage.get(:local, save_key)

// These three say what's stored as the page opens.
pub fn is_unreadable() -> Bool { @slot.is_unreadable }
pub fn opening_courtyard() -> Courtyard? { @slot.value?.courtyard }
pub fn opening_history() -> History? { @slot.value?.history_from(@last_seen else "") }

// Whether there was no room for this tab's latest write, whichever courtyard that was of.
pub fn was_full() -> Bool { @slot.has_failed }

// What another tab has saved since this one last looked, if it can be read.
pub fn look() -> Snapshot? {
  old_save.look()
  stored = Storage.get(:local, save_key)
  if stored == @last_seen { return none }
  @last_seen = stored
  text = stored else "null"
  decoded = json.try_decode<Snapshot?>(text)
  old_save.note_in_place(decoded is none)
  some(some(theirs)) = take decoded else return none
  Snapshot { history: theirs.history_from(text), courtyard: take theirs.courtyard }
}

// Returns false if there's no room.
pub fn write(courtyard: Courtyard, history: History) -> Bool {
  old_save.drop_earlier()
  @slot.set(Snapshot { courtyard, history })
  if was_full() and erase_replaced() { @slot.set(Snapshot { courtyard, history }) }
  if was_full() {
    if old_save.is_kept {
      old_save.note_failure(json.encode(Snapshot { courtyard, history }).size)
    }

    return false
  }

  // The slot skips a value that it saved before, even if unreadable text has since replaced it.
  stored = Storage.get(:local, save_key)
  if stored != @last_seen { old_save.note_in_place(false) }
  @last_seen = stored
  true
}

// Returns false if there was none.
pub fn erase_replaced() -> Bool {
  Storage.keys(:local).has(replaced_key) and Storage.set(:local, replaced_key, none)
}

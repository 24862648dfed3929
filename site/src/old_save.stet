// A save that couldn't be read. It stays in the courtyard's place until the slot has room to set it
// aside, and the slot saves nothing before then.
import ./snapshot { save_key }

// The slot sets such saves aside as "courtyard.unread", "courtyard.unread.2" and so on.
const unread_prefix = "{save_key}.unread"

const trial_key = "trial"

pub var is_in_place = false
pub var is_kept = false

// Whether the latest save failed, and would have fitted without it.
pub var is_in_the_way = false

pub fn note_in_place(is_in_place: Bool) {
  @is_in_place = is_in_place
  look()
}

// Another tab may have set one aside, or erased one.
pub fn look() {
  @is_kept = not keys().is_empty()
  if not @is_kept { @is_in_the_way = false }
}

fn unread_keys() -> List<Text> {
  Storage.keys(:local).filter(key => key.starts_with(unread_prefix)).sorted_by(key => key.size)
}

// Where unreadable texts are stored, with the latest last.
fn keys() -> List<Text> {
  if @is_in_place { unread_keys() + [save_key] } else { unread_keys() }
}

pub fn download() {
  key = keys().last() else return
  text = Storage.get(:local, key) else return
  Files.download(Files.from_bytes("old-save.txt", "text/plain", text))
}

pub fn erase() {
  for key in keys() { _ = Storage.set(:local, key, none) }
}

// Only the latest is kept, so earlier ones give up their room before it's set aside.
pub fn drop_earlier() {
  if not @is_in_place { return }
  for key in unread_keys() { _ = Storage.set(:local, key, none) }
}

pub fn note_saved() { @is_in_the_way = false }

// A save of this many characters has failed. Storage may be too full for it anyway.
pub fn note_failure(size: Int) {
  growth = if @is_in_place { size } else { size - stored_size(save_key) }
  shortfall = growth - keys().sum(key => stored_size(key))
  @is_in_the_way = growth > 0 and (shortfall <= 0 or has_room_for(shortfall))
}

fn stored_size(key: Str) -> Int { Storage.get(:local, key)?.char_count() else 0 }

// A browser doesn't say how much room is left, so this tries.
fn has_room_for(size: Size) -> Bool {
  Storage.set(:local, trial_key, " ".repeat(size)) and Storage.set(:local, trial_key, none)
}

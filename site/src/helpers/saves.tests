// What a test puts in the browser's storage, and finds there.
import json
import test_tabs { BrowserTab, css }
import ../courtyard { Courtyard }
import ../snapshot { Snapshot }

// Chromium has room for this many characters, counting the keys.
pub const storage_limit = 5 * 1024 * 1024

// Replaces the save, as another tab would. A tab that's frozen doesn't hear of it.
pub fn store_text(tab: BrowserTab, text: Str?, is_heard: Bool = true) {
  tab.store(:local, "courtyard", text, is_heard: is_heard)
}

// It has no history, like an earlier page's save.
pub fn store_courtyard(tab: BrowserTab, courtyard: Courtyard, is_heard: Bool = true) {
  store_text(tab, json.encode(courtyard), is_heard: is_heard)
}

pub fn stored_text(tab: BrowserTab) -> Text? { tab.stored(:local, "courtyard") }

pub fn stored_courtyard(tab: BrowserTab) -> Courtyard {
  text = stored_text(tab) else panic("nothing is saved")
  json.try_decode<Snapshot>(text)?.courtyard else panic("the save can't be read")
}

// Asking about layout moves a test to Chromium, whose storage has a real limit.
pub fn move_to_chromium(tab: BrowserTab) { expect not tab.overflows_horizontally(css("html")) }

// Fills Chromium's storage under this key, all but so many characters.
pub fn fill_storage(tab: BrowserTab, free: Size, key: Str = "ballast") {
  used = tab.stored_keys(:local).sum(other => other.size + (tab.stored(:local, other)?.size else 0))
  tab.store(:local, key, "x".repeat(storage_limit - used - key.size - free))
}

// Visits to a browser that holds a copy of an earlier save, as it does after a rollback.
import json
import test_tabs { BrowserTab, becomes_true, css }
import ./keeping { with_bare_cases, with_long_necklace }
import ./visits { cases_shown, open_saved, stored_courtyard }

with test_tabs

const copy_key = "courtyard.replaced"

// Fills Chromium's 5 MiB under this key, all but so many characters.
fn fill(tab: BrowserTab, key: Str, free: Size) {
  // Asking about layout moves a test to Chromium, whose storage has a real limit.
  expect not tab.overflows_horizontally(css("html"))
  used = tab.stored_keys(:local).sum(other => other.size + (tab.stored(:local, other)?.size else 0))
  tab.store(:local, key, "x".repeat(5 * 1024 * 1024 - used - key.size - free))
}

test "a save of half the limit grows into the room of a copy that's as large" {
  set_time_limit(180s)
  tab = open_saved(with_long_necklace(283))
  tab.set_frame_rate(10)
  fill(tab, copy_key, 500)
  for button in ["Scatter a handful", "Hurry ×4", "Resume"] {
    tab.click(button)
    expect tab.count(css(".unsaved")) == 0
  }

  expect becomes_true(30s, () => cases_shown(tab) == 284 or tab.count(css(".unsaved")) > 0)
  tab.reload()
  expect cases_shown(tab) == 284 and tab.stored_keys(:local) == ["courtyard"]
}

test "starting over erases the copy, and keeps an unreadable save" {
  tab = open_saved(with_bare_cases(1))
  tab.store(:local, copy_key, json.encode(with_bare_cases(2)))
  tab.store(:local, each("courtyard", "courtyard.unread"), "\{}")
  for button in ["About", "Start over", "Empty the basin"] { tab.click(button) }
  expect tab.stored_keys(:local) == ["courtyard", "courtyard.unread"]
  for button in ["About", "Download the old save"] { tab.click(button) }
  expect tab.downloads().map(file => file.text()) == ["\{}"]
  expect stored_courtyard(tab).hoard.necklace.is_empty()
}

// Visits to a browser that holds a copy of an earlier save, as it does after a rollback.
import json
import test_tabs { BrowserTab, becomes_true, css }
import ./keeping { with_bare_cases, with_long_necklace }
import ./visits { cases_shown, open_saved, stored_courtyard }

with test_tabs

const copy_key = "courtyard.replaced"

// Fills Chromium's 5 MiB under this key, all but so many characters.
fn fill(tab: BrowserTab, key: Str, free: Size) {
  // Asking about layout moves a test to Chromium, whose storage has a real limit.
  expect not tab.overflows_horizontally(css("html"))
  used = tab.stored_keys(:local).sum(other => other.size + (tab.stored(:local, other)?.size else 0))
  tab.store(:local, key, "x".repeat(5 * 1024 * 1024 - used - key.size - free))
}

test "a save of half the limit grows into the room of a copy that's as large" {
  set_time_limit(180s)
  tab = open_saved(with_long_necklace(283))
  tab.set_frame_rate(10)
  fill(tab, copy_key, 500)
  for button in ["Scatter a handful", "Hurry ×4", "Resume"] {
    tab.click(button)
    expect tab.count(css(".unsaved")) == 0
  }

  expect becomes_true(30s, () => cases_shown(tab) == 284 or tab.count(css(".unsaved")) > 0)
  tab.reload()
  expect cases_shown(tab) == 284 and tab.stored_keys(:local) == ["courtyard"]
}

test "starting over erases the copy, and keeps an unreadable save" {
  tab = open_saved(with_bare_cases(1))
  tab.store(:local, copy_key, json.encode(with_bare_cases(2)))
  tab.store(:local, each("courtyard", "courtyard.unread"), "\{}")
  for button in ["About", "Start over", "Empty the basin"] { tab.click(button) }
  expect tab.stored_keys(:local) == ["courtyard", "courtyard.unread"]
  for button in ["About", "Download the old save"] { tab.click(button) }
  expect tab.downloads().map(file => file.text()) == ["\{}"]
  expect stored_courtyard(tab).hoard.necklace.is_empty()
}

// Whether the handful was saved, whether the page says that it wasn't, and what's kept of an
// unreadable save.
fn scatter_in(tab: BrowserTab) -> (Bool, Bool, Text?) {
  before = tab.stored(:local, "courtyard")
  tab.click("Scatter a handful")
  (
    tab.stored(:local, "courtyard") != before,
    tab.count(css(".unsaved")) > 0,
    tab.stored(:local, "courtyard.unread"),
  )
}

test "whatever else is stored, a save fares as it would with no copy, which goes only for room" {
  set_time_limit(300s)
  tab = open_saved(with_bare_cases(0))

  // A handful takes between 2,000 and 4,000 characters.
  for (size, free) in [(20_000, 20_000), (20_000, 500), (1900, 1900), (900, 900)] {
    for unreadable_key in ["neither", "courtyard", "courtyard.unread"] {
      outcomes = [true, false].map(has_copy => {
        for key in tab.stored_keys(:local) { tab.store(:local, key, none) }

        // These alternate, since the same text again would be a save that has missed a handful.
        tab.store(:local, "courtyard", json.encode(with_bare_cases(if has_copy { 1 } else { 2 })))
        if unreadable_key != "neither" { tab.store(:local, unreadable_key, "y".repeat(3000)) }
        tab.store(:local, copy_key, "x".repeat(size))
        fill(tab, "ballast", free)
        if not has_copy { tab.store(:local, copy_key, none) }
        outcome = scatter_in(tab)
        expect tab.stored_keys(:local).has(copy_key) == (has_copy and free == 20_000)
        outcome
      })

      expect outcomes[0] == outcomes[1] and (outcomes[0].0 or size < 20_000)
    }
  }
}

test "a copy that this page's own save makes is never in the way, and goes on starting over" {
  set_time_limit(120s)
  tab = open_saved(with_bare_cases(0))
  from_a_later_page = json.encode(with_bare_cases(1)).replace(`"unpicked"`, `"moss":1,"unpicked"`)
  tab.store(:local, "courtyard", from_a_later_page)
  is_tight = each(true, false)
  if is_tight {
    fill(tab, "ballast", from_a_later_page.size + 1000)
    tab.click("Scatter a handful")
  } else {
    for button in ["About", "Start over", "Empty the basin"] { tab.click(button) }
  }

  expect tab.count(css(".unsaved")) == 0 and not tab.stored_keys(:local).has(copy_key)
  expect stored_courtyard(tab).hoard.scattered > 0
}

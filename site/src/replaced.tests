// Visits to a browser that holds a copy of an earlier save, as it does after a rollback.
import json
import test_tabs { BrowserTab, becomes_true, css }
import ./helpers/courtyards { with_bare_cases, with_long_necklace }
import ./helpers/saves {
  fill_storage, move_to_chromium, store_courtyard, store_text, stored_courtyard, stored_text,
}
import ./helpers/visits { cases_shown, open_saved, start_over }

with test_tabs

const replaced_key = "courtyard.replaced"

test "a save of half the limit grows into the room of a copy that's as large" {
  set_time_limit(180s)
  tab = open_saved(with_long_necklace(case_count: 283))
  tab.set_frame_rate(10)
  move_to_chromium(tab)
  fill_storage(tab, 500, key: replaced_key)
  for button in ["Scatter a handful", "Hurry ×4", "Resume"] {
    tab.click(button)
    expect tab.count(css(".unsaved")) == 0
  }

  expect becomes_true(30s, () => cases_shown(tab) == 284 or tab.count(css(".unsaved")) > 0)
  tab.reload()
  expect cases_shown(tab) == 284 and tab.stored_keys(:local) == ["courtyard"]
}

test "starting over erases the copy, and keeps an unreadable save" {
  tab = open_saved(with_bare_cases(1))
  tab.store(:local, replaced_key, json.encode(with_bare_cases(2)))
  tab.store(:local, each("courtyard", "courtyard.unread"), "\{}")
  start_over(tab)
  expect tab.stored_keys(:local) == ["courtyard", "courtyard.unread"]
  for button in ["About", "Download the old save"] { tab.click(button) }
  expect tab.downloads().map(file => file.text()) == ["\{}"]
  expect stored_courtyard(tab).hoard.necklace.is_empty()
}

// Whether the handful was saved, whether the page says that it wasn't, and what's kept of an
// unreadable save.
fn scatter_in(tab: BrowserTab) -> (Bool, Bool, Text?) {
  before = stored_text(tab)
  tab.click("Scatter a handful")
  (
    stored_text(tab) != before,
    tab.count(css(".unsaved")) > 0,
    tab.stored(:local, "courtyard.unread"),
  )
}

test "whatever else is stored, a save fares as it would with no copy, which goes only for room" {
  set_time_limit(300s)
  tab = open_saved(with_bare_cases(0))
  move_to_chromium(tab)

  // A handful takes between 2,000 and 4,000 characters.
  for (size, free) in [(20_000, 20_000), (20_000, 500), (1900, 1900), (900, 900)] {
    for unreadable_key in ["neither", "courtyard", "courtyard.unread"] {
      outcomes = [true, false].map(has_copy => {
        for key in tab.stored_keys(:local) { tab.store(:local, key, none) }

        // These alternate, since the same text again would be a save that has missed a handful.
        store_courtyard(tab, with_bare_cases(if has_copy { 1 } else { 2 }))
        if unreadable_key != "neither" { tab.store(:local, unreadable_key, "y".repeat(3000)) }
        tab.store(:local, replaced_key, "x".repeat(size))
        fill_storage(tab, free)
        if not has_copy { tab.store(:local, replaced_key, none) }
        outcome = scatter_in(tab)
        expect tab.stored_keys(:local).has(replaced_key) == (has_copy and free == 20_000)
        outcome
      })

      expect outcomes[0] == outcomes[1] and (outcomes[0].0 or size < 20_000)
    }
  }
}

test "a copy that this page's own save makes is never in the way, and goes on starting over" {
  set_time_limit(120s)
  tab = open_saved(with_bare_cases(0))
  from_a_later_page = json.encode(with_bare_cases(1)).replace(`"unpicked"`, `"moss":1,"unpicked"`)
  store_text(tab, from_a_later_page)
  is_tight = each(true, false)
  if is_tight {
    move_to_chromium(tab)
    fill_storage(tab, from_a_later_page.size + 1000)
    tab.click("Scatter a handful")
  } else {
    start_over(tab)
  }

  expect tab.count(css(".unsaved")) == 0 and not tab.stored_keys(:local).has(replaced_key)
  expect stored_courtyard(tab).hoard.scattered > 0
}

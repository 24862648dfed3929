// Visits in which one tab follows another's save.
import random
import test_tabs { BrowserTab, css, open_tab, wait }
import ../helpers/courtyards { with_bare_cases }
import ../helpers/saves { store_courtyard, stored_courtyard }
import ../helpers/visits {
  open_paused, open_saved, open_with_storage_full, says_it_is_unsaved, stock,
}

with test_tabs

test "of two open tabs, one tends the basin and the other follows it, until that one resumes" {
  set_time_limit(120s)
  first = open_tab("/")
  wait(1s)
  second = open_tab("/")
  wait(4s)
  expect first.is_visible("Pause") and second.is_visible("Another tab has the basin.")
  first.click("Pause")
  first.click("Scatter a handful")
  wait(4s)
  expect stock(second) == stock(first)

  first.click("Resume")
  wait(1s)
  second.click("Resume")
  wait(4s)
  expect first.is_visible("Another tab has the basin.")
    and not second.is_visible("Another tab has the basin.")
}

test "a tab that slept through another tab's saves doesn't erase them when it wakes" {
  tab = open_saved(with_bare_cases(1))
  tab.click("Resume")
  wait(1s)
  tab.hide()
  store_courtyard(tab, with_bare_cases(3), is_heard: false)
  tab.show()
  wait(4s)
  expect stored_courtyard(tab).hoard.necklace.size == 3
  expect tab.is_visible("3 cases") and tab.is_visible("Another tab has the basin.")
}

test "a handful that's scattered in a new tab isn't undone by the old tab's next save" {
  first = open_saved(with_bare_cases(0))
  first.click("Resume")
  wait(1s)
  second = open_paused()
  second.click("Scatter a handful")
  wait(4s)
  expect stock(second).sum() == 20 and stock(first).sum() == 20
}

test "a tab that couldn't save doesn't try again over another tab's save" {
  first = open_with_storage_full()
  second = open_paused()
  first.click("Scatter gold")
  wait(4s)
  expect says_it_is_unsaved(first)

  first.set_storage_full(false)
  second.click("Scatter a handful")
  newest = stock(second)
  second.reload()
  second.click("Pause")
  wait(7s)
  expect stock(first) == newest and stock(second) == newest and not says_it_is_unsaved(first)
  expect first.is_visible("Another tab has the basin.")
    and not second.is_visible("Another tab has the basin.")
}

test "when two tabs couldn't save, the one that's out of sight doesn't undo the other's work" {
  left = open_with_storage_full()
  left.click("Scatter gold")
  left.hide()
  kept = open_paused()
  kept.click("Scatter a handful")
  newest = stock(kept)

  // Either tab's timer may be the first to find room.
  wait(each(3500ms, 4500ms, 5500ms))
  kept.set_storage_full(false)
  wait(7s)
  expect stock(kept) == newest
  left.show()
  expect stock(left) == newest
}

test "a tab that couldn't save isn't set back to its own last save by a write to another key" {
  tab = open_with_storage_full()
  tab.click("Scatter a handful")
  wait(4s)
  unsaved = stock(tab)
  tab.set_storage_full(false)
  tab.store(:local, "courtyard.unread", "\{}")
  expect stock(tab) == unsaved
}

// What a tab is doing when another one saves, and what happens to it next. Opening a page is slow,
// so one visit tries them all.
data Encounter {
  is_running: Bool,
  has_scattered: Bool,
  had_no_room: Bool,
  is_hidden: Bool,
  is_heard: Bool,
  next: Sequel,
}

type Sequel = waits | stirs | reloads

fn every_encounter() -> List<Encounter> {
  Sequel.all.flat_map(next => List.filled_by(32, bits => Encounter {
    is_running: bits & 1 != 0,
    has_scattered: bits & 2 != 0,
    had_no_room: bits & 4 != 0,
    is_hidden: bits & 8 != 0,
    is_heard: bits & 16 != 0,
    next,
  }))
}

fn set_running(tab: BrowserTab, is_running: Bool) {
  button = if is_running { "Resume" } else { "Pause" }
  if tab.is_visible(button) { tab.click(button) }
}

test "whatever a tab is doing, it keeps and shows the cases that another tab has saved" {
  set_time_limit(300s)
  var encounters = every_encounter(), rng = random.new(1)
  rng.shuffle(edit encounters)
  tab = open_saved(with_bare_cases(0))
  tab.set_frame_rate(2)
  for earlier, encounter in encounters {
    tab.set_storage_full(encounter.had_no_room)
    set_running(tab, encounter.is_running)
    if encounter.has_scattered { tab.click("Scatter a handful") }
    wait(4s)
    if encounter.is_hidden { tab.hide() }

    theirs = with_bare_cases(earlier + 1)
    tab.set_storage_full(false)
    store_courtyard(tab, theirs, is_heard: encounter.is_heard)

    if encounter.is_hidden { tab.show() }
    match encounter.next {
      :waits => {}
      :stirs => tab.click("Stir")
      :reloads => tab.reload()
    }

    wait(4s)
    expect stored_courtyard(tab).hoard.necklace == theirs.hoard.necklace
    expect tab.texts(css(".necklace h2 small"))[0].starts_with("{earlier + 1} case")
  }
}

type Deed = scatters | gives_a_favorite | pauses | resumes | reloads | watches

test "whichever tab the keeper scatters in, both end up with all of the pieces" {
  set_time_limit(180s)
  var rng = random.new(each(0..4))
  tabs = [open_saved(with_bare_cases(0)), open_paused()]
  for tab in tabs { tab.set_frame_rate(1) }
  var scattered = 0
  for _ in 0..24 {
    tab = tabs[rng.below(tabs.size)]
    deed = Deed.all[rng.below(Deed.all.size)]
    match deed {
      :scatters => tab.click("Scatter a handful")
      :gives_a_favorite => tab.click("Scatter gold")
      :pauses => set_running(tab, false)
      :resumes => set_running(tab, true)
      :reloads => tab.reload()
      :watches => wait(2s)
    }

    if deed is :scatters | :gives_a_favorite { scattered += 20 }
  }

  wait(4s)
  for tab in tabs { expect tab.texts(css(".ledger b"))[0] == "{scattered}" }
}

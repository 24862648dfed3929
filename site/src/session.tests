import test_tabs { BrowserTab, becomes_true, css, open_blank_tab, open_tab, wait }
import ./helpers/saves {
  fill_storage, move_to_chromium, store_courtyard, store_text, stored_courtyard,
}
import ./helpers/visits { open_paused, open_saved, stock }
import ./keeping { with_bare_cases, with_long_necklace }

with test_tabs

fn positions(tab: BrowserTab) -> List<Text?> {
  List.filled_by(5, seat => tab.attribute(css(".larva:nth-child({seat + 1})"), "transform"))
}

test "nothing moves while the page is paused" {
  tab = open_paused()
  before = positions(tab)
  wait(5s)
  expect positions(tab) == before
  tab.click("Resume")
  wait(5s)
  expect positions(tab) != before
}

test "a reload finds the courtyard as it was left, even just after scattering" {
  tab = open_paused()
  tab.click("Resume")
  wait(5s)
  tab.click("Scatter a handful")
  before = (stock(tab), positions(tab), tab.texts(css(".ledger")))
  tab.reload()
  expect (stock(tab), positions(tab), tab.texts(css(".ledger"))) == before
}

test "of two open tabs, one tends the basin and the other follows it, until that one resumes" {
  set_time_limit(120s)
  first = open_tab("/")
  wait(1s)
  second = open_tab("/")
  wait(4s)
  expect first.is_visible("Pause") and second.is_visible("Another tab has the basin.")
  first.click("Pause")
  first.click("Scatter a handful")
  wait(4s)
  expect stock(second) == stock(first)

  first.click("Resume")
  wait(1s)
  second.click("Resume")
  wait(4s)
  expect first.is_visible("Another tab has the basin.")
    and not second.is_visible("Another tab has the basin.")
}

test "a tab that slept through another tab's saves doesn't erase them when it wakes" {
  tab = open_saved(with_bare_cases(1))
  tab.click("Resume")
  wait(1s)
  tab.hide()
  store_courtyard(tab, with_bare_cases(3), is_heard: false)
  tab.show()
  wait(4s)
  expect stored_courtyard(tab).hoard.necklace.size == 3
  expect tab.is_visible("3 cases") and tab.is_visible("Another tab has the basin.")
}

test "a handful that's scattered in a new tab isn't undone by the old tab's next save" {
  first = open_saved(with_bare_cases(0))
  first.click("Resume")
  wait(1s)
  second = open_paused()
  second.click("Scatter a handful")
  wait(4s)
  expect stock(second).sum() == 20 and stock(first).sum() == 20
}

test "a save that can't be read gives a new courtyard, and the page says so" {
  tab = open_paused()
  wait(4s)
  store_text(tab, "\{}")
  tab.reload()
  expect tab.is_visible("Your saved basin couldn’t be read, so this is a new one.")
  expect tab.count(css(".basin .larva")) == 5
}

test "the warning about a save that can't be read waits for someone who's in another tab" {
  tab = open_blank_tab()
  store_text(tab, "\{}")
  tab.visit("/")
  tab.hide()
  wait(10m)
  tab.show()
  expect tab.is_visible("Your saved basin couldn’t be read, so this is a new one.")
}

test "hurrying turns a pupa's eight seconds into two" {
  set_time_limit(120s)
  tab = open_paused()
  tab.click("Hurry ×4")
  tab.click("Resume")
  while not tab.is_visible("Sealed in, and growing wings") { wait(100ms) }
  wait(1800ms)
  expect tab.count(css(".pendant")) == 0
  wait(300ms)
  expect tab.count(css(".pendant")) == 1
}

test "stirring sets the pieces drifting, and the larvae wait for them" {
  tab = open_paused()
  tab.click("Resume")
  wait(4s)
  before = tab.attribute(css(".loose use:nth-child(100)"), "transform") else panic("too few pieces")
  tab.click("Stir")
  wait(3s)
  expect tab.count(css(".loose use[transform='{before}']")) == 0
  expect tab.count(css(".basin .resting")) >= 4
}

const unsaved_notice = "Your changes couldn't be saved on this device."

fn says_it_is_unsaved(tab: BrowserTab) -> Bool { tab.has_text(css("body"), unsaved_notice) }

// A paused tab that has saved its courtyard, and can't save any more.
fn open_with_storage_full() -> BrowserTab {
  tab = open_paused()
  tab.click("Stir")
  wait(4s)
  tab.set_storage_full(true)
  tab
}

test "when storage is full the page says so and goes on, and the last save is still good" {
  tab = open_with_storage_full()
  last_save = (stock(tab), positions(tab))
  expect not says_it_is_unsaved(tab)

  tab.click("Scatter a handful")
  expect stock(tab).sum() == last_save.0.sum() + 20
  tab.click("Resume")
  wait(4s)
  expect says_it_is_unsaved(tab)
  before = positions(tab)
  wait(4s)
  expect positions(tab) != before

  tab.reload()
  expect (stock(tab), positions(tab)) == last_save
}

test "the notice that storage is full covers no part of the courtyard" {
  set_time_limit(120s)
  tab = open_with_storage_full()
  tab.click("Scatter a handful")
  for (width, height) in [(1280, 800), (1024, 768), (1920, 1080), (390, 800)] {
    tab.resize(width, height)
    notice = tab.bounding_box(css("[role=alert], [role=status]", showing: unsaved_notice))
    parts = tab.bounding_boxes(css("main > header > .row, .courtyard, .panels"))
    expect not parts.any(part => part.overlaps(notice))
  }
}

test "on a phone that notice covers no button, on the page or in About" {
  set_time_limit(120s)
  tab = open_with_storage_full()
  tab.resize(390, 700)
  tab.click("Scatter a handful")
  notice = tab.bounding_box(css(".unsaved"))
  expect not tab.bounding_boxes(css("main button")).any(button => button.overlaps(notice))

  tab.click("About")
  wait(1s)
  over_about = css("dialog .unsaved")
  expect tab.texts(over_about) == [unsaved_notice]
  expect not tab.bounding_boxes(css("dialog button"))
    .any(button => button.overlaps(tab.bounding_box(over_about)))
}

test "what couldn't be saved is saved once there's room, though nothing more has changed" {
  tab = open_with_storage_full()
  tab.click("Scatter a handful")
  wait(7s)
  expect says_it_is_unsaved(tab)
  unsaved = stock(tab)

  tab.set_storage_full(false)
  leaves_at_once = each(true, false)
  if not leaves_at_once {
    wait(4s)
    expect not says_it_is_unsaved(tab)
  }

  tab.reload()
  expect stock(tab) == unsaved
}

test "a tab that couldn't save doesn't try again over another tab's save" {
  first = open_with_storage_full()
  second = open_paused()
  first.click("Scatter gold")
  wait(4s)
  expect says_it_is_unsaved(first)

  first.set_storage_full(false)
  second.click("Scatter a handful")
  newest = stock(second)
  second.reload()
  second.click("Pause")
  wait(7s)
  expect stock(first) == newest and stock(second) == newest and not says_it_is_unsaved(first)
  expect first.is_visible("Another tab has the basin.")
    and not second.is_visible("Another tab has the basin.")
}

test "when two tabs couldn't save, the one that's out of sight doesn't undo the other's work" {
  left = open_with_storage_full()
  left.click("Scatter gold")
  left.hide()
  kept = open_paused()
  kept.click("Scatter a handful")
  newest = stock(kept)

  // Either tab's timer may be the first to find room.
  wait(each(3500ms, 4500ms, 5500ms))
  kept.set_storage_full(false)
  wait(7s)
  expect stock(kept) == newest
  left.show()
  expect stock(left) == newest
}

test "a tab that couldn't save isn't set back to its own last save by a write to another key" {
  tab = open_with_storage_full()
  tab.click("Scatter a handful")
  wait(4s)
  unsaved = stock(tab)
  tab.set_storage_full(false)
  tab.store(:local, "courtyard.unread", "\{}")
  expect stock(tab) == unsaved
}

test "a necklace of 500 cases is read, added to and saved whole" {
  set_time_limit(180s)
  start = with_long_necklace(500)
  tab = open_saved(start)
  move_to_chromium(tab)
  tab.set_frame_rate(10)
  expect tab.is_visible("500 cases on 39 strands") and stock(tab).sum() == 480

  tab.click("Hurry ×4")
  tab.click("Resume")
  expect becomes_true(30s, () => tab.is_visible("501 cases on 39 strands"))
  expect not says_it_is_unsaved(tab)
  tab.reload()
  expect tab.is_visible("501 cases on 39 strands") and tab.count(css(".pendant")) == 7
  expect stored_courtyard(tab).hoard.necklace[..500] == start.hoard.necklace
}

test "a courtyard that outgrows the browser's limit keeps its last save, and can be started over" {
  set_time_limit(180s)
  start = with_long_necklace(500)
  tab = open_saved(start)
  move_to_chromium(tab)
  tab.set_frame_rate(10)
  wait(4s)

  // This leaves too little for another handful.
  fill_storage(tab, 500)
  tab.click("Scatter a handful")
  wait(4s)
  expect says_it_is_unsaved(tab)
  kept = stored_courtyard(tab).hoard
  expect kept.scattered == start.hoard.scattered and kept.necklace == start.hoard.necklace

  tab.click("About")
  tab.click("Start over")
  tab.click("Empty the basin")
  wait(4s)
  expect not says_it_is_unsaved(tab) and stored_courtyard(tab).hoard.necklace.is_empty()
}

import test_tabs { BrowserTab, becomes_true, css, open_blank_tab, wait }
import ./helpers/courtyards { with_bare_cases }
import ./helpers/saves {
  fill_storage, move_to_chromium, storage_limit, store_courtyard, store_text, stored_courtyard,
  stored_text,
}
import ./helpers/visits { cases_shown, open_paused, open_saved, open_stored, start_over, stock }

with test_tabs

const warning = "Your saved basin couldn’t be read, so this is a new one."
const blame = "The old save takes up so much room that it’s preventing saving."

fn downloads_as(tab: BrowserTab, expected: Str) -> Bool {
  earlier = tab.downloads().size
  tab.click("Download the old save")
  tab.downloads().get(earlier)?.text() == expected
}

fn erase_it(tab: BrowserTab) {
  tab.click("Erase the old save")
  tab.click("Erase it")
}

fn offers_under_about(tab: BrowserTab) -> Int {
  tab.click("About")
  count = tab.count(css("dialog button", showing: "the old save"))
  tab.click("Back to the basin")
  count
}

test "an old save that prevents saving can be downloaded and erased, and then saving works" {
  set_time_limit(120s)
  letters = "x".repeat(3_000_000)
  tab = open_stored(letters)
  move_to_chromium(tab)
  expect tab.is_visible(warning) and tab.is_visible(blame) and offers_under_about(tab) == 2
  expect downloads_as(tab, letters)

  erase_it(tab)
  expect not tab.is_visible(warning) and not tab.is_visible(blame)
  tab.click("Scatter a handful")
  scattered = stock(tab)
  tab.reload()
  expect stock(tab) == scattered and not tab.is_visible(warning) and offers_under_about(tab) == 0
}

fn is_saving(tab: BrowserTab) -> Bool {
  before = stored_text(tab)
  tab.click("Scatter a handful")
  stored_text(tab) != before
}

// Chromium has room for 5 MiB, so a copy stops fitting at half of that.
test "whatever its size, an old save is kept until it's erased, and never stops saving in silence" {
  set_time_limit(180s)
  stored = "x".repeat(each(0, 2_600_000, 2_700_000, storage_limit - "courtyard".size))
  tab = open_stored(stored)
  move_to_chromium(tab)
  expect tab.is_visible(warning) and is_saving(tab) != tab.is_visible(blame)

  start_over(tab)
  tab.reload()
  tab.click("About")
  expect downloads_as(tab, stored)
  erase_it(tab)
  tab.click("Back to the basin")
  expect tab.stored_keys(:local) == ["courtyard"] and is_saving(tab)
}

test "erasing the old save asks first, and leaves the courtyard as it is" {
  set_time_limit(180s)
  tab = open_stored("\{}")
  tab.set_frame_rate(10)
  for button in ["Hurry ×4", "Resume"] { tab.click(button) }
  expect becomes_true(120s, () => cases_shown(tab) == 2)
  tab.reload()
  tab.click("Pause")
  wait(4s)
  before = (stored_courtyard(tab), tab.screen())
  tab.click("About")
  for button in ["Erase the old save", "Cancel"] { tab.click(button) }
  expect downloads_as(tab, "\{}") and stored_courtyard(tab) == before.0

  erase_it(tab)
  tab.click("Back to the basin")
  expect (stored_courtyard(tab), tab.screen()) == before and cases_shown(tab) == 2
  expect tab.stored_keys(:local) == ["courtyard"] and offers_under_about(tab) == 0
}

test "the old save is blamed just when erasing it would make room" {
  set_time_limit(180s)

  // A handful takes between 2,000 and 4,000 characters.
  (size, free, is_to_blame) = each((9000, 100, true), (1900, 1900, true), (900, 900, false))
  tab = open_saved(with_bare_cases(0))
  move_to_chromium(tab)
  tab.store(:local, "courtyard.unread", "x".repeat(size))
  fill_storage(tab, free)
  expect not is_saving(tab) and tab.is_visible(blame) == is_to_blame
  expect tab.stored_keys(:local) == ["ballast", "courtyard", "courtyard.unread"]

  tab.click("About")
  erase_it(tab)
  expect (stored_courtyard(tab).hoard.scattered == 20) == is_to_blame
}

test "an old save isn't lost when there's room for its copy, but none for the courtyard" {
  set_time_limit(120s)
  tab = open_blank_tab()
  store_text(tab, "\{}")
  fill_storage(tab, 1000)
  tab.visit("/")
  tab.click("Pause")
  move_to_chromium(tab)
  wait(7s)
  expect not is_saving(tab) and not tab.is_visible(blame) and downloads_as(tab, "\{}")
  tab.store(:local, "ballast", none)
  expect is_saving(tab) and downloads_as(tab, "\{}")
}

test "of several unreadable saves, the latest is the one that's offered" {
  tab = open_saved(with_bare_cases(1))
  tab.store(:local, "courtyard.unread", "copy 1")
  for number in 2..=10 {
    tab.store(:local, "courtyard.unread.{number}", "copy {number}")
  }

  tab.click("About")
  expect downloads_as(tab, "copy 10")
  tab.click("Back to the basin")

  store_text(tab, "copy 3", is_heard: each(true, false))
  for button in ["Stir", "Scatter a handful"] {
    tab.click(button)
    tab.click("About")
    expect downloads_as(tab, "copy 3")
    tab.click("Back to the basin")
  }

  expect stored_courtyard(tab).hoard.necklace.size == 1
  expect tab.stored_keys(:local) == ["courtyard", "courtyard.unread"]
}

test "erasing spares a good save that another tab has just put in the old one's place" {
  tab = open_blank_tab()
  store_text(tab, "\{}")
  tab.set_storage_full(true)
  tab.visit("/")
  tab.click("Erase the old save")
  store_courtyard(tab, with_bare_cases(2), is_heard: false)
  tab.click("Erase it")
  expect cases_shown(tab) == 2 and stored_courtyard(tab).hoard.necklace.size == 2
}

test "the warning goes when it's dismissed, or when another tab erases the old save" {
  first = open_stored("\{}")
  expect first.is_visible(warning)
  is_erased = each(true, false)
  if is_erased {
    second = open_paused()
    second.click("About")
    erase_it(second)
  } else {
    first.click("Dismiss the warning")
  }

  expect not first.is_visible(warning)
    and offers_under_about(first) == if is_erased { 0 } else { 2 }
}

test "erasing text that replaced a paused tab's save puts that save back at once" {
  tab = open_saved(with_bare_cases(2))
  tab.click("Stir")
  store_text(tab, "\{}", is_heard: each(true, false))
  wait(4s)
  tab.click("About")
  erase_it(tab)
  expect stored_courtyard(tab).hoard.necklace.size == 2 and tab.stored_keys(:local) == ["courtyard"]
}

test "a save that can't be read gives a new courtyard, and the page says so" {
  tab = open_paused()
  wait(4s)
  store_text(tab, "\{}")
  tab.reload()
  expect tab.is_visible("Your saved basin couldn’t be read, so this is a new one.")
  expect tab.count(css(".basin .larva")) == 5
}

test "the warning about a save that can't be read waits for someone who's in another tab" {
  tab = open_blank_tab()
  store_text(tab, "\{}")
  tab.visit("/")
  tab.hide()
  wait(10m)
  tab.show()
  expect tab.is_visible("Your saved basin couldn’t be read, so this is a new one.")
}

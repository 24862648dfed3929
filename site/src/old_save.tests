import test_tabs { BrowserTab, css, open_blank_tab, wait }
import ./visits { stock }

with test_tabs

const warning = "Your saved basin couldn’t be read, so this is a new one."
const blame = "The old save takes up so much room that it’s preventing saving."

fn open_with(stored: Str) -> BrowserTab {
  tab = open_blank_tab()
  tab.store(:local, "courtyard", stored)
  tab.visit("/")
  tab.set_frame_rate(10)
  tab.click("Pause")
  tab
}

// Asking about layout moves a test to Chromium, whose storage has a real limit.
fn open_in_chromium(stored: Str) -> BrowserTab {
  tab = open_with(stored)
  expect not tab.overflows_horizontally(css("html"))
  tab
}

fn downloads_as(tab: BrowserTab, expected: Str) -> Bool {
  earlier = tab.downloads().size
  tab.click("Download the old save")
  tab.downloads().get(earlier)?.text() == expected
}

fn erase_it(tab: BrowserTab) {
  tab.click("Erase the old save")
  tab.click("Erase it")
}

fn offers_under_about(tab: BrowserTab) -> Int {
  tab.click("About")
  count = tab.count(css("dialog button", showing: "the old save"))
  tab.click("Back to the basin")
  count
}

test "an old save that prevents saving can be downloaded and erased, and then saving works" {
  set_time_limit(120s)
  letters = "x".repeat(3_000_000)
  tab = open_in_chromium(letters)
  expect tab.is_visible(warning) and tab.is_visible(blame) and offers_under_about(tab) == 2
  expect downloads_as(tab, letters)

  erase_it(tab)
  expect not tab.is_visible(warning) and not tab.is_visible(blame)
  tab.click("Scatter a handful")
  scattered = stock(tab)
  tab.reload()
  expect stock(tab) == scattered and not tab.is_visible(warning) and offers_under_about(tab) == 0
}

fn is_saving(tab: BrowserTab) -> Bool {
  before = tab.stored(:local, "courtyard")
  tab.click("Scatter a handful")
  tab.stored(:local, "courtyard") != before
}

// Chromium has room for 5 MiB, so a copy stops fitting at half of that.
test "whatever its size, an old save is kept until it's erased, and never stops saving in silence" {
  set_time_limit(180s)
  stored = "x".repeat(each(0, 2_600_000, 2_700_000, 5 * 1024 * 1024 - "courtyard".size))
  tab = open_in_chromium(stored)
  expect tab.is_visible(warning) and is_saving(tab) != tab.is_visible(blame)

  for button in ["About", "Start over", "Empty the basin"] { tab.click(button) }
  tab.reload()
  tab.click("About")
  expect downloads_as(tab, stored)
  erase_it(tab)
  tab.click("Back to the basin")
  expect tab.stored_keys(:local) == ["courtyard"] and is_saving(tab)
}

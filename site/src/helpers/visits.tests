// Opening the page, reading it and working its controls.
import json
import test_tabs { BrowserTab, css, open_blank_tab, open_tab, wait }
import ../courtyard { Courtyard }
import ./saves { store_text }

// A tab in which time stands still until "Resume" is clicked.
pub fn open_paused() -> BrowserTab {
  tab = open_tab("/")
  tab.set_frame_rate(10)
  tab.click("Pause")
  tab
}

// The same, for someone who has come back to this courtyard.
pub fn open_saved(courtyard: Courtyard) -> BrowserTab { open_stored(json.encode(courtyard)) }

// The same, for a save that's given as text. Only tabs in the same `browser` share their storage.
pub fn open_stored(text: Str, browser: Str = "tab") -> BrowserTab {
  tab = open_blank_tab(browser: browser)
  store_text(tab, text)
  tab.visit("/")
  tab.click("Pause")
  tab
}

// A paused tab that has saved its courtyard, and can't save any more.
pub fn open_with_storage_full() -> BrowserTab {
  tab = open_paused()
  tab.click("Stir")
  wait(4s)
  tab.set_storage_full(true)
  tab
}

pub const unsaved_notice = "Your changes couldn't be saved on this device."

pub fn says_it_is_unsaved(tab: BrowserTab) -> Bool { tab.has_text(css("body"), unsaved_notice) }

// Where each larva is drawn.
pub fn positions(tab: BrowserTab) -> List<Text?> {
  List.filled_by(5, seat => tab.attribute(css(".larva:nth-child({seat + 1})"), "transform"))
}

// The numbers under the dishes.
pub fn stock(tab: BrowserTab) -> List<Int> {
  tab.texts(css(".dish small")).map(text => text.to_int() else panic("a dish has no number"))
}

// The number in the necklace's heading.
pub fn cases_shown(tab: BrowserTab) -> Int {
  tab.texts(css(".necklace h2 small"))[0].cut(' ').0.to_int() else panic("it has no number")
}

// All the pieces, and then those in the basin, in cases and on the necklace.
pub fn ledger(tab: BrowserTab) -> List<Int> {
  tab.texts(css(".ledger b")).filter_map(text => text.replace(",", "").to_int())
}

// The names on the showcase's cards.
pub fn cards(tab: BrowserTab) -> List<Text> { tab.texts(css(".label h3")) }

// A part of one of those cards, which are numbered from 1.
pub fn card(number: Int, part: Str) -> Text { css(".labels > li:nth-child({number}) {part}") }

pub fn handle(number: Int) -> Text { card(number, "button:not(.trace, .unpick)") }

// Picks a card up by the keyboard, presses these arrow keys, and puts it down.
pub fn move_card(tab: BrowserTab, number: Int, arrows: [Text]) {
  tab.press_in(handle(number), "space")
  for arrow in arrows { tab.press(arrow) }
  tab.press("space")
}

pub fn unpick(tab: BrowserTab, maker: Str) {
  for button in ["Unpick {maker}’s case", "Unpick it"] { tab.click(button) }
}

pub fn start_over(tab: BrowserTab) {
  for button in ["About", "Start over", "Empty the basin"] { tab.click(button) }
}

// The names in the line that's open.
pub fn line_shown(tab: BrowserTab) -> List<Text> { tab.texts(css(".generation h3")) }

// The names in the table of partners.
pub fn offered(tab: BrowserTab) -> List<Text> { tab.texts(css(".partner")) }

// Their tastes, in words.
pub fn eggs(tab: BrowserTab) -> List<Text> { tab.texts(css(".egg .likings")) }

pub fn open_eggs(tab: BrowserTab, seat: Int) {
  tab.click(css("[role=tab]:nth-child({seat + 1})"))
  tab.click("Choose her daughter")
}

// The eggs are numbered from 1, as they are on the page.
pub fn choose_egg(tab: BrowserTab, number: Int) { tab.click(css(".egg:nth-child({number})")) }

pub fn chosen_eggs(tab: BrowserTab) -> List<Int> {
  [1, 2, 3, 4].filter(
    number => tab.attribute(css(".egg:nth-child({number})"), "aria-pressed") == "true"
  )
}

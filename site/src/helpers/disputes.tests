// Bringing up the question of which courtyard to keep, and answering it.
import test_tabs { BrowserTab, css, wait }
import ./courtyards { with_three_pupae }
import ./visits { open_saved }

// What the question says of each side. It's empty if nothing is being asked.
pub fn sides(tab: BrowserTab) -> List<Text> { tab.texts(css(".dispute dl > div")) }

// The answers wait for a second with no press.
pub fn answer_with(tab: BrowserTab, answer: Str) {
  wait(1500ms)
  tab.click(answer)
}

pub fn open_with_three_unsaved_cases() -> BrowserTab {
  tab = open_saved(with_three_pupae(bare_cases: 0))
  tab.set_frame_rate(10)
  tab.set_storage_full(true)
  tab.click("Resume")
  wait(7s)
  tab
}

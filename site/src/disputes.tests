// Visits in which another tab saves, while this one has cases that it couldn't.
import test_tabs { BrowserTab, css, wait }
import ./keeping { with_three_pupae }
import ./visits { cases_shown, open_paused, open_saved }

with test_tabs

// What the question says of each side. It's empty if nothing is being asked.
fn sides(tab: BrowserTab) -> List<Text> { tab.texts(css(".dispute dl > div")) }

fn open_with_three_unsaved_cases() -> BrowserTab {
  tab = open_saved(with_three_pupae(0))
  tab.set_frame_rate(10)
  tab.set_storage_full(true)
  tab.click("Resume")
  wait(7s)
  tab
}

// Room is made, and a second tab opens and saves before the first can.
fn open_in_dispute() -> (BrowserTab, BrowserTab) {
  first = open_with_three_unsaved_cases()
  first.hide()
  first.set_storage_full(false)
  second = open_paused()
  second.click("Scatter a handful")
  first.show()
  (first, second)
}

test "a tab keeps the cases that it couldn't save, and asks which courtyard to keep" {
  (first, second) = open_in_dispute()
  expect cases_shown(first) == 3 and first.count(css(".basin.paused")) == 1
  expect sides(first) == ["This tab 3 cases", "The other tab 0 cases"] and sides(second).is_empty()

  (answer, kept) = each(("Keep this one", 3), ("Take the other", 0))
  first.click(answer)
  expect cases_shown(first) == kept and cases_shown(second) == kept
  expect sides(first).is_empty() and sides(second).is_empty()
  first.reload()
  expect cases_shown(first) == kept
}

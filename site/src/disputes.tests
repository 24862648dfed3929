// Visits in which another tab saves, while this one has cases that it couldn't.
import json
import random
import test_tabs { BrowserTab, css, wait }
import ./keeping { with_bare_cases, with_three_pupae }
import ./visits { cases_shown, open_paused, open_saved, stored_courtyard }

with test_tabs

// What the question says of each side. It's empty if nothing is being asked.
fn sides(tab: BrowserTab) -> List<Text> { tab.texts(css(".dispute dl > div")) }

fn open_with_three_unsaved_cases() -> BrowserTab {
  tab = open_saved(with_three_pupae(0))
  tab.set_frame_rate(10)
  tab.set_storage_full(true)
  tab.click("Resume")
  wait(7s)
  tab
}

// Room is made, and a second tab opens and saves before the first can.
fn open_in_dispute() -> (BrowserTab, BrowserTab) {
  first = open_with_three_unsaved_cases()
  first.hide()
  first.set_storage_full(false)
  second = open_paused()
  second.click("Scatter a handful")
  first.show()
  (first, second)
}

test "a tab keeps the cases that it couldn't save, and asks which courtyard to keep" {
  (first, second) = open_in_dispute()
  expect cases_shown(first) == 3 and first.count(css(".basin.paused")) == 1
  expect sides(first) == ["This tab 3 cases", "The other tab 0 cases"] and sides(second).is_empty()

  (answer, kept) = each(("Keep this one", 3), ("Take the other", 0))
  first.click(answer)
  expect cases_shown(first) == kept and cases_shown(second) == kept
  expect sides(first).is_empty() and sides(second).is_empty()
  first.reload()
  expect cases_shown(first) == kept
}

type Event = other_saves | storage_fills | room_is_made | hides | resumes | scatters | stirs

test "until the keeper answers, nothing costs either tab a case" {
  set_time_limit(180s)
  bits = each(0..8)
  var rng = random.new(bits), theirs = with_bare_cases(bits)
  tab = open_with_three_unsaved_cases()
  if bits & 1 != 0 { tab.click("Pause") }
  if bits & 2 != 0 { tab.hide() }
  tab.store(:local, "courtyard", json.encode(theirs), is_heard: bits & 4 != 0)
  tab.set_storage_full(false)
  tab.show()

  for _ in 0..30 {
    if not sides(tab).is_empty() { tab.press("escape") }
    match Event.all[rng.below(Event.all.size)] {
      :other_saves => {
        theirs = with_bare_cases(rng.below(8))
        tab.store(:local, "courtyard", json.encode(theirs), is_heard: rng.chance(0.5))
      }
      :storage_fills => tab.set_storage_full(true)
      :room_is_made => tab.set_storage_full(false)
      :hides => tab.hide()
      :resumes => if tab.is_visible("Resume") { tab.click("Resume") }
      :scatters => tab.click("Scatter a handful")
      :stirs => tab.click("Stir")
    }

    if rng.chance(0.5) { wait(4s) }
    tab.show()
    expect cases_shown(tab) == 3 and stored_courtyard(tab) == theirs
  }
}

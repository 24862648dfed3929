// Visits in which another tab saves, while this one has cases that it couldn't.
import random
import test_tabs { BrowserTab, becomes_true, css, wait }
import ../helpers/courtyards { with_bare_cases }
import ../helpers/disputes { answer_with, open_with_three_unsaved_cases, sides }
import ../helpers/saves { store_courtyard, store_text, stored_courtyard }
import ../helpers/visits {
  cases_shown, choose_egg, move_card, open_eggs, open_paused, open_saved, start_over,
}

with test_tabs

// Room is made, and a second tab opens and saves before the first can.
fn open_in_dispute() -> (BrowserTab, BrowserTab) {
  first = open_with_three_unsaved_cases()
  first.hide()
  first.set_storage_full(false)
  second = open_paused()
  second.click("Scatter a handful")
  first.show()
  (first, second)
}

test "a tab keeps the cases that it couldn't save, and asks which courtyard to keep" {
  (first, second) = open_in_dispute()
  expect cases_shown(first) == 3 and first.count(css(".basin.paused")) == 1
  expect sides(first) == ["This tab 3 cases", "The other tab 0 cases"] and sides(second).is_empty()

  (answer, kept) = each(("Keep this one", 3), ("Take the other", 0))
  expect first.count(css(".unsaved")) == 1
  answer_with(first, answer)
  expect not first.has_text(css("body"), "couldn't be saved")
  expect cases_shown(first) == kept and cases_shown(second) == kept
  expect sides(first).is_empty() and sides(second).is_empty()
  first.reload()
  expect cases_shown(first) == kept
}

type Event = other_saves | storage_fills | room_is_made | hides | resumes | scatters | stirs

test "until the keeper answers, nothing costs either tab a case" {
  set_time_limit(180s)
  bits = each(0..8)
  var rng = random.new(bits), theirs = with_bare_cases(bits)
  tab = open_with_three_unsaved_cases()
  if bits & 1 != 0 { tab.click("Pause") }
  if bits & 2 != 0 { tab.hide() }
  store_courtyard(tab, theirs, is_heard: bits & 4 != 0)
  tab.set_storage_full(false)
  tab.show()

  for _ in 0..30 {
    if not sides(tab).is_empty() { tab.press("escape") }
    match Event.all[rng.below(Event.all.size)] {
      :other_saves => {
        theirs = with_bare_cases(rng.below(8))
        store_courtyard(tab, theirs, is_heard: rng.chance(0.5))
      }
      :storage_fills => tab.set_storage_full(true)
      :room_is_made => tab.set_storage_full(false)
      :hides => tab.hide()
      :resumes => if tab.is_visible("Resume") { tab.click("Resume") }
      :scatters => tab.click("Scatter a handful")
      :stirs => tab.click("Stir")
    }

    if rng.chance(0.5) { wait(4s) }
    tab.show()
    expect cases_shown(tab) == 3 and stored_courtyard(tab) == theirs
  }
}

test "closing the question decides nothing, and resuming asks again with the new numbers" {
  (first, second) = open_in_dispute()
  theirs = stored_courtyard(second)
  first.press(each("escape", "enter"))
  wait(10s)
  expect sides(first).is_empty() and cases_shown(first) == 3 and stored_courtyard(first) == theirs
  expect first.is_visible("Not saved yet.")

  string_one_case(second)
  expect sides(first).is_empty()
  first.click("Resume")
  expect sides(first) == ["This tab 3 cases", "The other tab 1 case"]
  string_one_case(second)
  expect sides(first) == ["This tab 3 cases", "The other tab 2 cases"]

  store_courtyard(first, with_bare_cases(5), is_heard: false)
  first.click("Take the other")
  expect cases_shown(first) == 5 and first.is_visible("Another tab has the basin.")
}

fn string_one_case(tab: BrowserTab) {
  tab.click("Resume")
  wait(1s)
  tab.click("Pause")
  wait(4s)
}

test "each way of changing the courtyard asks again, and changes nothing" {
  set_time_limit(120s)
  (tab, _) = open_in_dispute()
  tab.click("Decide later")

  // The last larva hasn't flown, so she still likes gold.
  tab.click(css("[role=tab]:last-child"))
  match each(
    "Scatter a handful",
    "Scatter gold",
    "Stir",
    "tap",
    "restring",
    "unpick",
    "egg",
    "cross",
    "start over",
  ) {
    "tap" => tab.click(css(".basin"))
    "restring" => {
      tab.click("Look closer")
      move_card(tab, 1, ["right"])
    }
    "unpick" => {
      for button in ["Look closer", "Unpick Mirel’s case"] { tab.click(button) }
      expect not tab.is_visible("Unpick Mirel’s case?")
    }
    "egg" => {
      open_eggs(tab, 4)
      choose_egg(tab, 2)
    }
    "cross" => {
      open_eggs(tab, 4)
      for button in [
        "Cross her with a partner",
        "Cross with Ondine",
        "Ondine’s size: large",
        "Choose this cross",
      ] {
        tab.click(button)
      }
    }
    "start over" => for button in ["About", "Start over"] { tab.click(button) }
    button => tab.click(button)
  }

  expect sides(tab) == ["This tab 3 cases", "The other tab 0 cases"]
  answer_with(tab, "Keep this one")
  expect stored_courtyard(tab).clutches.all(clutch => clutch.choice is none)
  kept = stored_courtyard(tab).hoard
  expect kept.scattered == 0
    and kept.necklace.map(jewel => jewel.maker.name) == ["Ondine", "Mirel", "Saffi"]
}

test "a yes unpicks nothing, if another tab has saved since it was asked for" {
  set_time_limit(120s)
  tab = open_with_three_unsaved_cases()
  for button in ["Pause", "Look closer", "Unpick Mirel’s case"] { tab.click(button) }
  is_heard = each(true, false)
  store_courtyard(tab, with_bare_cases(2), is_heard: is_heard)
  tab.set_storage_full(false)
  if is_heard { tab.click("Decide later") }
  tab.click("Unpick it")
  expect sides(tab) == ["This tab 3 cases", "The other tab 2 cases"]
  expect stored_courtyard(tab) == with_bare_cases(2)
}

test "a tap on the water doesn't answer the question that it brings up under the finger" {
  set_time_limit(120s)
  (tab, _) = open_in_dispute()
  tab.resize(800, 900)
  (button, basin) = (tab.bounding_box("Take the other"), tab.bounding_box(css(".basin")))
  tab.click("Decide later")
  tab.finger_down(css(".basin"), button.x + 10.0 - basin.x, button.y + 10.0 - basin.y)
  wait(100ms)
  tab.finger_up()
  expect sides(tab) == ["This tab 3 cases", "The other tab 0 cases"]
}

test "if there's still no room to keep this one, it says so and can be tried again" {
  (first, second) = open_in_dispute()
  no_room = "There’s still no room to save this one."
  expect not first.has_text(css(".dispute"), no_room)
  first.set_storage_full(true)
  answer_with(first, "Keep this one")
  expect first.has_text(css(".dispute"), no_room) and cases_shown(first) == 3

  first.set_storage_full(false)
  string_one_case(second)
  expect sides(first) == ["This tab 3 cases", "The other tab 1 case"]
  first.click("Keep this one")
  first.click("Resume")
  expect cases_shown(second) == 3 and first.is_visible("Pause")
}

test "a tab with no case that it failed to save follows without asking" {
  set_time_limit(120s)
  tab = open_with_three_unsaved_cases()
  if each("saved", "given up") == "saved" {
    tab.set_storage_full(false)
    wait(4s)
    tab.set_storage_full(true)
  } else {
    start_over(tab)
  }

  tab.click("Scatter a handful")
  store_courtyard(tab, with_bare_cases(1))
  expect sides(tab).is_empty() and cases_shown(tab) == 1
}

test "cases that were strung after starting over count, though the last save had more" {
  set_time_limit(120s)
  tab = open_saved(with_bare_cases(5))
  tab.set_frame_rate(10)
  tab.set_storage_full(true)
  tab.click("Hurry ×4")
  start_over(tab)
  expect becomes_true(60s, () => cases_shown(tab) == 1)
  store_courtyard(tab, with_bare_cases(6))
  expect sides(tab) == ["This tab 1 case", "The other tab 6 cases"]
}

test "erasing an old save doesn't answer the question" {
  (first, second) = open_in_dispute()
  theirs = stored_courtyard(second)
  first.store(:local, "courtyard.unread", "\{}")
  for button in ["Decide later", "About", "Erase the old save", "Erase it"] { first.click(button) }
  expect first.stored_keys(:local) == ["courtyard"] and stored_courtyard(first) == theirs
  expect cases_shown(first) == 3
}

test "unsaved cases outlast a save that's cleared, or spoiled and erased, before another tab's" {
  set_time_limit(120s)
  tab = open_with_three_unsaved_cases()
  has_put_it_off = each(true, false)
  if has_put_it_off {
    store_courtyard(tab, with_bare_cases(1))
    tab.click("Decide later")
  }

  spoiled: Text? = each(none, "\{}")
  store_text(tab, spoiled)
  if spoiled is not none {
    for button in ["About", "Erase the old save", "Erase it"] { tab.click(button) }
    tab.click("Back to the basin")
  }

  store_courtyard(tab, with_bare_cases(2))
  if has_put_it_off { tab.click("Resume") }
  expect sides(tab) == ["This tab 3 cases", "The other tab 2 cases"]
}

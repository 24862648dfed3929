// Visits in which tabs share one save. Opening a page is slow, so they're few and long.
import random
import test_tabs { BrowserTab, css, wait }
import ./helpers/saves { store_courtyard, stored_courtyard }
import ./helpers/visits { cards, ledger, open_paused, open_saved, unpick }
import ./keeping { with_bare_cases, with_pieces, with_three_cases }

with test_tabs

// What a tab is doing when another one saves, and what happens to it next.
data Encounter {
  is_running: Bool,
  has_scattered: Bool,
  had_no_room: Bool,
  is_hidden: Bool,
  is_heard: Bool,
  next: Sequel,
}

type Sequel = waits | stirs | reloads

fn every_encounter() -> List<Encounter> {
  Sequel.all.flat_map(next => List.filled_by(32, bits => Encounter {
    is_running: bits & 1 != 0,
    has_scattered: bits & 2 != 0,
    had_no_room: bits & 4 != 0,
    is_hidden: bits & 8 != 0,
    is_heard: bits & 16 != 0,
    next,
  }))
}

fn set_running(tab: BrowserTab, is_running: Bool) {
  button = if is_running { "Resume" } else { "Pause" }
  if tab.is_visible(button) { tab.click(button) }
}

test "whatever a tab is doing, it keeps and shows the cases that another tab has saved" {
  set_time_limit(300s)
  var encounters = every_encounter(), rng = random.new(1)
  rng.shuffle(edit encounters)
  tab = open_saved(with_bare_cases(0))
  tab.set_frame_rate(2)
  for earlier, encounter in encounters {
    tab.set_storage_full(encounter.had_no_room)
    set_running(tab, encounter.is_running)
    if encounter.has_scattered { tab.click("Scatter a handful") }
    wait(4s)
    if encounter.is_hidden { tab.hide() }

    theirs = with_bare_cases(earlier + 1)
    tab.set_storage_full(false)
    store_courtyard(tab, theirs, is_heard: encounter.is_heard)

    if encounter.is_hidden { tab.show() }
    match encounter.next {
      :waits => {}
      :stirs => tab.click("Stir")
      :reloads => tab.reload()
    }

    wait(4s)
    expect stored_courtyard(tab).hoard.necklace == theirs.hoard.necklace
    expect tab.texts(css(".necklace h2 small"))[0].starts_with("{earlier + 1} case")
  }
}

type Deed = scatters | gives_a_favorite | pauses | resumes | reloads | watches

test "whichever tab the keeper scatters in, both end up with all of the pieces" {
  set_time_limit(180s)
  var rng = random.new(each(0..4))
  tabs = [open_saved(with_bare_cases(0)), open_paused()]
  for tab in tabs { tab.set_frame_rate(1) }
  var scattered = 0
  for _ in 0..24 {
    tab = tabs[rng.below(tabs.size)]
    deed = Deed.all[rng.below(Deed.all.size)]
    match deed {
      :scatters => tab.click("Scatter a handful")
      :gives_a_favorite => tab.click("Scatter gold")
      :pauses => set_running(tab, false)
      :resumes => set_running(tab, true)
      :reloads => tab.reload()
      :watches => wait(2s)
    }

    if deed is :scatters | :gives_a_favorite { scattered += 20 }
  }

  wait(4s)
  for tab in tabs { expect tab.texts(css(".ledger b"))[0] == "{scattered}" }
}

test "each other thing that the keeper does is saved before another tab can undo it" {
  set_time_limit(120s)
  tab = open_saved(with_bare_cases(2))
  tab.point_at(css(".basin"), 200.0, 200.0)
  tab.pointer_down()
  expect stored_courtyard(tab).hoard.scattered == 5
  wait(700ms)
  tab.pointer_up()
  expect stored_courtyard(tab).hoard.scattered == 15

  tab.click("Resume")
  wait(1s)
  tab.click("Pause")
  wait(4s)
  unstirred = stored_courtyard(tab).hoard.basin[0].afloat
  tab.click("Stir")
  expect stored_courtyard(tab).hoard.basin[0].afloat > unstirred

  tab.click("Look closer")
  tab.press_in(css(".labels li:first-child button:not(.trace, .unpick)"), "space")
  tab.press("right")
  tab.press("space")
  expect stored_courtyard(tab).hoard.necklace.map(jewel => jewel.maker.name) == ["Mirel", "Ondine"]

  for button in ["Close", "About", "Start over", "Empty the basin"] { tab.click(button) }
  expect stored_courtyard(tab).hoard.necklace.is_empty()
}

fn open_asking_about_mirel() -> BrowserTab {
  tab = open_saved(with_three_cases())
  wait(4s)
  for button in ["Look closer", "Unpick Mirel’s case"] { tab.click(button) }
  tab
}

test "a yes is about that very case, though another tab has moved or unpicked it" {
  set_time_limit(120s)
  first = open_asking_about_mirel()
  second = open_paused()
  second.click("Look closer")
  is_moved = each(true, false)
  if is_moved {
    second.press_in(css(".labels li:nth-child(2) button:not(.trace, .unpick)"), "space")
    for key in ["right", "space"] { second.press(key) }
    expect cards(first) == ["Ondine", "Saffi", "Mirel"]
  } else {
    unpick(second, "Mirel")
  }

  first.click("Unpick it")
  expect first.is_visible("Mirel’s case has been unpicked.") == is_moved
  expect first.is_visible("Mirel’s case is no longer on the necklace.") != is_moved
  for tab in [first, second] {
    expect cards(tab) == ["Ondine", "Saffi"] and ledger(tab) == [381, 260, 0, 121]
  }

  expect stored_courtyard(first).unpicked.map(maker => maker.name) == ["Mirel"]
}

test "the same goes for a tab that didn't hear of the other's save" {
  set_time_limit(120s)
  tab = open_asking_about_mirel()
  var theirs = with_three_cases()
  if each(true, false) {
    theirs.restring(1, 2)
  } else {
    expect theirs.unpick(copy theirs.hoard.necklace[1])
  }

  theirs.restring(0, 1)
  store_courtyard(tab, theirs, is_heard: false)
  tab.click("Unpick it")
  expect cards(tab) == ["Saffi", "Ondine"] and ledger(tab) == [381, 260, 0, 121]
  expect stored_courtyard(tab).hoard.basin.size == 260
}

test "a yes doesn't unpick another Mirel's case, after another tab has started over" {
  tab = open_asking_about_mirel()
  theirs = with_pieces([], [[(:grit, 40)], [(:grit, 60)]])
  store_courtyard(tab, theirs, is_heard: each(true, false))
  tab.click("Unpick it")
  expect cards(tab) == ["Ondine", "Mirel"] and stored_courtyard(tab) == theirs
}

test "the question outlasts its card's move to another strand" {
  var courtyard = with_bare_cases(15)
  tab = open_saved(courtyard)
  for button in ["Look closer", "Unpick Sabra’s case"] { tab.click(button) }
  expect courtyard.unpick(copy courtyard.hoard.necklace[0])
  store_courtyard(tab, courtyard)
  expect cards(tab) == ["Liora"]
  tab.click("Unpick it")
  expect stored_courtyard(tab).unpicked.map(maker => maker.name) == ["Ondine", "Sabra"]
}

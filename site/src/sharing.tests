// Generated visits, in which tabs share one save.
import json
import test_tabs { BrowserTab, css, wait }
import ./keeping { with_bare_cases }
import ./visits { open_paused, open_saved, stored_courtyard }

with test_tabs

// What a tab is doing when another one saves, and what happens to it next.
data Encounter {
  is_running: Bool,
  has_scattered: Bool,
  had_no_room: Bool,
  is_hidden: Bool,
  is_heard: Bool,
  next: Sequel,
}

type Sequel = waits | stirs | reloads
type Encounters = List<Encounter> where 1 <= it.size <= 4

fn set_running(tab: BrowserTab, is_running: Bool) {
  button = if is_running { "Resume" } else { "Pause" }
  if tab.is_visible(button) { tab.click(button) }
}

test "whatever a tab is doing, it keeps and shows the cases that another tab has saved" (
  encounters: Encounters,
) {
  set_time_limit(180s)
  tab = open_saved(with_bare_cases(0))
  tab.set_frame_rate(2)
  for earlier, encounter in encounters {
    tab.set_storage_full(encounter.had_no_room)
    set_running(tab, encounter.is_running)
    if encounter.has_scattered { tab.click("Scatter a handful") }
    wait(4s)
    if encounter.is_hidden { tab.hide() }

    theirs = with_bare_cases(earlier + 1)
    tab.set_storage_full(false)
    tab.store(:local, "courtyard", json.encode(theirs), is_heard: encounter.is_heard)

    if encounter.is_hidden { tab.show() }
    match encounter.next {
      :waits => {}
      :stirs => tab.click("Stir")
      :reloads => tab.reload()
    }

    wait(4s)
    expect stored_courtyard(tab).hoard.necklace == theirs.hoard.necklace
    expect tab.count(css(".pendant")) == earlier + 1
  }
}

type Deed = scatters | gives_a_favorite | pauses | resumes | reloads | watches
data Turn { is_in_first_tab: Bool, deed: Deed }
type Turns = List<Turn> where 1 <= it.size <= 6

test "whichever tab the keeper scatters in, both end up with all of the pieces" (turns: Turns) {
  set_time_limit(180s)
  tabs = [open_saved(with_bare_cases(0)), open_paused()]
  for tab in tabs { tab.set_frame_rate(1) }
  var scattered = 0
  for turn in turns {
    tab = if turn.is_in_first_tab { tabs[0] } else { tabs[1] }
    match turn.deed {
      :scatters => tab.click("Scatter a handful")
      :gives_a_favorite => tab.click("Scatter gold")
      :pauses => set_running(tab, false)
      :resumes => set_running(tab, true)
      :reloads => tab.reload()
      :watches => wait(2s)
    }

    if turn.deed is :scatters | :gives_a_favorite { scattered += 20 }
  }

  wait(4s)
  for tab in tabs { expect tab.texts(css(".ledger b"))[0] == "{scattered}" }
}

test "each other thing that the keeper does is saved before another tab can undo it" {
  set_time_limit(120s)
  tab = open_saved(with_bare_cases(2))
  tab.point_at(css(".basin"), 200.0, 200.0)
  tab.pointer_down()
  expect stored_courtyard(tab).hoard.scattered == 5
  wait(700ms)
  tab.pointer_up()
  expect stored_courtyard(tab).hoard.scattered == 15

  tab.click("Resume")
  wait(1s)
  tab.click("Pause")
  wait(4s)
  unstirred = stored_courtyard(tab).hoard.basin[0].afloat
  tab.click("Stir")
  expect stored_courtyard(tab).hoard.basin[0].afloat > unstirred

  tab.click("Look closer")
  tab.press_in(css(".labels li:first-child button"), "space")
  tab.press("right")
  tab.press("space")
  expect stored_courtyard(tab).hoard.necklace.map(jewel => jewel.maker.name) == ["Mirel", "Ondine"]

  for button in ["Close", "About", "Start over", "Empty the basin"] { tab.click(button) }
  expect stored_courtyard(tab).hoard.necklace.is_empty()
}

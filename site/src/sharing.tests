// Generated visits, in which tabs share one save.
import json
import test_tabs { BrowserTab, css, wait }
import ./keeping { with_bare_cases }
import ./visits { open_saved, stored_courtyard }

with test_tabs

// What a tab is doing when another one saves, and what happens to it next.
data Encounter {
  is_running: Bool,
  has_scattered: Bool,
  had_no_room: Bool,
  is_hidden: Bool,
  is_heard: Bool,
  next: Sequel,
}

type Sequel = waits | stirs | reloads
type Encounters = List<Encounter> where 1 <= it.size <= 4

fn set_running(tab: BrowserTab, is_running: Bool) {
  button = if is_running { "Resume" } else { "Pause" }
  if tab.is_visible(button) { tab.click(button) }
}

test "whatever a tab is doing, it keeps and shows the cases that another tab has saved" (
  encounters: Encounters,
) {
  set_time_limit(180s)
  tab = open_saved(with_bare_cases(0))
  tab.set_frame_rate(2)
  for earlier, encounter in encounters {
    tab.set_storage_full(encounter.had_no_room)
    set_running(tab, encounter.is_running)
    if encounter.has_scattered { tab.click("Scatter a handful") }
    wait(4s)
    if encounter.is_hidden { tab.hide() }

    theirs = with_bare_cases(earlier + 1)
    tab.set_storage_full(false)
    tab.store(:local, "courtyard", json.encode(theirs), is_heard: encounter.is_heard)

    if encounter.is_hidden { tab.show() }
    match encounter.next {
      :waits => {}
      :stirs => tab.click("Stir")
      :reloads => tab.reload()
    }

    wait(4s)
    expect stored_courtyard(tab).hoard.necklace == theirs.hoard.necklace
    expect tab.count(css(".pendant")) == earlier + 1
  }
}

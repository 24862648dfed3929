// Visits in which a window saves before it has heard of another's save.
import json
import test_tabs { BrowserTab, css, open_blank_tab, wait }
import ./courtyard { Courtyard }
import ./keeping { with_three_cases }
import ./visits { cards, ledger, stored_courtyard, unpick }

with test_tabs

// A browser gives each window its own copy of storage, and passes on their writes a little later.
// Here each window has a browser to itself, so that the test can choose when.
type Windows { tabs: List<BrowserTab>, copies: List<Text>, latest: Text }

// They're all paused, and show the showcase.
fn open_windows(count: Size, start: Courtyard) -> Windows {
  text = json.encode(start)
  var tabs = List<BrowserTab>()
  for number in 0..count {
    tab = open_blank_tab(browser: "window {number}")
    tab.store(:local, "courtyard", text)
    tab.visit("/")
    tab.set_frame_rate(2)
    for button in ["Pause", "Look closer"] { tab.click(button) }
    tabs.push(tab)
  }

  Windows { tabs, copies: List.filled(count, text), latest: text }
}

// If this window has saved, that replaces whatever the others have.
fn Windows.send(edit self, window: Size) {
  text = @tabs[window].stored(:local, "courtyard") else panic("nothing is saved")
  if text == @copies[window] { return }
  @copies[window] = text
  @latest = text
}

// A window never hears of a save that its own has replaced.
fn Windows.hear(edit self, window: Size) {
  @send(window)
  if @copies[window] == @latest { return }
  @copies[window] = @latest
  @tabs[window].store(:local, "courtyard", @latest)
}

// Five seconds pass, in which they hear each other.
fn Windows.settle(edit self) {
  for _ in 0..10 {
    for window in 0..@tabs.size { @hear(window) }
    wait(500ms)
  }
}

fn resume(tab: BrowserTab) {
  for button in ["Close", "Resume", "Look closer"] { tab.click(button) }
}

fn is_paused(tab: BrowserTab) -> Bool { tab.count(css(".basin.paused")) == 1 }
fn says_it_lost_a_change(tab: BrowserTab) -> Bool { tab.screen().contains("Your last change here") }

test "an unpick outlasts the regular save of a window that was only running" {
  set_time_limit(120s)
  var windows = open_windows(2, with_three_cases())
  [first, second] = copy windows.tabs else panic("there are two")
  resume(first)
  unpick(second, "Mirel")
  windows.send(1)
  wait(3500ms)
  windows.send(0)
  expect json.decode<Courtyard>(windows.latest).hoard.necklace.size == 3

  windows.settle()
  expect is_paused(first)
  for tab in windows.tabs {
    expect not says_it_lost_a_change(tab) and cards(tab) == ["Ondine", "Saffi"]
    expect ledger(tab)[0] == 381 and ledger(tab)[3] == 121
    tab.reload()
    tab.click("Look closer")
    expect cards(tab) == ["Ondine", "Saffi"] and ledger(tab)[0] == 381
  }
}

test "of two unpicks in the same moment one stands, and the other window says so until dismissed" {
  set_time_limit(120s)
  var windows = open_windows(2, with_three_cases())
  unpick(windows.tabs[0], "Ondine")
  unpick(windows.tabs[1], "Mirel")
  (loser, winner, left) = each((0, 1, "Ondine"), (1, 0, "Mirel"))
  for window in [loser, winner] { windows.send(window) }
  windows.settle()
  for tab in windows.tabs {
    expect cards(tab) == [left, "Saffi"] and ledger(tab)[0] == 381
  }

  tab = windows.tabs[loser]
  expect says_it_lost_a_change(tab) and not says_it_lost_a_change(windows.tabs[winner])
  tab.click("Close")
  wait(1m)
  expect tab.is_visible("Your last change here was lost, because another window saved over it.")
  tab.click("Dismiss")
  wait(1s)
  expect not says_it_lost_a_change(tab)
}

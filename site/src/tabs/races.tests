// Visits in which a window saves before it has heard of another's save.
import json
import random
import test_tabs { BrowserTab, css, wait }
import ../courtyard { Courtyard }
import ../helpers/courtyards { with_bare_cases, with_pieces, with_three_cases, with_three_pupae }
import ../helpers/disputes { answer_with, sides }
import ../helpers/saves { store_courtyard, store_text, stored_courtyard, stored_text }
import ../helpers/visits {
  cards, cases_shown, choose_egg, ledger, move_card, open_saved, open_stored, start_over, unpick,
}

with test_tabs

const lost = "Your last change here was lost, because another window saved over it."

// A browser gives each window its own copy of storage, and passes on their writes a little later.
// Here each window has a browser to itself, so that the test can choose when.
type Windows { tabs: List<BrowserTab>, copies: List<Text>, latest: Text }

// They're all paused, and show the showcase.
fn open_windows(count: Size, start: Courtyard) -> Windows {
  text = json.encode(start)
  var tabs = List<BrowserTab>()
  for number in 0..count {
    tab = open_stored(text, browser: "window {number}")
    tab.set_frame_rate(2)
    tab.click("Look closer")
    tabs.push(tab)
  }

  Windows { tabs, copies: List.filled(count, text), latest: text }
}

// If this window has saved, that replaces whatever the others have.
fn Windows.send(edit self, window: Size) {
  text = stored_text(@tabs[window]) else panic("nothing is saved")
  if text == @copies[window] { return }
  @copies[window] = text
  @latest = text
}

// A window never hears of a save that its own has replaced.
fn Windows.hear(edit self, window: Size) {
  @send(window)
  if @copies[window] == @latest { return }
  @copies[window] = @latest
  store_text(@tabs[window], @latest)
}

// Five seconds pass, in which they hear each other.
fn Windows.settle(edit self) {
  for _ in 0..5 {
    for window in 0..@tabs.size {
      @hear(window)
      @send(window)
    }

    wait(1s)
  }
}

fn resume(tab: BrowserTab) {
  for button in ["Close", "Resume", "Look closer"] { tab.click(button) }
}

fn is_paused(tab: BrowserTab) -> Bool { tab.count(css(".basin.paused")) == 1 }

fn says_it_lost_a_change(tab: BrowserTab) -> Bool {
  tab.has_text(css("body"), "Your last change here")
}

test "an unpick outlasts the regular save of a window that was only running" {
  set_time_limit(120s)
  var windows = open_windows(2, with_three_cases())
  [first, second] = copy windows.tabs else panic("there are two")
  resume(first)
  unpick(second, "Mirel")
  windows.send(1)
  wait(3500ms)
  windows.send(0)
  expect json.decode<Courtyard>(windows.latest).hoard.necklace.size == 3

  windows.settle()
  expect is_paused(first)
  for tab in windows.tabs {
    expect not says_it_lost_a_change(tab) and cards(tab) == ["Ondine", "Saffi"]
    expect ledger(tab)[0] == 381 and ledger(tab)[3] == 121
    tab.reload()
    tab.click("Look closer")
    expect cards(tab) == ["Ondine", "Saffi"] and ledger(tab)[0] == 381
  }
}

test "of two unpicks in the same moment one stands, and the other window says so until dismissed" {
  set_time_limit(120s)
  var windows = open_windows(2, with_three_cases())
  unpick(windows.tabs[0], "Ondine")
  unpick(windows.tabs[1], "Mirel")
  (loser, winner, left) = each((0, 1, "Ondine"), (1, 0, "Mirel"))
  for window in [loser, winner] { windows.send(window) }
  windows.settle()
  for tab in windows.tabs {
    expect cards(tab) == [left, "Saffi"] and ledger(tab)[0] == 381
  }

  tab = windows.tabs[loser]
  expect says_it_lost_a_change(tab) and not says_it_lost_a_change(windows.tabs[winner])
  tab.click("Close")
  wait(1m)
  expect tab.is_visible(lost)
  dismiss_the_notice(tab)
  expect not says_it_lost_a_change(tab)
}

test "every kind of change outlasts such a save, and the window that was running follows it" {
  set_time_limit(300s)
  var windows = open_windows(2, with_pieces(loose: [(:gold, 1)], strung: [[], [], []]))
  [first, second] = copy windows.tabs else panic("there are two")
  for tab in windows.tabs { tab.click("Close") }

  // Each has run for a moment, before it was paused.
  windows.settle()
  for change in ["move", "egg", "cross", "chance", "scatter", "tap", "stir", "start over"] {
    first.click("Resume")
    before = stored_courtyard(second)
    make(second, change)
    wait(3500ms)
    changed = stored_courtyard(second)
    expect changed != before
    for window in [1, 0] { windows.send(window) }
    expect not is_paused(first) and json.decode<Courtyard>(windows.latest) != changed

    windows.settle()
    expect is_paused(first) and json.decode<Courtyard>(windows.latest) == changed
    expect windows.tabs.all(tab => not says_it_lost_a_change(tab))
    expect ledger(first) == ledger(second)
  }
}

fn make(tab: BrowserTab, change: Str) {
  match change {
    "move" => {
      tab.click("Look closer")
      move_card(tab, 1, ["right"])
      tab.click("Close")
    }
    "egg" | "cross" | "chance" => {
      tab.click("Choose her daughter")
      if change == "egg" { choose_egg(tab, 2) }
      if change == "chance" { tab.click("Leave it to chance") }
      if change == "cross" {
        for button in ["Cross her with a partner", "Cross with Ondine"] { tab.click(button) }
        for button in ["Ondine’s size: large", "Choose this cross"] { tab.click(button) }
      }

      tab.press("escape")
    }
    "scatter" => tab.click("Scatter a handful")
    "tap" => tab.click(css(".basin"))
    "stir" => tab.click("Stir")
    else => start_over(tab)
  }

  // Starting over sets it running.
  if not is_paused(tab) { tab.click("Pause") }
}

type Step = unpicks | runs | saves | hears

test "however saves cross, each unpick stands or its window says so, and running undoes none" {
  set_time_limit(300s)
  count = each(2, 3)
  var rng = random.new(count), windows = open_windows(count, with_bare_cases(39))
  var tried = Set<Text>(), losses = 0
  for round in 0..12 {
    // In every other round, the keeper unpicks in just one window.
    only: Size? = if round % 2 == 0 { rng.below(count) } else { none }
    var unpicked = List.filled(count, List<Text>())
    for _ in 0..12 {
      window = rng.below(count)
      tab = windows.tabs[window]
      match Step.all[rng.below(Step.all.size)] {
        :unpicks => if only is none or only == window {
          maker = cards(tab).first_where(name => not tried.has(name)) else continue
          tried.add(maker)
          unpick(tab, maker)
          unpicked[window].push(maker)
        }
        :runs => {
          if is_paused(tab) { resume(tab) }
          wait(3s)
        }
        :saves => windows.send(window)
        :hears => windows.hear(window)
      }
    }

    windows.settle()
    strung = json.decode<Courtyard>(windows.latest).hoard.necklace.map(jewel => jewel.maker.name)
    for window, tab in windows.tabs {
      is_undone = unpicked[window].any(name => strung.has(name))
      expect cases_shown(tab) == strung.size and cards(tab).all(name => strung.has(name))
      if is_undone { expect only is none and says_it_lost_a_change(tab) }

      // With three, a change that was lost can come back by way of the third window.
      if count == 2 or only is not none { expect says_it_lost_a_change(tab) == is_undone }
      losses += Int(is_undone)
      while says_it_lost_a_change(tab) { dismiss_the_notice(tab) }
    }
  }

  expect tried.size >= 10 and losses > 0
}

fn dismiss_the_notice(tab: BrowserTab) {
  tab.click(css("[data-kind=warning]:not(:has(~ [data-kind=warning])) button"))
  wait(1s)
}

test "a window with no room to save its change again follows, and says that the change was lost" {
  set_time_limit(120s)
  var windows = open_windows(2, with_bare_cases(2))
  [first, second] = copy windows.tabs else panic("there are two")
  resume(first)
  unpick(second, "Mirel")
  wait(3500ms)
  for window in [1, 0] { windows.send(window) }
  second.set_storage_full(true)
  windows.settle()
  expect cards(second) == ["Ondine", "Mirel"] and second.is_visible(lost) and not is_paused(first)
}

test "unsaved cases get their question, and keeping them tells a window whose change that undoes" {
  set_time_limit(180s)
  var windows = open_windows(2, with_three_pupae(bare_cases: 2))
  [first, second] = copy windows.tabs else panic("there are two")
  first.set_storage_full(true)
  is_changed_first = each(true, false)
  if is_changed_first { unpick(first, "Ondine") } else { unpick(second, "Mirel") }
  first.set_frame_rate(10)
  for tab in windows.tabs { resume(tab) }
  second.set_frame_rate(1)
  wait(4s)
  first.set_storage_full(false)
  windows.send(1)
  windows.hear(0)
  expect sides(first)[0] == if is_changed_first { "This tab 4 cases" } else { "This tab 5 cases" }

  answer_with(first, if is_changed_first { "Take the other" } else { "Keep this one" })
  windows.settle()
  for tab in windows.tabs { expect cards(tab)[..2] == ["Ondine", "Mirel"] }
  expect is_paused(first) and is_paused(second) != is_changed_first
  expect not says_it_lost_a_change(first) and second.is_visible(lost) != is_changed_first
}

test "a save by an earlier page is followed, with a warning if there was a change to lose" {
  set_time_limit(120s)
  tab = open_saved(with_bare_cases(1))
  store_courtyard(tab, with_bare_cases(2))
  expect cases_shown(tab) == 2 and not says_it_lost_a_change(tab)
  tab.click("Scatter a handful")
  store_courtyard(tab, with_bare_cases(3))
  expect cases_shown(tab) == 3 and tab.is_visible(lost.replace("was", "may have been"))
}

test "that warning isn't pushed out by later toasts, and doesn't fade" {
  set_time_limit(120s)
  warning = "Your last change here may have been lost, because another window saved over it."
  tab = open_saved(with_three_cases())
  tab.click("Stir")
  store_courtyard(tab, with_bare_cases(5))
  expect cases_shown(tab) == 5 and tab.is_visible(warning)

  tab.click("Look closer")
  for maker in ["Ondine", "Mirel", "Saffi", "Juno"] {
    unpick(tab, maker)
    expect tab.is_visible("{maker}’s case has been unpicked.")
  }

  expect tab.is_visible(warning)
  wait(1m)
  expect tab.is_visible(warning)
}

test "a change is saved again, though the window missed the news or had once failed to save" {
  set_time_limit(120s)
  tab = open_saved(with_bare_cases(1))
  tab.click("Stir")
  for (has_failed, is_heard) in [(false, false), (true, true), (true, false)] {
    outdated = stored_text(tab)
    tab.set_storage_full(has_failed)
    tab.click("Scatter a handful")
    tab.set_storage_full(false)
    wait(4s)
    changed = stored_text(tab)
    store_text(tab, outdated, is_heard: is_heard)
    wait(4s)
    expect changed != outdated and stored_text(tab) == changed
  }

  expect ledger(tab)[0] == 60 and not says_it_lost_a_change(tab)
}

// Visits in which another tab saves while this one has a question, a line or the eggs on show.
import test_tabs { BrowserTab, becomes_true, css, role, wait }
import ../helpers/courtyards {
  Pupa, with_bare_cases, with_founders, with_many_tastes, with_pieces, with_pupae, with_three_cases,
}
import ../helpers/saves { store_courtyard, stored_courtyard }
import ../helpers/visits {
  cards, cases_shown, choose_egg, chosen_eggs, eggs, ledger, line_shown, move_card, offered,
  open_eggs, open_paused, open_saved, start_over, unpick,
}

with test_tabs

fn open_asking_about_mirel() -> BrowserTab {
  tab = open_saved(with_three_cases())
  wait(4s)
  for button in ["Look closer", "Unpick Mirel’s case"] { tab.click(button) }
  tab
}

test "a yes is about that very case, though another tab has moved or unpicked it" {
  set_time_limit(120s)
  first = open_asking_about_mirel()
  second = open_paused()
  second.click("Look closer")
  is_moved = each(true, false)
  if is_moved {
    move_card(second, 2, ["right"])
    expect cards(first) == ["Ondine", "Saffi", "Mirel"]
  } else {
    unpick(second, "Mirel")
  }

  first.click("Unpick it")
  expect first.is_visible("Mirel’s case has been unpicked.") == is_moved
  expect first.is_visible("Mirel’s case is no longer on the necklace.") != is_moved
  for tab in [first, second] {
    expect cards(tab) == ["Ondine", "Saffi"] and ledger(tab) == [381, 260, 0, 121]
  }

  expect stored_courtyard(first).unpicked.map(maker => maker.name) == ["Mirel"]
}

test "the same goes for a tab that didn't hear of the other's save" {
  set_time_limit(120s)
  tab = open_asking_about_mirel()
  var theirs = with_three_cases()
  if each(true, false) {
    theirs.restring(1, 2)
  } else {
    expect theirs.unpick(copy theirs.hoard.necklace[1])
  }

  theirs.restring(0, 1)
  store_courtyard(tab, theirs, is_heard: false)
  tab.click("Unpick it")
  expect cards(tab) == ["Saffi", "Ondine"] and ledger(tab) == [381, 260, 0, 121]
  expect stored_courtyard(tab).hoard.basin.size == 260
}

test "a yes doesn't unpick another Mirel's case, after another tab has started over" {
  tab = open_asking_about_mirel()
  theirs = with_pieces(loose: [], strung: [[(:grit, 40)], [(:grit, 60)]])
  store_courtyard(tab, theirs, is_heard: each(true, false))
  tab.click("Unpick it")
  expect cards(tab) == ["Ondine", "Mirel"] and stored_courtyard(tab) == theirs
}

test "the question outlasts its card's move to another strand" {
  var courtyard = with_bare_cases(15)
  tab = open_saved(courtyard)
  for button in ["Look closer", "Unpick Sabra’s case"] { tab.click(button) }
  expect courtyard.unpick(copy courtyard.hoard.necklace[0])
  store_courtyard(tab, courtyard)
  expect cards(tab) == ["Liora"]
  tab.click("Unpick it")
  expect stored_courtyard(tab).unpicked.map(maker => maker.name) == ["Ondine", "Sabra"]
}

test "a line that's open stays whole when another tab unpicks its cases" {
  var courtyard = with_many_tastes(case_count: 3)
  tab = open_saved(courtyard)
  for button in ["Look closer", "Saffi’s line"] { tab.click(button) }
  before = tab.texts(css(".generation :is(h3, .lineage, .likings, .changes)"))
  for place in [2, 0] {
    expect courtyard.unpick(copy courtyard.hoard.necklace[place])
  }

  store_courtyard(tab, courtyard)
  expect tab.texts(css(".generation :is(h3, .lineage, .likings, .changes)")) == before
  expect tab.texts(css(".generation :is(.unpicked, .work)"))
    == ["Case unpicked", "No pieces yet", "Case unpicked"]
  expect tab.texts(css(".generation:has(.tube) h3")) == ["Mirel"]
}

test "a line that's open lists nobody once another tab has started over" {
  first = open_saved(with_three_cases())
  for button in ["Look closer", "Mirel’s line"] { first.click(button) }
  expect line_shown(first) == ["Mirel"]
  second = open_paused()
  start_over(second)
  expect first.is_visible("Mirel is no longer in this courtyard.") and line_shown(first).is_empty()
}

test "a card's line finds her in the basin, when another tab's save is from before she flew" {
  before_she_flew = with_pupae(with_founders(), [Pupa { seat: 0, flies_in: 0.5s }])
  tab = open_saved(before_she_flew)
  tab.set_frame_rate(10)
  tab.click("Resume")
  expect becomes_true(2s, () => cases_shown(tab) == 1)
  for button in ["Pause", "Look closer", "Ondine’s line"] { tab.click(button) }
  expect line_shown(tab) == ["Ondine"] and tab.texts(css(".work")) == ["No pieces yet"]

  // This tab saves her flight first.
  wait(4s)
  store_courtyard(tab, before_she_flew)
  expect line_shown(tab) == ["Ondine"]
  expect tab.texts(css(".work")) == ["In the basin · No pieces yet"]
}

test "an egg that's chosen in one tab shows as chosen in the other" {
  first = open_saved(with_founders())
  second = open_paused()
  for tab in [first, second] { open_eggs(tab, 3) }
  choose_egg(first, 2)
  expect chosen_eggs(second) == [2]
  second.click("Leave it to chance")
  expect chosen_eggs(first).is_empty()
  choose_egg(first, 2)
  expect chosen_eggs(second) == [2]
}

test "clearing another tab's choice is saved, though this tab saved just the same before" {
  tab = open_saved(with_founders())
  tab.click("Stir")
  unchosen = stored_courtyard(tab)
  var theirs = copy unchosen
  theirs.choose_egg(0, 2)
  store_courtyard(tab, theirs, is_heard: each(true, false))
  wait(4s)
  open_eggs(tab, 0)
  expect chosen_eggs(tab) == [3]
  tab.click("Leave it to chance")
  expect stored_courtyard(tab) == unchosen
}

test "if another tab's save has someone else in her seat, the page offers that larva's eggs" {
  tab = open_saved(with_three_cases())
  open_eggs(tab, 0)
  expect tab.is_visible(role(:dialog, "Juno’s eggs")) and eggs(tab).size == 4
  store_courtyard(tab, with_founders())
  expect tab.is_visible("Juno is no longer in the basin.") and eggs(tab).is_empty()
  tab.click("See Ondine’s eggs")
  expect tab.is_visible(role(:heading, "Ondine’s eggs")) and eggs(tab).size == 4
}

test "a cross goes back to the partners, when another tab unpicks the partner's case" {
  first = open_saved(with_three_cases())
  open_eggs(first, 0)
  for control in ["Cross her with a partner", "Cross with Ondine", "Ondine’s size: large"] {
    first.click(control)
  }

  expect first.is_enabled("Choose this cross")
  second = open_paused()
  second.click("Look closer")
  unpick(second, "Ondine")
  expect first.is_visible("Find her a partner")
  expect offered(first) == ["Tansy", "Isolde", "Wren", "Zaida", "Mirel", "Saffi"]
  expect stored_courtyard(first).clutches.all(clutch => clutch.choice is none)
}

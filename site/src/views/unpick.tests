// Unpicking from a case's card.
import random
import test_tabs { BrowserTab, becomes_true, css, wait }
import ../helpers/courtyards {
  Finisher, two_hundred, with_finishers, with_many_tastes, with_pieces, with_three_cases,
  with_three_pupae,
}
import ../helpers/samples { asked }
import ../helpers/saves { stored_courtyard }
import ../helpers/visits {
  cards, cases_shown, ledger, line_shown, offered, open_saved, stock, unpick, unsaved_notice,
}
import ../names
import ../piece { Material }

with test_tabs

test "a no changes nothing, and a yes puts the pieces in the basin and is saved at once" {
  set_time_limit(120s)
  tab = open_saved(with_three_cases())
  tab.click("Look closer")
  for way in ["Cancel", "escape", "enter"] {
    tab.click("Unpick Ondine’s case")
    expect tab.is_visible("Unpick Ondine’s case?")
      and tab.is_visible("Its 71 pieces go back in the basin.")
    if way == "Cancel" { tab.click(way) } else { tab.press(way) }
    expect cards(tab) == ["Ondine", "Mirel", "Saffi"] and ledger(tab) == [381, 200, 0, 181]
    expect stored_courtyard(tab).hoard.necklace == with_three_cases().hoard.necklace
  }

  unpick(tab, "Ondine")
  expect tab.is_visible("Ondine’s case has been unpicked.")
  expect stored_courtyard(tab).hoard.basin.size == 271
  for _ in 0..2 {
    expect cards(tab) == ["Mirel", "Saffi"] and ledger(tab) == [381, 271, 0, 110]
    expect stock(tab)[Int(Material.gold)] == 50 and stock(tab)[Int(Material.lapis)] == 71
    expect tab.count(css(".loose use")) == 271
    tab.reload()
    tab.click("Look closer")
  }
}

const goes_back = "Its 71 pieces go back in the basin."

test "the question warns when the loose pieces would come to 500, and a yes puts them all in" {
  set_time_limit(120s)
  (loose, warning) = each(
    (428, ""),
    (429, " That will make 500 loose pieces, and scattering stops at 500."),
    (500, " That will make 571 loose pieces, and scattering stops at 500."),
  )

  tab = open_saved(with_pieces(loose: [(:shell, loose)], strung: [[(:gold, 71)]]))
  for button in ["Look closer", "Unpick Ondine’s case"] { tab.click(button) }
  expect tab.is_visible(goes_back + warning)
  tab.click("Cancel")
  expect ledger(tab) == [loose + 71, loose, 0, 71]
  unpick(tab, "Ondine")
  expect ledger(tab) == [loose + 71, loose + 71, 0, 0]
}

test "through a run of unpicks, the warning comes just when a yes stops scattering, with its total" {
  set_time_limit(180s)
  var rng = random.new(1)
  cases: List<List<(Material, Size)>> = List.filled_by(12, _ => [(:gold, 50 + rng.below(40))])
  tab = open_saved(with_pieces(loose: [(:shell, 320)], strung: cases))
  tab.click("Look closer")
  for maker in cards(tab) {
    tab.click("Unpick {maker}’s case")
    [detail] =
      tab.texts(css("dialog p", showing: "back in the basin")) else panic("it has no detail")
    tab.click("Unpick it")
    total = ledger(tab)[1].with_commas()
    if tab.has_text(css(".actions"), "The basin is full.") {
      expect detail.ends_with(
        "basin. That will make {total} loose pieces, and scattering stops at 500."
      )
    } else {
      expect detail.ends_with("back in the basin.")
    }
  }

  expect ledger(tab)[1] > 1000
}

fn open_fourteen() -> BrowserTab {
  tab = open_saved(with_pieces(loose: two_hundred, strung: List.filled(14, [(Material.coral, 1)])))
  tab.click("Look closer")
  tab
}

test "the later cases move up a place, across strands too" {
  tab = open_fourteen()
  tab.click("Earlier strand")
  tab.click("Unpick Saffi’s case")
  expect tab.is_visible("Its 1 piece goes back in the basin.")
  tab.click("Unpick it")
  expect cards(tab) == List.filled_by(14, names.nth).filter(name => name != "Saffi")
  expect tab.is_visible("13 cases") and tab.count(css(".strands")) == 0
}

test "if the strand on show is gone, the last one is shown" {
  tab = open_fourteen()
  expect cards(tab) == ["Sabra"]
  unpick(tab, "Sabra")
  expect cards(tab) == List.filled_by(13, names.nth) and tab.count(css(".large .pendant")) == 13
}

test "the showcase stays on that strand when the next case begins a new one" {
  tab = open_saved(with_three_pupae(bare_cases: 14))
  tab.set_frame_rate(10)
  for button in ["Resume", "Look closer"] { tab.click(button) }
  unpick(tab, "Sabra")
  expect cases_shown(tab) == 13 and becomes_true(2s, () => cases_shown(tab) == 14)
  expect tab.is_visible("Strand 1 of 2")
}

test "the question stays about its own case while others are strung" {
  tab = open_saved(with_three_pupae(bare_cases: 2))
  tab.set_frame_rate(10)
  for button in ["Resume", "Look closer", "Unpick Mirel’s case"] { tab.click(button) }
  expect becomes_true(5s, () => cases_shown(tab) == 5)
  tab.click("Unpick it")
  expect cards(tab) == ["Ondine", "Saffi", "Juno", "Tansy"]
}

// Presses this key until the control has the focus.
fn go_to(tab: BrowserTab, control: Str, key: Str = "tab") {
  for _ in 0..30 {
    if not tab.is_focused(control) { tab.press(key) }
  }

  expect tab.is_focused(control)
}

test "every case can be unpicked by keyboard, and the keeper can go on to scatter" {
  set_time_limit(120s)
  makers = ["Ondine", "Mirel"][..each(1, 2)]
  tab = open_saved(with_pieces(loose: two_hundred, strung: makers.map(_ => [(Material.coral, 60)])))
  go_to(tab, "Look closer")
  tab.press("enter")
  for maker in makers {
    for control in ["Unpick {maker}’s case", "Unpick it"] {
      go_to(tab, control)
      tab.press("enter")
    }

    expect tab.is_focused(css(if maker == makers.last() { ".necklace h2" } else { ".labels" }))
  }

  expect tab.is_visible("0 cases") and tab.count(css(".pendant, dialog[open]")) == 0
  expect tab.is_visible("When a larva flies off, her empty case is strung here.")
  go_to(tab, "Scatter a handful", key: "shift+tab")
  tab.press("enter")
  expect stock(tab).sum() == 220 + makers.size * 60
}

test "a case can be unpicked by touch, on a phone" {
  set_time_limit(120s)
  tab = open_saved(with_three_cases())
  tab.resize(340, 700)

  // A second tap that came at once, in the same place, would be ignored as a double press.
  for button in ["Look closer", "Unpick Saffi’s case"] {
    tab.tap(button)
    wait(1s)
  }

  yes = tab.bounding_box("Unpick it")
  expect yes.x >= 0.0 and yes.x + yes.width <= 340.0
  tab.tap("Unpick it")
  expect cards(tab) == ["Ondine", "Mirel"] and not tab.overflows_horizontally(css(".showcase"))
}

test "its maker stays in her descendants' lines, and isn't offered as a partner" {
  set_time_limit(120s)
  start = with_many_tastes(case_count: 2)
  tab = open_saved(start)
  rows = css(".generation :is(h3, .lineage, .likings, .changes)")
  tab.click("Her line")
  before = tab.texts(rows)
  tab.press("escape")
  tab.click("Look closer")
  unpick(tab, "Mirel")
  tab.click("Close")
  for _ in 0..2 {
    tab.click("Her line")
    expect line_shown(tab) == ["Saffi", "Mirel", "Ondine"]
    expect tab.texts(rows) == before and tab.count(css(".changes")) == 2
    expect tab.texts(css(".generation :is(.unpicked, .work)"))
      == ["In the basin · No pieces yet", "Case unpicked", "No pieces yet"]
    tab.press("escape")
    for button in ["Choose her daughter", "Cross her with a partner"] { tab.click(button) }
    expect offered(tab) == ["Juno", "Tansy", "Isolde", "Wren", "Ondine"]
    tab.reload()
  }
}

test "hatchlings in an empty basin build with the pieces within a minute" {
  set_time_limit(120s)
  tab = open_saved(with_pieces(loose: [], strung: [[(:grit, 60)]]))
  tab.set_frame_rate(10)
  tab.click("Look closer")
  unpick(tab, "Ondine")
  expect ledger(tab) == [60, 60, 0, 0]
  tab.click("Resume")
  expect becomes_true(60s, () => ledger(tab)[2] >= 5)
}

test "a sealed case's card says that it can't be unpicked" {
  tab = open_saved(with_finishers([
    Finisher { taste: asked, liked: 80, flies_in: 0.5s },
    Finisher { taste: asked, liked: 71, flies_in: 0.5s },
  ]))
  tab.set_frame_rate(10)
  tab.click("Resume")
  wait(1s)
  for button in ["Pause", "Look closer"] { tab.click(button) }
  expect tab.texts(css(".label :is(h3, .kept, .unpick)"))
    == ["Ondine", "It can’t be unpicked.", "Mirel", "Unpick"]
}

test "an unpick that doesn't fit is shown, and outlasts a reload only if room is made" {
  set_time_limit(120s)
  tab = open_saved(with_three_cases())
  wait(4s)
  tab.set_storage_full(true)
  tab.click("Look closer")
  unpick(tab, "Mirel")
  expect tab.is_visible("Mirel’s case has been unpicked.") and tab.is_visible(unsaved_notice)
  expect ledger(tab) == [381, 260, 0, 121]

  is_room_made = each(false, true)
  if is_room_made {
    tab.set_storage_full(false)
    wait(4s)
    expect not tab.is_visible(unsaved_notice)
  }

  tab.reload()
  tab.click("Look closer")
  if is_room_made {
    expect cards(tab) == ["Ondine", "Saffi"] and ledger(tab) == [381, 260, 0, 121]
  } else {
    expect cards(tab) == ["Ondine", "Mirel", "Saffi"] and ledger(tab) == [381, 200, 0, 181]
  }
}

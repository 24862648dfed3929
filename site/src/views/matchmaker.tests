import test_tabs { BrowserTab, becomes_true, css }
import ../helpers/courtyards { Pupa, with_founders, with_many_tastes, with_pupae }
import ../helpers/saves { stored_courtyard }
import ../helpers/visits { choose_egg, chosen_eggs, offered, open_eggs, open_saved }

with test_tabs

fn outcome(tab: BrowserTab) -> Text {
  tab.texts(css(".outcome .likings, .outcome .alert")).join("")
}

test "a cross is shown, saved at once, and hatches though the partner has flown" {
  tab = open_saved(with_pupae(with_founders(), [
    Pupa { seat: 0, flies_in: 1s },
    Pupa { seat: 2, flies_in: 3s },
  ]))
  open_eggs(tab, 2)
  for button in ["Cross her with a partner", "Cross with Ondine"] { tab.click(button) }
  expect outcome(tab) == "Take at least one liking from her partner."
    and tab.is_disabled("Choose this cross")
  for radio in ["Ondine’s accent: gold", "Ondine’s size: small"] { tab.click(radio) }
  expect outcome(tab) == "chevrons of gold on glass, in small pieces"
  expect tab.texts(css(".outcome mark")) == ["gold", "small"]
  tab.click("Choose this cross")
  expect tab.texts(css(".cross .likings")) == ["chevrons of gold on glass, in small pieces"]
  expect stored_courtyard(tab).clutches[2].cross()?.partner == "Ondine"

  tab.reload()
  tab.set_frame_rate(10)
  tab.click(css("[role=tab]:has(.chosen)"))
  expect becomes_true(
    5s,
    () => tab.is_visible("Daughter of Saffi, crossed with Ondine, generation 2"),
  )
  expect tab.is_visible("She likes chevrons of gold on glass, in small pieces.")
}

test "glass on glass is refused with the reason, and leaves her egg chosen" {
  tab = open_saved(with_founders())
  open_eggs(tab, 3)
  choose_egg(tab, 2)
  tab.click("Cross her with a partner")
  expect offered(tab) == ["Ondine", "Mirel", "Saffi", "Tansy"]
  for button in ["Cross with Saffi", "Saffi’s ground: glass"] { tab.click(button) }
  expect outcome(tab) == "That would be glass on glass. Her ground and her accent have to differ."
  expect tab.is_disabled("Choose this cross")
  for button in ["Another partner", "Back to her eggs"] { tab.click(button) }
  expect chosen_eggs(tab) == [2]

  for button in ["Cross her with a partner", "Cross with Saffi"] { tab.press_in(button, "enter") }
  for key in ["right", "tab", "right"] { tab.press(key) }
  tab.press_in("Choose this cross", "enter")
  expect chosen_eggs(tab).is_empty()
  expect tab.texts(css(".cross .likings")) == ["stripes of amethyst on glass, in large pieces"]
}

test "a partner who flies while her likings are being picked can still be used" {
  tab = open_saved(with_pupae(with_founders(), [Pupa { seat: 0, flies_in: 2s }]))
  tab.set_frame_rate(10)
  tab.click("Resume")
  open_eggs(tab, 1)
  for button in ["Cross her with a partner", "Cross with Ondine", "Ondine’s ground: lapis"] {
    tab.click(button)
  }

  expect becomes_true(3s, () => tab.count(css(".pendant")) == 1)
  tab.click("Choose this cross")
  expect tab.texts(css(".cross .likings")) == ["a spiral of coral on lapis, in small pieces"]
}

test "among 500 cases, the filters find just the partners who have a liking" {
  set_time_limit(180s)
  start = with_many_tastes(case_count: 500)
  tab = open_saved(start)
  open_eggs(tab, 0)
  tab.click("Cross her with a partner")
  expect offered(tab).size == 10 and tab.has_text(css("dialog"), "of 504")
  for control in ["Filter by Accent", "gold", "Filter by Pattern", "tips"] { tab.click(control) }
  makers = start.hoard.necklace.map(jewel => jewel.maker)
  found = makers.filter(maker => maker.taste.accent == :gold and maker.taste.pattern == :tips)
  expect found.size >= 2 and offered(tab) == found[..min(found.size, 10)].map(maker => maker.name)
  expect tab.has_text(css("dialog"), "of {found.size}")

  tab.press("escape")
  tab.click("Cross with {found[1].name}")
  tab.click("{found[1].name}’s accent: gold")
  tab.click("Choose this cross")
  expect stored_courtyard(tab).clutches[0].cross()?.partner == found[1].name
}

test "every step of a cross fits a phone" {
  set_time_limit(120s)
  tab = open_saved(with_many_tastes(case_count: 60))
  tab.resize(360, 700)
  for button in ["Choose her daughter", "Cross her with a partner", "Cross with Ondine"] {
    tab.click(button)
    box = tab.bounding_box(css("dialog"))
    expect box.x >= 0.0 and box.x + box.width <= 360.0
    expect not tab.overflows_horizontally(css("dialog"))
  }
}

import test_tabs { becomes_true, css, role }
import ../helpers/courtyards { Pupa, with_founders, with_many_tastes, with_pupae }
import ../helpers/visits { cases_shown, line_shown, open_saved }

with test_tabs

test "a line gives each one's taste, any partner, and what changed from her mother" {
  var start = with_pupae(with_founders(), [Pupa { seat: 2, flies_in: 0.5s }])
  start.cross(2, copy start.larvae[0].jeweler, [:accent, :size])
  tab = open_saved(start)
  tab.set_frame_rate(10)
  tab.click(css("[role=tab]:nth-child(3)"))
  for button in ["Resume", "Her line"] { tab.click(button) }
  expect tab.texts(css(".work")) == ["In the basin · No pieces yet"]
  expect becomes_true(2s, () => cases_shown(tab) == 1)
  expect line_shown(tab) == ["Saffi"] and tab.texts(css(".work")) == ["No pieces yet"]

  tab.press("escape")
  tab.press_in("Her line", "enter")
  expect line_shown(tab) == ["Isolde", "Saffi"]
  expect tab.texts(css(".lineage"))
    == ["Daughter of Saffi, crossed with Ondine, generation 2", "First of her line"]
  expect tab.texts(css(".generation .likings")) == [
    "chevrons of gold on glass, in small pieces",
    "chevrons of amethyst on glass, in large pieces",
  ]
  expect tab.texts(css(".changes"))
    == ["Changed from her mother: accent from amethyst to gold, and size from large to small."]
}

test "a case's card leads to her line, and closing that goes back to the card" {
  tab = open_saved(with_many_tastes(case_count: 4))
  tab.click("Look closer")
  if each(true, false) { tab.click("Saffi’s line") } else { tab.press_in("Saffi’s line", "enter") }
  expect line_shown(tab) == ["Saffi", "Mirel", "Ondine"]
  tab.press("escape")
  expect tab.is_visible(role(:dialog, "The showcase")) and tab.is_focused("Saffi’s line")
}

test "a line of 500 can be read to its first, on a phone" {
  set_time_limit(120s)
  tab = open_saved(with_many_tastes(case_count: 500))
  tab.resize(360, 700)
  tab.click("Her line")
  expect line_shown(tab)[0] == "Delphine 13" and not tab.overflows_horizontally(css("dialog"))
  tab.press("end")
  expect becomes_true(5s, () => line_shown(tab).last() == "Ondine")
}

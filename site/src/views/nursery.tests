import test_tabs { becomes_true, css, role, wait }
import ../helpers/courtyards { Pupa, with_founders, with_pupae }
import ../helpers/saves { stored_courtyard }
import ../helpers/visits {
  choose_egg, chosen_eggs, eggs, open_eggs, open_paused, open_saved, start_over,
}

with test_tabs

test "her eggs are shown in pictures and words, with each difference marked" {
  tab = open_paused()
  tab.click("Stir")
  clutch = stored_courtyard(tab).clutches[1]
  open_eggs(tab, 1)
  expect eggs(tab)[0] == "a spiral of coral on pearl, in small pieces"
  expect eggs(tab) == clutch.eggs.map(words.taste) and chosen_eggs(tab).is_empty()

  hers = words.taste(clutch.eggs[0])
  for egg, taste in clutch.eggs {
    card = ".egg:nth-child({egg + 1})"
    marks = tab.texts(css("{card} mark"))
    expect marks.size == min(egg, 1) and not marks.any(mark => hers.contains(mark))
    for material in [taste.ground, taste.accent] {
      expect tab.count(css("{card} use[href^='#stone-{material.name}']")) > 0
    }
  }
}

test "a choice outlasts a reload, and can be changed while she pupates" {
  tab = open_saved(with_pupae(with_founders(), [Pupa { seat: 1, flies_in: 8s }]))
  open_eggs(tab, 1)
  before = eggs(tab)
  choose_egg(tab, 3)
  expect stored_courtyard(tab).clutches[1].choice == :egg(2)
  tab.reload()
  tab.set_frame_rate(10)
  expect tab.count(css(".chosen")) == 1 and tab.count(css("[role=tab]:nth-child(2) .chosen")) == 1
  open_eggs(tab, 1)
  expect eggs(tab) == before and chosen_eggs(tab) == [3]

  wait(5s)
  choose_egg(tab, 1)
  expect becomes_true(4s, () => eggs(tab).is_empty())
  expect tab.is_visible(
    "Mirel has flown. Her daughter Isolde likes a spiral of coral on pearl, in small pieces."
  )
  tab.press("enter")
  expect tab.is_visible(role(:dialog, "Isolde’s eggs")) and tab.count(css(".chosen")) == 0
  expect eggs(tab).size == 4 and eggs(tab)[0] == before[0] and chosen_eggs(tab).is_empty()
}

test "a choice can be made and cleared by the keys, and starting over forgets it" {
  tab = open_paused()
  tab.press_in("Choose her daughter", "enter")
  for key in ["tab", "tab", "space"] { tab.press(key) }
  expect chosen_eggs(tab) == [2] and tab.texts(css(".choice")) == ["Egg 2 will hatch."]
  tab.press_in("Leave it to chance", "enter")
  expect chosen_eggs(tab).is_empty() and stored_courtyard(tab).clutches[0].choice is none

  choose_egg(tab, 4)
  tab.press("escape")
  expect tab.is_focused("Choose her daughter") and tab.count(css(".chosen")) == 1
  start_over(tab)
  expect tab.count(css(".chosen")) == 0
}

import test_tabs { role }
import ../helpers/visits { open_paused, start_over, stock }

with test_tabs

test "starting over asks first, and then lasts" {
  tab = open_paused()
  for _ in 0..5 { tab.click("Scatter a handful") }
  tab.click("About")
  tab.click("Start over")
  tab.click("Cancel")
  tab.click("Back to the basin")
  expect stock(tab)[4] > 100

  start_over(tab)
  expect stock(tab)[4] < 100 and tab.count(role(:dialog)) == 0 and tab.is_visible("Pause")
  tab.reload()
  expect stock(tab)[4] < 100
}

test "About explains breeding, commissions and unpicking, and a phone opens it at the top" {
  set_time_limit(120s)
  tab = open_paused()
  tab.resize(360, 640)
  tab.click("About")
  for words in [
    "four eggs",
    "Or cross her",
    "Her line",
    "at least 90% to her taste",
    "Unpick a case",
  ] {
    expect tab.has_text(role(:dialog), words)
  }

  expect tab.bounding_box(role(:heading, "About the jewelers")).y >= 0.0
}

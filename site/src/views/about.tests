import test_tabs { role }
import ../visits { open_paused, stock }

with test_tabs

test "starting over asks first, and then lasts" {
  tab = open_paused()
  for _ in 0..5 { tab.click("Scatter a handful") }
  tab.click("About")
  tab.click("Start over")
  tab.click("Cancel")
  tab.click("Back to the basin")
  expect stock(tab)[4] > 100

  tab.click("About")
  tab.click("Start over")
  tab.click("Empty the basin")
  expect stock(tab)[4] < 100 and tab.count(role(:dialog)) == 0 and tab.is_visible("Pause")
  tab.reload()
  expect stock(tab)[4] < 100
}

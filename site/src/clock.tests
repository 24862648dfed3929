import test_tabs { css, wait }
import ./helpers/visits { open_paused, positions }

with test_tabs

test "nothing moves while the page is paused" {
  tab = open_paused()
  before = positions(tab)
  wait(5s)
  expect positions(tab) == before
  tab.click("Resume")
  wait(5s)
  expect positions(tab) != before
}

test "hurrying turns a pupa's eight seconds into two" {
  set_time_limit(120s)
  tab = open_paused()
  tab.click("Hurry ×4")
  tab.click("Resume")
  while not tab.is_visible("Sealed in, and growing wings") { wait(100ms) }
  wait(1800ms)
  expect tab.count(css(".pendant")) == 0
  wait(300ms)
  expect tab.count(css(".pendant")) == 1
}

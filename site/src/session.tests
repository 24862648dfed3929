import test_tabs { css, wait }
import ./helpers/visits { open_paused }

with test_tabs

test "stirring sets the pieces drifting, and the larvae wait for them" {
  tab = open_paused()
  tab.click("Resume")
  wait(4s)
  before = tab.attribute(css(".loose use:nth-child(100)"), "transform") else panic("too few pieces")
  tab.click("Stir")
  wait(3s)
  expect tab.count(css(".loose use[transform='{before}']")) == 0
  expect tab.count(css(".basin .resting")) >= 4
}

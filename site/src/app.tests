import test_tabs { css, open_tab, wait }

with test_tabs

test "a first visit finds five larvae already at work" {
  tab = open_tab("/")
  expect tab.count(css(".basin .larva")) == 5
  before = tab.attribute(css(".basin .larva:first-child"), "transform")
  wait(5s)
  expect tab.attribute(css(".basin .larva:first-child"), "transform") != before
}

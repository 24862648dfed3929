import test_tabs { becomes_true, css, open_tab, wait }
import ./helpers/visits { cards }

with test_tabs

test "a first visit finds five larvae already at work" {
  tab = open_tab("/")
  expect tab.count(css(".basin .larva")) == 5
  before = tab.attribute(css(".basin .larva:first-child"), "transform")
  wait(5s)
  expect tab.attribute(css(".basin .larva:first-child"), "transform") != before
}

test "the README's steps put a first case on the necklace" {
  set_time_limit(120s)
  tab = open_tab("/")
  tab.set_frame_rate(10)
  expect tab.is_visible("She likes bands of gold on lapis, in small pieces.")
  for dish in ["Gold", "Lapis"] {
    tab.click(dish)
    tab.click("Scatter a handful")
  }

  tab.click("Hurry ×4")
  news = "Ondine has flown and left you her case. Her daughter Isolde has hatched."
  expect becomes_true(20s, () => tab.is_visible(news))
  tab.click("Look closer")
  expect cards(tab) == ["Ondine"]
}

test "the page fits a phone, and all of it is in sight on a laptop" {
  tab = open_tab("/")
  tab.resize(340, 700)
  expect not tab.overflows_horizontally(css("html"))
  tab.resize(1280, 720)
  expect tab.bounding_box(css("main")).height <= 720.0
}

test "clicking about at random breaks nothing" {
  set_time_limit(180s)
  tab = open_tab("/")
  tab.set_frame_rate(4)
  tab.run_random_steps(40)
}

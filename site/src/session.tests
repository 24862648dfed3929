import test_tabs { BrowserTab, css, open_tab, wait }
import ./visits { open_paused, stock }

with test_tabs

fn positions(tab: BrowserTab) -> List<Text?> {
  List.filled_by(5, seat => tab.attribute(css(".larva:nth-child({seat + 1})"), "transform"))
}

test "nothing moves while the page is paused" {
  tab = open_paused()
  before = positions(tab)
  wait(5s)
  expect positions(tab) == before
  tab.click("Resume")
  wait(5s)
  expect positions(tab) != before
}

test "a reload finds the courtyard as it was left, even just after scattering" {
  tab = open_paused()
  tab.click("Resume")
  wait(5s)
  tab.click("Scatter a handful")
  before = (stock(tab), positions(tab), tab.texts(css(".ledger")))
  tab.reload()
  expect (stock(tab), positions(tab), tab.texts(css(".ledger"))) == before
}

test "of two open tabs, one tends the basin and the other follows it, until that one resumes" {
  set_time_limit(120s)
  first = open_tab("/")
  wait(1s)
  second = open_tab("/")
  wait(4s)
  expect first.is_visible("Pause") and second.is_visible("Another tab has the basin.")
  first.click("Pause")
  first.click("Scatter a handful")
  wait(4s)
  expect stock(second) == stock(first)

  first.click("Resume")
  wait(1s)
  second.click("Resume")
  wait(4s)
  expect first.is_visible("Another tab has the basin.")
    and not second.is_visible("Another tab has the basin.")
}

test "a save that can't be read gives a new courtyard, and the page says so" {
  tab = open_paused()
  wait(4s)
  tab.store(:local, "courtyard", "\{}")
  tab.reload()
  expect tab.is_visible("Your saved basin couldn’t be read, so this is a new one.")
  expect tab.count(css(".basin .larva")) == 5
}

test "hurrying turns a pupa's eight seconds into two" {
  set_time_limit(120s)
  tab = open_paused()
  tab.click("Hurry ×4")
  tab.click("Resume")
  while not tab.is_visible("Sealed in, and growing wings") { wait(100ms) }
  wait(1800ms)
  expect tab.count(css(".pendant")) == 0
  wait(300ms)
  expect tab.count(css(".pendant")) == 1
}

test "stirring sets the pieces drifting, and the larvae wait for them" {
  tab = open_paused()
  tab.click("Resume")
  wait(4s)
  before = tab.attribute(css(".loose use:nth-child(100)"), "transform") else panic("too few pieces")
  tab.click("Stir")
  wait(3s)
  expect tab.count(css(".loose use[transform='{before}']")) == 0
  expect tab.count(css(".basin .resting")) >= 4
}

import test_tabs { becomes_true, css, wait }
import ../helpers/visits { ledger, open_paused, stock }

with test_tabs

test "the eldest flies off, her case is strung as she left it, and her daughter hatches" {
  set_time_limit(120s)
  tab = open_paused()
  expect tab.is_visible("When a larva flies off, her empty case is strung here.")
  tab.click("Resume")
  expect becomes_true(60s, () => tab.is_visible("Sealed in, and growing wings"))
  finished = tab.texts(css(".progress"))[0].replace("100% grown · ", "")

  expect becomes_true(9s, () => tab.count(css(".pendant")) == 1)
  expect tab.is_visible("Ondine has flown and left you her case. Her daughter Isolde has hatched.")
  expect finished.starts_with("{ledger(tab)[3]} pieces")
  expect tab.is_visible("Daughter of Ondine, generation 2")
    and tab.is_visible("0% grown · No pieces yet")
  expect tab.count(css(".basin .larva")) == 5 and tab.count(css(".flight")) == 1
  wait(6s)
  expect tab.count(css(".flight")) == 0
}

test "the ledger always adds up, and agrees with the dishes" {
  set_time_limit(120s)
  tab = open_paused()
  scattered = ledger(tab)[0] + 20
  tab.click("Scatter a handful")
  tab.click("Hurry ×4")
  tab.click("Resume")
  always(
    () => ledger(tab)[0] == scattered
      and ledger(tab)[1..].sum() == scattered
      and ledger(tab)[1] == stock(tab).sum(),
    () => wait(15s),
  )
  expect ledger(tab)[3] > 0
}

import test_tabs { becomes_true, css, role, wait }
import ../visits { open_paused, stock }

with test_tabs

test "choosing a larva shows her taste, and marks her in the basin" {
  tab = open_paused()
  expect tab.texts(role(:tab)) == ["Ondine", "Mirel", "Saffi", "Juno", "Tansy"]
  expect tab.is_visible("She likes bands of gold on lapis, in small pieces.")
  tab.click(role(:tab, "Saffi"))
  expect tab.is_visible("She likes chevrons of amethyst on glass, in large pieces.")
  expect tab.is_visible(role(:img, "Saffi and her case"))
  expect tab.texts(css(".watched text")) == ["Saffi"]
}

test "a favorite's button scatters that material, whichever dish is chosen" {
  tab = open_paused()
  var expected = stock(tab)
  tab.click("Scatter lapis")
  expected[6] += 20
  expect stock(tab) == expected and tab.is_checked("Glass")
}

test "she's seen to fetch, to hold pieces to her rim, and to bind one" {
  tab = open_paused()
  tab.click("Resume")
  expect becomes_true(10s, () => tab.is_visible("Measuring against her rim"))
  expect tab.count(css(".held")) == 1 and tab.count(css(".trial")) == 1
  expect becomes_true(10s, () => tab.is_visible("Binding the best fit with silk"))
  expect tab.count(css(".held")) == 0
  expect becomes_true(20s, () => tab.has_text(css("figcaption"), "Fetching a"))
}

test "neglected larvae ask for their favorites, and then for anything" {
  set_time_limit(120s)
  tab = open_paused()
  expect tab.count(css(".needy")) == 0 and not tab.is_visible("low")
  tab.click("Hurry ×4")
  tab.click("Resume")
  wait(100s)
  expect stock(tab).sum() == 0 and tab.is_visible("Waiting for you to scatter something")
  expect tab.count(css(".needy")) == 5 and tab.texts(css(".about strong")) == ["low", "low"]
}

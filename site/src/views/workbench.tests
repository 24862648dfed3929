import test_tabs { becomes_true, css, role, wait }
import ../helpers/keeper { tended }
import ../helpers/saves { stored_courtyard }
import ../helpers/visits { open_paused, open_saved, stock }

with test_tabs

test "choosing a larva shows her taste, and marks her in the basin" {
  tab = open_paused()
  expect tab.texts(role(:tab)) == ["Ondine", "Mirel", "Saffi", "Juno", "Tansy"]
  expect tab.is_visible("She likes bands of gold on lapis, in small pieces.")
  tab.click(role(:tab, "Saffi"))
  expect tab.is_visible("She likes chevrons of amethyst on glass, in large pieces.")
  expect tab.is_visible(role(:img, "Saffi and her case"))
  expect tab.texts(css(".watched text")) == ["Saffi"]
}

test "a favorite's button scatters that material, whichever dish is chosen" {
  tab = open_paused()
  var expected = stock(tab)
  tab.click("Scatter lapis")
  expected[6] += 20
  expect stock(tab) == expected and tab.is_checked("Glass")
}

test "she's seen to fetch, to hold pieces to her rim, and to bind one" {
  tab = open_paused()
  tab.click("Resume")
  expect becomes_true(10s, () => tab.is_visible("Measuring against her rim"))
  expect tab.count(css(".held")) == 1 and tab.count(css(".trial")) == 1
  expect becomes_true(10s, () => tab.is_visible("Binding the best fit with silk"))
  expect tab.count(css(".held")) == 0
  expect becomes_true(20s, () => tab.has_text(css("figcaption"), "Fetching a"))
}

test "her verdicts are large enough to read on a phone, and aren't cut off" {
  set_time_limit(120s)
  tab = open_paused()
  tab.resize(340, 700)
  tab.click("Resume")
  expect becomes_true(20s, () => tab.count(css(".trial")) >= 2)
  figure = tab.bounding_box(css("figure"))
  for verdict in tab.bounding_boxes(css(".trial span")) {
    expect verdict.height >= 15.0 and verdict.x + verdict.width <= figure.x + figure.width
  }
}

test "neglected larvae ask for their favorites, and then for anything" {
  set_time_limit(120s)
  tab = open_paused()
  expect tab.count(css(".needy")) == 0 and not tab.is_visible("low")
  tab.click("Hurry ×4")
  tab.click("Resume")
  wait(100s)
  expect stock(tab).sum() == 0 and tab.is_visible("Waiting for you to scatter something")
  expect tab.count(css(".needy")) == 5 and tab.texts(css(".about strong")) == ["low", "low"]
}

test "each larva's figures and drawings come from her own case" {
  // On a diet of two materials, no case is quite to its wearer's taste.
  tab = open_saved(tended([:gold, :glass], seconds: 200))

  // A frame may pass before the pause, so go by what the page has saved since.
  wait(4s)
  courtyard = stored_courtyard(tab)
  for seat, larva in courtyard.larvae {
    tiles = courtyard.hoard.cases[seat].tiles
    front = tiles.map(tile => tile.along + tile.length()).max() else panic("she has no case")
    grown = min(front * 100 / 80, 100)
    liked = tiles.count(tile => larva.jeweler.taste.likes(tile)) * 100 / tiles.size

    tab.click(css("[role=tab]:nth-child({seat + 1})"))
    expect tab.texts(css(".progress"))
      == ["{grown}% grown · {tiles.size} pieces, {liked}% to her taste"]
    expect tab.attribute(css("figure .tube"), "transform") == "translate(-{front})"
    expect tab.attribute(css(".watched circle"), "cx") == "{larva.mouth.x}"

    in_basin = ".larva:nth-child({seat + 1})"
    place = tab.attribute(css(in_basin), "transform") else panic("she isn't drawn")
    expect place.starts_with("translate({larva.mouth.x.to_fixed(1)} {larva.mouth.y.to_fixed(1)})")
    expect tab.attribute(css("{in_basin} .tube"), "transform") == "translate(-{front})"
  }
}

import test_tabs { BrowserTab, css }
import ../helpers/keeper { tended }
import ../helpers/visits { cards, move_card, open_paused, open_saved }
import ../piece { Material }

with test_tabs

// A tab with the showcase open on two strands, and the necklace that it was given.
fn open_showcase() -> (BrowserTab, List<Jewel>) {
  courtyard = tended(Material.all, seconds: 900)
  tab = open_saved(courtyard)
  tab.click("Look closer")
  (tab, courtyard.hoard.necklace)
}

// Checks that the pendant at this place is drawn from this case's pieces. The side that's on show
// runs from 11 to 33 round the tube.
fn check_pendant(tab: BrowserTab, place: Int, jewel: Jewel) {
  stones = ".large > g:nth-child({place + 2}) use"
  facing = jewel.case.tiles.filter(tile => tile.around < 33 and tile.around + tile.width() > 11)
  expect tab.count(css(stones)) == facing.size
  for index, tile in facing {
    expected = "#stone-{tile.piece.material.name}-{tile.piece.id % 3}"
    expect tab.attribute(css("{stones}:nth-child({index + 1})"), "href") == expected
  }
}

test "there's nothing to look at until a case has been strung" {
  expect open_paused().is_disabled("Look closer")
}

test "every case is on show, thirteen to a strand" {
  set_time_limit(120s)
  (tab, necklace) = open_showcase()
  names = necklace.map(jewel => jewel.maker.name)
  expect tab.is_visible("Strand 2 of 2") and tab.is_disabled("Later strand")
  expect cards(tab) == names[13..]
  tab.click("Earlier strand")
  expect cards(tab) == names[..13] and tab.is_disabled("Earlier strand")
  for place in [0, 6, 12] { check_pendant(tab, place, necklace[place]) }

  tab.click("Close")
  expect tab.count(css(".pendant")) == names.size - 13
  expect tab.is_visible("{names.size} cases on 2 strands")
}

test "moving a case on the second strand leaves the first alone, and outlasts a reload" {
  set_time_limit(120s)
  (tab, necklace) = open_showcase()
  var names = necklace.map(jewel => jewel.maker.name)
  move_card(tab, 1, ["right"])
  names.swap(13, 14)
  tab.reload()
  tab.click("Look closer")
  expect cards(tab) == names[13..]
  tab.click("Earlier strand")
  expect cards(tab) == names[..13]
}

test "the saved picture has the strand that's on show, and the stones that it refers to" {
  set_time_limit(120s)
  (tab, necklace) = open_showcase()
  tab.click("Earlier strand")
  tab.click("Save a picture")
  [file] = tab.downloads() else panic("there should be one download")
  expect file.name == "necklace.svg" and file.text().contains(`id="stone-gold-0"`)
  for place, jewel in necklace {
    expect file.text().contains("{jewel.maker.name}’s case") == (place < 13)
  }
}

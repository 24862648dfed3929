// Saves from before there was breeding, or unpicking.
import json
import test_tabs { css }
import ./courtyard { Courtyard }
import ./helpers/courtyards { courtyard_of, hoard_of, with_long_necklace }
import ./helpers/samples { banded }
import ./helpers/saves { stored_courtyard, stored_text }
import ./helpers/visits { cases_shown, line_shown, offered, open_stored, stock }
import ./hoard
import ./larva { Jeweler }
import ./names
import ./taste { Taste }

// What that page wrote for a basin with no pieces and one bare case, cut down by hand.
const written = """
  \{"hoard":\{"basin":[],"cases":[\{"tiles":[]},\{"tiles":[]},\{"tiles":[]},\{"tiles":[]},\{"tiles":[]}],
  "necklace":[\{"maker":\{"name":"Ondine","generation":1,"taste":TASTE},"case":\{"tiles":[]}}]},
  "larvae":[LARVA,LARVA,LARVA,LARVA,LARVA]}
  """
  .replace(
    "LARVA",
    """
        \{"jeweler":\{"name":"Isolde","mother":"Ondine","generation":2,"taste":TASTE},
        "mouth":\{"x":54.9,"y":3.9},"heading":0.9,"activity":"gluing","seconds":0.4,"misses":0}
        """,
  )
  .replace("TASTE", `{"ground":"lapis","accent":"gold","pattern":"bands","grain":"bold"}`)

test "a save in the earlier page's own words is read" {
  read = json.decode<Courtyard>(written)
  expect read.hoard.necklace.map(jewel => jewel.maker)
    == [Jeweler { name: "Ondine", taste: banded }]
  expect read.clutches.all(clutch => clutch.eggs[0] == banded)
}

test "a save from before unpicking is read whole, with its choices" {
  var start = with_long_necklace(case_count: 3)
  start.choose_egg(1, 2)
  saved = json.encode(start).replace(`,"unpicked":[]`, "")
  expect not saved.contains("unpicked") and json.decode<Courtyard>(saved) == start
}

// Among its ten cases are Ondine's and her daughter Isolde's, whose daughter Fenna is in the basin.
fn ten_cases_on() -> Courtyard {
  start = with_long_necklace(case_count: 10)
  var necklace = copy start.hoard.necklace, larvae = copy start.larvae
  for place in 0..10 {
    necklace[place].maker = Jeweler { name: names.nth(place), taste: banded }
  }

  tipped = Taste { ..banded, pattern: :tips }
  necklace[5].maker = Jeweler { name: "Isolde", mother: "Ondine", generation: 2, taste: tipped }
  larvae[0].jeweler = Jeweler { name: "Fenna", mother: "Isolde", generation: 3, taste: tipped }
  larvae[1].jeweler.name = "Alba"
  courtyard_of(
    hoard_of(basin: start.hoard.basin, worn: start.hoard.cases, necklace: necklace),
    larvae,
  )
}

// What a page from before breeding would have saved.
fn as_earlier(courtyard: Courtyard) -> Text {
  hoard = json.encode(courtyard.hoard).replace(`,"is_sealed":false`, "")
  expect not hoard.contains("is_sealed")
  "\{\"hoard\":{hoard},\"larvae\":{json.encode(courtyard.larvae)}}"
}

test "an earlier save opens whole with no warning, and gains eggs and commissions that last"
    with test_tabs {
  set_time_limit(120s)
  start = ten_cases_on()
  tab = open_stored(as_earlier(start))
  expect not tab.screen().contains("couldn’t be read") and cases_shown(tab) == 10
  expect stock(tab).sum() == start.hoard.basin.size
  opened = stored_courtyard(tab)
  expect opened.hoard == start.hoard and opened.larvae == start.larvae

  tab.reload()
  tab.click("Stir")
  expect stored_text(tab)?.contains("clutches") == true
  expect stored_courtyard(tab).clutches == opened.clutches
  expect stored_courtyard(tab).commissions == opened.commissions and opened.commissions_met() == 0
  expect tab.stored_keys(:local) == ["courtyard"]
}

test "an earlier save's lines can be traced in any order, and all its makers are partners"
    with test_tabs {
  set_time_limit(120s)
  var start = ten_cases_on()
  start.restring(0, 9)
  start.restring(4, 0)
  tab = open_stored(as_earlier(start))
  tab.click("Her line")
  expect line_shown(tab) == ["Fenna", "Isolde", "Ondine"]
  expect tab.texts(css(".changes"))
    == ["The same taste as her mother.", "Changed from her mother: pattern from bands to tips."]
  tab.press("escape")

  for button in ["Choose her daughter", "Cross her with a partner"] { tab.click(button) }
  first_page = offered(tab)
  tab.click("Next page")
  expect (first_page + offered(tab))[4..] == start.hoard.necklace.map(jewel => jewel.maker.name)
}

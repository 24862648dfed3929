// Visits to a courtyard in which larvae share a name, as they can after a rollback.
import test_tabs { BrowserTab, css, wait }
import ./census { Census }
import ./courtyard { Courtyard, Save }
import ./hoard { Hoard }
import ./keeping { with_pieces }
import ./larva { Jeweler }
import ./piece { Material }
import ./samples { banded }
import ./taste { Taste }
import ./visits { open_eggs, open_saved, stored_courtyard }

with test_tabs

const saffi = Jeweler { name: "Saffi", taste: banded }
const alba = Jeweler { name: "Alba", mother: "Isolde", generation: 3, taste: banded }

const mirel = Jeweler {
  name: "Mirel",
  taste: Taste { ground: :shell, accent: :coral, pattern: :spiral, grain: :fine },
}

const ondines = Jeweler {
  name: "Isolde",
  mother: "Ondine",
  generation: 2,
  taste: Taste { ground: :lapis, accent: :glass, pattern: :bands, grain: :fine },
}

const saffis = Jeweler {
  name: "Isolde",
  mother: "Saffi",
  generation: 2,
  taste: Taste { ground: :gold, accent: :amethyst, pattern: :chevrons, grain: :bold },
}

// The `living` have the first seats. The first case has one piece, the second two, and so on.
fn with_jewelers(living: [Jeweler], strung: [Jeweler]) -> Courtyard {
  start = with_pieces([], List.filled_by(strung.size, place => [(Material.grit, place + 1)]))
  var larvae = copy start.larvae, necklace = copy start.hoard.necklace
  for seat, jeweler in living { larvae[seat].jeweler = jeweler }
  for place, maker in strung { necklace[place].maker = maker }
  hoard = Hoard.from_stand_in(Census { basin: [], cases: start.hoard.cases, necklace })
    else panic("a piece is lost or doubled")
  Courtyard.from_stand_in(Save { hoard, larvae }) else panic("the save is unsound")
}

// Rows and cards are numbered from 1.
fn pick_partner(tab: BrowserTab, row: Int) {
  tab.click(css(".partners tbody tr:nth-child({row}) .partner"))
}

fn card(number: Int, part: Str = "") -> Text { css(".labels > li:nth-child({number}) {part}") }

const handle = "button:not(.trace, .unpick)"

fn line_shown(tab: BrowserTab) -> List<Text> { tab.texts(css(".generation h3")) }

test "a cross takes the likings of the Isolde who was picked" {
  tab = open_saved(with_jewelers([mirel, ondines, saffis], []))
  open_eggs(tab, 0)
  for (row, ground) in [(2, Material.gold), (1, Material.lapis)] {
    tab.click("Cross her with a partner")
    pick_partner(tab, row)
    for control in ["Isolde’s ground: {ground.name}", "Choose this cross"] { tab.click(control) }
    expect stored_courtyard(tab).clutches[0].cross()?.taste == Taste { ..mirel.taste, ground }
  }
}

test "moving an Isolde's card moves her own case" {
  set_time_limit(120s)
  tab = open_saved(with_jewelers([alba], [saffi, saffis, ondines]))
  tab.click("Look closer")
  if each("keys", "dragging") == "keys" {
    tab.press_in(card(3, handle), "space")
    for key in ["left", "left", "space"] { tab.press(key) }
  } else {
    tab.drag(card(3, "h3"), card(1, handle))
  }

  wait(1s)
  expect stored_courtyard(tab).hoard.necklace.map(jewel => jewel.maker) == [ondines, saffi, saffis]
}

test "a line stops, and says why, where either Isolde could be the mother" {
  tab = open_saved(with_jewelers([alba], [saffi, saffis, ondines]))
  tab.click("Her line")
  expect line_shown(tab) == ["Alba"] and tab.count(css(".generation :is(.changes, mark)")) == 0
  expect tab.has_text(css(".generation"), "Two larvae had her mother’s name")

  tab.press("escape")
  tab.click("Look closer")
  tab.click(card(2, ".trace"))
  expect line_shown(tab) == ["Isolde", "Saffi"] and not tab.has_text(css(".line"), "mother’s name")
}

// Visits to a courtyard in which larvae share a name, as they can after a rollback.
import random
import test_tabs { BrowserTab, css, wait }
import ./courtyard { Courtyard, Save }
import ./helpers/courtyards { Pupa, courtyard_from, hoard_of, with_pieces, with_pupae }
import ./helpers/samples { banded }
import ./helpers/saves { stored_courtyard }
import ./helpers/visits { card, handle, line_shown, move_card, open_eggs, open_saved }
import ./larva { Jeweler }
import ./piece { Material }
import ./taste { Taste }
import ./words

with test_tabs

const saffi = Jeweler { name: "Saffi", taste: banded }
const alba = Jeweler { name: "Alba", mother: "Isolde", generation: 3, taste: banded }

const mirel = Jeweler {
  name: "Mirel",
  taste: Taste { ground: :shell, accent: :coral, pattern: :spiral, grain: :fine },
}

const ondines = Jeweler {
  name: "Isolde",
  mother: "Ondine",
  generation: 2,
  taste: Taste { ground: :lapis, accent: :glass, pattern: :bands, grain: :fine },
}

const saffis = Jeweler {
  name: "Isolde",
  mother: "Saffi",
  generation: 2,
  taste: Taste { ground: :gold, accent: :amethyst, pattern: :chevrons, grain: :bold },
}

// The `living` have the first seats. The first case has one piece, the second two, and so on.
fn with_jewelers(living: [Jeweler], strung: [Jeweler]) -> Courtyard {
  start = with_pieces(loose: [], strung: List.filled_by(strung.size, place => [
    (Material.grit, place + 1),
  ]))
  var larvae = copy start.larvae, necklace = copy start.hoard.necklace
  for seat, jeweler in living { larvae[seat].jeweler = jeweler }
  for place, maker in strung { necklace[place].maker = maker }
  courtyard_from(Save { hoard: hoard_of(necklace: necklace), larvae })
}

// Rows are numbered from 1.
fn pick_partner(tab: BrowserTab, row: Int) {
  tab.click(css(".partners tbody tr:nth-child({row}) .partner"))
}

test "a cross takes the likings of the Isolde who was picked" {
  tab = open_saved(with_jewelers([mirel, ondines, saffis], []))
  open_eggs(tab, 0)
  for (row, ground) in [(2, Material.gold), (1, Material.lapis)] {
    tab.click("Cross her with a partner")
    pick_partner(tab, row)
    for control in ["Isolde’s ground: {ground.name}", "Choose this cross"] { tab.click(control) }
    expect stored_courtyard(tab).clutches[0].cross()?.taste == Taste { ..mirel.taste, ground }
  }
}

test "moving an Isolde's card moves her own case" {
  set_time_limit(120s)
  tab = open_saved(with_jewelers([alba], [saffi, saffis, ondines]))
  tab.click("Look closer")
  if each("keys", "dragging") == "keys" {
    move_card(tab, 3, ["left", "left"])
  } else {
    tab.drag(card(3, "h3"), handle(1))
  }

  wait(1s)
  expect stored_courtyard(tab).hoard.necklace.map(jewel => jewel.maker) == [ondines, saffi, saffis]
}

test "a line stops, and says why, where either Isolde could be the mother" {
  tab = open_saved(with_jewelers([alba], [saffi, saffis, ondines]))
  tab.click("Her line")
  expect line_shown(tab) == ["Alba"] and tab.count(css(".generation :is(.changes, mark)")) == 0
  expect tab.has_text(css(".generation"), "Two larvae had her mother’s name")

  tab.press("escape")
  tab.click("Look closer")
  tab.click(card(2, ".trace"))
  expect line_shown(tab) == ["Isolde", "Saffi"] and not tab.has_text(css(".line"), "mother’s name")
}

test "a line that stops says how many could be the mother" {
  mirels = Jeweler { ..saffis, mother: "Mirel" }
  tab = open_saved(with_jewelers([alba], [saffi, saffis, ondines, mirels]))
  tab.click("Her line")
  expect line_shown(tab) == ["Alba"]
  expect tab.is_visible(
    "3 larvae had her mother’s name, and the save doesn’t say which she was. So her line stops here."
  )
}

test "a line goes on past an Isolde of another generation" {
  later = Jeweler { ..ondines, generation: 4 }
  tab = open_saved(with_jewelers([alba], [saffi, saffis, later]))
  tab.click("Her line")
  expect line_shown(tab) == ["Alba", "Isolde", "Saffi"]
  expect not tab.has_text(css(".line"), "mother’s name")
}

test "however alike they are, each control acts on the one that was picked" {
  set_time_limit(240s)

  // All are Isoldes. There are only three kinds, so some differ in nothing but their cases.
  var rng = random.new(each(0..2))
  kinds = [ondines, saffis, Jeweler { ..saffis, taste: banded }]
  drawn = List.filled_by(10, _ => kinds[rng.below(kinds.size)])
  start = with_jewelers(drawn[..5], drawn[5..])
  tab = open_saved(start)
  expect tab.count(css(".basin .larva")) == 5

  open_eggs(tab, 0)
  tab.click("Cross her with a partner")
  for index, partner in drawn[1..] {
    pick_partner(tab, index + 1)
    for liking in ["ground", "accent", "pattern", "size"] {
      tab.click(css("label:last-child > [name=liking-{liking}]"))
    }

    expect tab.texts(css(".outcome .likings")) == [words.taste(partner.taste)]
    tab.click("Another partner")
  }

  tab.press("escape")
  tab.click("Look closer")
  var necklace = copy start.hoard.necklace
  while necklace.size > 1 {
    (from, picked) = (1 + rng.below(necklace.size - 1), rng.below(necklace.size))
    move_card(tab, from + 1, ["left"])
    necklace.swap(from, from - 1)
    expect stored_courtyard(tab).hoard.necklace == necklace and tab.is_focused(handle(from))

    jewel = necklace.remove(picked)
    tab.click(card(picked + 1, ".trace"))
    expect tab.texts(css(".generation :is(.likings, .work)"))
      == [words.taste(jewel.maker.taste), words.workmanship(jewel.maker, jewel.case)]
    tab.press("escape")
    tab.click(card(picked + 1, ".unpick"))
    tab.click("Unpick it")
    expect stored_courtyard(tab).hoard.necklace == necklace
  }
}

test "when two Isoldes fly, each is seen off with her own daughter, and keeps her own line" {
  set_time_limit(120s)
  start = with_jewelers([each(ondines, saffis), saffis], [])
  pupae = [Pupa { seat: 0, flies_in: 0.5s }, Pupa { seat: 1, flies_in: 1.5s }]
  tab = open_saved(with_pupae(start, pupae))
  tab.set_frame_rate(10)
  for button in ["Resume", "Her line"] { tab.click(button) }
  wait(1s)
  expect tab.texts(css(".work")) == ["No pieces yet"]
  wait(1s)
  expect tab.count(css(".flight")) == 2
  for daughter in ["Wren", "Zaida"] {
    expect tab.is_visible(
      "Isolde has flown and left you her case. Her daughter {daughter} has hatched."
    )
  }
}

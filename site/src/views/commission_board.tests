import test_tabs { BrowserTab, becomes_true, css }
import ../helpers/courtyards { Finisher, with_finishers }
import ../helpers/samples { asked }
import ../helpers/visits { cards, cases_shown, move_card, open_eggs, open_saved, start_over }

with test_tabs

const chevrons = "chevrons of gold on glass, in small pieces"

fn open_commissions(tab: BrowserTab) -> List<Text> {
  tab.texts(css(".courtyard .commissions .likings"))
}

fn count_met(tab: BrowserTab) -> Text { tab.texts(css(".courtyard .commissions h2 small"))[0] }

fn run_until(tab: BrowserTab, case_count: Int) {
  tab.set_frame_rate(10)
  tab.click("Resume")
  expect becomes_true(5s, () => cases_shown(tab) == case_count)
  tab.click("Pause")
}

test "the page says how far a case fell short, and counts the one that's good enough" {
  large = Taste { ..asked, grain: :bold }
  tab = open_saved(with_finishers([
    Finisher { taste: large, liked: 80, flies_in: 0.5s },
    Finisher { taste: asked, liked: 71, flies_in: 1.5s },
    Finisher { taste: asked, liked: 72, flies_in: 2.5s },
  ]))
  before = open_commissions(tab)
  expect before.size == 3 and before[0] == chevrons and count_met(tab) == "0 met"
  run_until(tab, 1)
  expect open_commissions(tab) == before and tab.count(css(".shortfall, .seal")) == 0

  run_until(tab, 2)
  short = "Mirel’s case was 88% to her taste, where 90% is needed."
  expect tab.is_visible("{short} The commission stays open.")
    and tab.texts(css(".shortfall")) == [short]
  expect open_commissions(tab) == before
    and count_met(tab) == "0 met"
    and tab.count(css(".seal")) == 0

  run_until(tab, 3)
  expect tab.is_visible("Saffi’s case has met the commission for {chevrons}, and wears its seal.")
  expect count_met(tab) == "1 met" and tab.count(css(".shortfall")) == 0
  expect open_commissions(tab)[0] != chevrons and open_commissions(tab)[1..] == before[1..]

  start_over(tab)
  expect count_met(tab) == "0 met"
    and open_commissions(tab).size == 3
    and open_commissions(tab)[1..] != before[1..]
}

test "a seal stays on its own case when that's moved, after a reload and in the picture" {
  set_time_limit(120s)
  tab = open_saved(with_finishers([
    Finisher { taste: asked, liked: 80, flies_in: 0.5s },
    Finisher { taste: asked, liked: 80, flies_in: 0.5s },
  ]))
  run_until(tab, 2)
  expect count_met(tab) == "1 met" and not tab.screen().contains("is needed")
  tab.click("Look closer")
  move_card(tab, 1, ["right"])
  tab.reload()
  tab.click("Look closer")
  expect count_met(tab) == "1 met" and cards(tab) == ["Mirel", "Ondine"]
  expect tab.texts(css(".label:has(.wax) h3")) == ["Ondine"]

  tab.click("Save a picture")
  [_, first, second] = tab.downloads()[0].text().split_text(`class="pendant`).list()
    else panic("the picture should have two cases")
  expect first.contains("Mirel’s case") and not first.contains(`class="seal`)
  expect second.contains("Ondine’s case") and second.contains(`class="seal`)
}

test "a larva, an egg or a cross is marked just when it has a commission's taste" {
  tab = open_saved(with_finishers([Finisher { taste: asked, liked: 80, flies_in: 8s }]))
  expect tab.texts(css("[role=tab]:has(.commissioned)")) == ["Ondine"]
  expect tab.count(css(".about .wanted")) == 1
  open_eggs(tab, 0)
  expect tab.texts(css(".egg:has(.wanted) b")) == ["Egg 1: like her"]
  tab.press("escape")

  open_eggs(tab, 2)
  expect tab.count(css(".wanted")) == 0
  tab.click("Cross her with a partner")
  expect tab.count(css(".partner:has(.wax)")) == 1
  for control in ["Cross with Ondine", "Ondine’s accent: gold"] { tab.click(control) }
  expect tab.count(css(".wanted")) == 0
  tab.click("Ondine’s size: small")
  expect tab.count(css(".outcome .wanted")) == 1
  tab.click("Choose this cross")
  expect tab.count(css(".cross .wanted")) == 1
}

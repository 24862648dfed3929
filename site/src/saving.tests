import test_tabs { becomes_true, css, wait }
import ./helpers/courtyards { with_bare_cases, with_long_necklace }
import ./helpers/saves { fill_storage, move_to_chromium, stored_courtyard }
import ./helpers/visits {
  move_card, open_paused, open_saved, open_with_storage_full, positions, says_it_is_unsaved,
  start_over, stock, unsaved_notice,
}

with test_tabs

test "a reload finds the courtyard as it was left, even just after scattering" {
  tab = open_paused()
  tab.click("Resume")
  wait(5s)
  tab.click("Scatter a handful")
  before = (stock(tab), positions(tab), tab.texts(css(".ledger")))
  tab.reload()
  expect (stock(tab), positions(tab), tab.texts(css(".ledger"))) == before
}

test "each other thing that the keeper does is saved before another tab can undo it" {
  set_time_limit(120s)
  tab = open_saved(with_bare_cases(2))
  tab.point_at(css(".basin"), 200.0, 200.0)
  tab.pointer_down()
  expect stored_courtyard(tab).hoard.scattered == 5
  wait(700ms)
  tab.pointer_up()
  expect stored_courtyard(tab).hoard.scattered == 15

  tab.click("Resume")
  wait(1s)
  tab.click("Pause")
  wait(4s)
  unstirred = stored_courtyard(tab).hoard.basin[0].afloat
  tab.click("Stir")
  expect stored_courtyard(tab).hoard.basin[0].afloat > unstirred

  tab.click("Look closer")
  move_card(tab, 1, ["right"])
  expect stored_courtyard(tab).hoard.necklace.map(jewel => jewel.maker.name) == ["Mirel", "Ondine"]

  tab.click("Close")
  start_over(tab)
  expect stored_courtyard(tab).hoard.necklace.is_empty()
}

test "when storage is full the page says so and goes on, and the last save is still good" {
  tab = open_with_storage_full()
  last_save = (stock(tab), positions(tab))
  expect not says_it_is_unsaved(tab)

  tab.click("Scatter a handful")
  expect stock(tab).sum() == last_save.0.sum() + 20
  tab.click("Resume")
  wait(4s)
  expect says_it_is_unsaved(tab)
  before = positions(tab)
  wait(4s)
  expect positions(tab) != before

  tab.reload()
  expect (stock(tab), positions(tab)) == last_save
}

test "the notice that storage is full covers no part of the courtyard" {
  set_time_limit(120s)
  tab = open_with_storage_full()
  tab.click("Scatter a handful")
  for (width, height) in [(1280, 800), (1024, 768), (1920, 1080), (390, 800)] {
    tab.resize(width, height)
    notice = tab.bounding_box(css("[role=alert], [role=status]", showing: unsaved_notice))
    parts = tab.bounding_boxes(css("main > header > .row, .courtyard, .panels"))
    expect not parts.any(part => part.overlaps(notice))
  }
}

test "on a phone that notice covers no button, on the page or in About" {
  set_time_limit(120s)
  tab = open_with_storage_full()
  tab.resize(390, 700)
  tab.click("Scatter a handful")
  notice = tab.bounding_box(css(".unsaved"))
  expect not tab.bounding_boxes(css("main button")).any(button => button.overlaps(notice))

  tab.click("About")
  wait(1s)
  over_about = css("dialog .unsaved")
  expect tab.texts(over_about) == [unsaved_notice]
  expect not tab.bounding_boxes(css("dialog button"))
    .any(button => button.overlaps(tab.bounding_box(over_about)))
}

test "what couldn't be saved is saved once there's room, though nothing more has changed" {
  tab = open_with_storage_full()
  tab.click("Scatter a handful")
  wait(7s)
  expect says_it_is_unsaved(tab)
  scattered = stock(tab)

  tab.set_storage_full(false)
  leaves_at_once = each(true, false)
  if not leaves_at_once {
    wait(4s)
    expect not says_it_is_unsaved(tab)
  }

  tab.reload()
  expect stock(tab) == scattered
}

test "a necklace of 500 cases is read, added to and saved whole" {
  set_time_limit(180s)
  start = with_long_necklace(case_count: 500)
  tab = open_saved(start)
  move_to_chromium(tab)
  tab.set_frame_rate(10)
  expect tab.is_visible("500 cases on 39 strands") and stock(tab).sum() == 480

  tab.click("Hurry ×4")
  tab.click("Resume")
  expect becomes_true(30s, () => tab.is_visible("501 cases on 39 strands"))
  expect not says_it_is_unsaved(tab)
  tab.reload()
  expect tab.is_visible("501 cases on 39 strands") and tab.count(css(".pendant")) == 7
  expect stored_courtyard(tab).hoard.necklace[..500] == start.hoard.necklace
}

test "a courtyard that outgrows the browser's limit keeps its last save, and can be started over" {
  set_time_limit(180s)
  start = with_long_necklace(case_count: 500)
  tab = open_saved(start)
  move_to_chromium(tab)
  tab.set_frame_rate(10)
  wait(4s)

  // This leaves too little for another handful.
  fill_storage(tab, 500)
  tab.click("Scatter a handful")
  wait(4s)
  expect says_it_is_unsaved(tab)
  kept = stored_courtyard(tab).hoard
  expect kept.scattered == start.hoard.scattered and kept.necklace == start.hoard.necklace

  start_over(tab)
  wait(4s)
  expect not says_it_is_unsaved(tab) and stored_courtyard(tab).hoard.necklace.is_empty()
}

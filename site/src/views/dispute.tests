// Presses that were meant for the water, when the question of which courtyard to keep gets under
// them.
import json
import test_tabs { BoundingBox, BrowserTab, css, wait }
import ../disputes { open_with_three_unsaved_cases, sides }
import ../keeping { with_bare_cases }
import ../point { Point }
import ../visits { cases_shown, stored_courtyard }

with test_tabs

type Pointer = finger | mouse

const undecided: List<Text> = ["This tab 3 cases", "The other tab 0 cases"]

fn open_on_a_phone() -> BrowserTab {
  tab = open_with_three_unsaved_cases()
  tab.click("Pause")
  tab.resize(390, 664)
  tab
}

fn save_in_another_tab(tab: BrowserTab) {
  tab.store(:local, "courtyard", json.encode(with_bare_cases(0)))
  tab.set_storage_full(false)
}

fn middle(box: BoundingBox) -> Point {
  Point { x: box.x + box.width / 2.0, y: box.y + box.height / 2.0 }
}

// It lands on whatever is at that spot of the screen.
fn press(tab: BrowserTab, pointer: Pointer, spot: Point) {
  surface = css(if sides(tab).is_empty() { "main" } else { "dialog[open]" })
  box = tab.bounding_box(surface)
  match pointer {
    :finger => tab.finger_down(surface, spot.x - box.x, spot.y - box.y)
    :mouse => {
      tab.point_at(surface, spot.x - box.x, spot.y - box.y)
      tab.pointer_down()
    }
  }
}

fn lift(tab: BrowserTab, pointer: Pointer) {
  if pointer == :finger { tab.finger_up() } else { tab.pointer_up() }
}

fn tap(tab: BrowserTab, pointer: Pointer, spot: Point) {
  press(tab, pointer, spot)
  lift(tab, pointer)
}

test "tapping on and on where an answer has appeared decides nothing" {
  set_time_limit(180s)
  pointer = each(Pointer.finger, Pointer.mouse)
  (answer, kept) = each(("Take the other", 0), ("Keep this one", 3))
  tab = open_on_a_phone()
  save_in_another_tab(tab)
  tab.click("Decide later")
  tap(tab, pointer, middle(tab.bounding_box(css(".basin"))))
  for _ in 0..15 {
    wait(333ms)
    tap(tab, pointer, middle(tab.bounding_box(answer)))
    expect sides(tab) == undecided and stored_courtyard(tab) == with_bare_cases(0)
  }

  wait(1500ms)
  tap(tab, pointer, middle(tab.bounding_box(answer)))
  expect cases_shown(tab) == kept and stored_courtyard(tab).hoard.necklace.size == kept
}

test "a finger that was on the water before the question holds it off, and then keys can answer" {
  set_time_limit(120s)
  tab = open_on_a_phone()
  press(tab, :finger, middle(tab.bounding_box(css(".basin"))))
  save_in_another_tab(tab)
  wait(3s)
  expect tab.is_disabled("Take the other") and tab.is_disabled("Keep this one")
  tab.finger_move("Take the other", 20.0, 10.0)
  tab.finger_up()
  expect sides(tab) == undecided

  wait(1500ms)
  for key in ["tab", "enter"] { tab.press(key) }
  expect cases_shown(tab) == 0
}

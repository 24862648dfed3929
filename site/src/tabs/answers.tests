// Presses that were meant for the water, when the question of which courtyard to keep gets under
// them.
import random
import test_tabs { BoundingBox, BrowserTab, css, wait }
import ../helpers/courtyards { with_bare_cases }
import ../helpers/disputes { open_with_three_unsaved_cases, sides }
import ../helpers/saves { store_courtyard, stored_courtyard }
import ../helpers/visits { cases_shown }
import ../point { Point }

with test_tabs

type Pointer = finger | thumb | mouse

const undecided: List<Text> = ["This tab 3 cases", "The other tab 0 cases"]

fn open_on_a_phone() -> BrowserTab {
  tab = open_with_three_unsaved_cases()
  tab.click("Pause")
  tab.resize(390, 664)
  tab
}

fn save_in_another_tab(tab: BrowserTab) {
  store_courtyard(tab, with_bare_cases(0))
  tab.set_storage_full(false)
}

fn middle(box: BoundingBox) -> Point {
  Point { x: box.x + box.width / 2.0, y: box.y + box.height / 2.0 }
}

// It lands on whatever is at that spot of the screen.
fn press(tab: BrowserTab, pointer: Pointer, spot: Point) {
  surface = css(if sides(tab).is_empty() { "main" } else { "dialog[open]" })
  box = tab.bounding_box(surface)
  match pointer {
    :finger | :thumb =>
      tab.finger_down(surface, spot.x - box.x, spot.y - box.y, finger: Int(pointer) + 1)
    :mouse => {
      tab.point_at(surface, spot.x - box.x, spot.y - box.y)
      tab.pointer_down()
    }
  }
}

fn lift(tab: BrowserTab, pointer: Pointer) {
  if pointer == :mouse { tab.pointer_up() } else { tab.finger_up(finger: Int(pointer) + 1) }
}

fn tap(tab: BrowserTab, pointer: Pointer, spot: Point) {
  press(tab, pointer, spot)
  lift(tab, pointer)
}

test "tapping on and on where an answer has appeared decides nothing" {
  set_time_limit(180s)
  pointer = each(Pointer.finger, Pointer.mouse)
  (answer, kept) = each(("Take the other", 0), ("Keep this one", 3))
  tab = open_on_a_phone()
  save_in_another_tab(tab)
  tab.click("Decide later")
  tap(tab, pointer, middle(tab.bounding_box(css(".basin"))))
  for _ in 0..15 {
    wait(333ms)
    tap(tab, pointer, middle(tab.bounding_box(answer)))
    expect sides(tab) == undecided and stored_courtyard(tab) == with_bare_cases(0)
  }

  wait(1500ms)
  tap(tab, pointer, middle(tab.bounding_box(answer)))
  expect cases_shown(tab) == kept and stored_courtyard(tab).hoard.necklace.size == kept
}

test "a finger that was on the water before the question holds it off, and then keys can answer" {
  set_time_limit(120s)
  tab = open_on_a_phone()
  press(tab, :finger, middle(tab.bounding_box(css(".basin"))))
  save_in_another_tab(tab)
  wait(3s)
  expect tab.is_disabled("Take the other") and tab.is_disabled("Keep this one")
  (answer, box) = (middle(tab.bounding_box("Take the other")), tab.bounding_box(css(".dispute")))
  tab.finger_move(css(".dispute"), answer.x - box.x, answer.y - box.y)
  tab.finger_up()
  expect sides(tab) == undecided

  wait(1500ms)
  for key in ["tab", "enter"] { tab.press(key) }
  expect cases_shown(tab) == 0
}

test "however presses come and go, the answers wait for a whole second with none, and no longer" {
  set_time_limit(180s)
  var rng = random.new(each(0..4)), down = Set<Pointer>(), times_offered = 0
  tab = open_on_a_phone()
  water = middle(tab.bounding_box(css(".basin")))
  save_in_another_tab(tab)
  for _ in 0..40 {
    pointer = Pointer.all[rng.below(Pointer.all.size)]
    if down.is_empty() or (not down.has(pointer) and rng.chance(0.4)) {
      press(tab, pointer, water + Point.polar(rng.float() * 150.0, rng.float() * 6.3))
      down.add(pointer)
    } else {
      lifted = if down.has(pointer) { pointer } else { Pointer.all.filter(p => down.has(p))[0] }
      lift(tab, lifted)
      _ = down.swap_remove(lifted)
    }

    // A press may have landed on "Decide later".
    if sides(tab).is_empty() { tab.press_in("Resume", "enter") }
    pause = [50ms, 400ms, 950ms, 1300ms][rng.below(4)]
    wait(pause)
    expect sides(tab) == undecided and stored_courtyard(tab) == with_bare_cases(0)
    is_offered = down.is_empty() and pause > 1s
    for answer in ["Take the other", "Keep this one"] {
      expect tab.is_enabled(answer) == is_offered
    }

    times_offered += Int(is_offered)

    // The next press is for the water, or else lands on a question that has just come back.
    if is_offered or (down.is_empty() and rng.chance(0.3)) {
      tab.press("escape")
      expect sides(tab).is_empty()
      if rng.chance(0.5) { tab.press_in("Resume", "enter") }
    }
  }

  expect times_offered > 0
}

test "a finger still counts as down once the browser has taken it for scrolling" {
  set_time_limit(120s)
  tab = open_on_a_phone()
  save_in_another_tab(tab)
  tab.finger_down(css("dialog[open]"), 100.0, 100.0)
  tab.finger_move(css("dialog[open]"), 100.0, 20.0)
  wait(3s)
  expect tab.is_disabled("Take the other")
  if each("lifted", "interrupted") == "lifted" { tab.finger_up() } else { tab.cancel_touch() }
  wait(1300ms)
  expect tab.is_enabled("Take the other")
}

test "the second doesn't pass while the tab is out of sight" {
  set_time_limit(120s)
  tab = open_with_three_unsaved_cases()
  is_seen_first = each(true, false)
  if not is_seen_first { tab.hide() }
  save_in_another_tab(tab)
  wait(300ms)
  if is_seen_first { tab.hide() }
  wait(5s)
  tab.show()
  wait(950ms)
  expect tab.is_disabled("Take the other")
  wait(350ms)
  expect tab.is_enabled("Take the other")
}

import random
import test_tabs { BrowserTab, css, wait }
import ./helpers/courtyards { with_bare_cases }
import ./helpers/visits { open_paused, open_saved, stock }

with test_tabs

// Points at a place that's given as shares of the basin's width and height.
fn point(tab: BrowserTab, across: F64, down: F64) {
  box = tab.bounding_box(css(".basin"))
  tab.point_at(css(".basin"), box.width * across, box.height * down)
}

fn newest_position(tab: BrowserTab) -> Point {
  transform = tab.attribute(css(".loose use:last-child"), "transform") else panic("no pieces")
  numbers =
    transform.cut(')').0.replace("translate(", "").words().filter_map(word => word.to_float())
  Point { x: numbers[0], y: numbers[1] }
}

test "a handful is twenty of the chosen material, and each is drawn" {
  tab = open_paused()
  var expected = stock(tab)
  tab.click("Coral")
  tab.click("Scatter a handful")
  expected[2] += 20
  expect stock(tab) == expected and tab.count(css(".loose use")) == expected.sum()
}

test "a tap drops a pinch where it's made, and the current takes gold to the middle" {
  set_time_limit(120s)
  tab = open_paused()
  before = stock(tab).sum()
  tab.click("Gold")
  point(tab, 0.75, 0.25)
  tab.pointer_down()
  tab.pointer_up()
  wait(2s)
  expect stock(tab).sum() == before + 5
  expect newest_position(tab).distance_to(Point { x: 118.0, y: -118.0 }) < 18.0
  tab.click("Resume")
  wait(8s)
  expect newest_position(tab).length() < 50.0
}

test "holding pours until the pointer is let go, but not while it's off the water" {
  tab = open_paused()
  before = stock(tab).sum()
  point(tab, 0.5, 0.5)
  tab.pointer_down()
  wait(700ms)
  expect stock(tab).sum() == before + 15
  point(tab, 0.97, 0.5)
  wait(1s)
  tab.pointer_up()
  point(tab, 0.5, 0.5)
  wait(1s)
  expect stock(tab).sum() == before + 15
}

test "a touch that's canceled stops pouring, and a right click never starts" {
  tab = open_paused()
  before = stock(tab).sum()
  tab.right_click(css(".basin"))
  tab.finger_down(css(".basin"), 200.0, 200.0)
  tab.cancel_touch()
  wait(1s)
  expect stock(tab).sum() == before + 5
}

test "a full basin says so and takes no more" {
  set_time_limit(120s)
  tab = open_paused()
  while tab.is_enabled("Scatter a handful") { tab.click("Scatter a handful") }
  tab.click(css(".basin"))
  expect stock(tab).sum() == 500
    and tab.is_visible("The basin is full. Let the larvae use some up.")
}

// Puts a finger down, at this share of the way across the basin's middle.
fn touch(tab: BrowserTab, finger: Int, across: F64) {
  box = tab.bounding_box(css(".basin"))
  tab.finger_down(css(".basin"), box.width * across, box.height / 2.0, finger: finger)
}

// The basin's picture is 472 wide, and a piece falls within 16 of the finger.
fn is_newest_under(tab: BrowserTab, across: F64) -> Bool {
  newest_position(tab).distance_to(Point { x: (across - 0.5) * 472.0 }) < 18.0
}

fn poured_in(tab: BrowserTab, time: Duration) -> Int {
  before = stock(tab).sum()
  wait(time)
  stock(tab).sum() - before
}

test "when either of two fingers lifts, the pour goes on under the other until that lifts too" {
  set_time_limit(120s)
  (lifted, kept, across) = each((2, 1, 0.3), (1, 2, 0.7))
  tab = open_saved(with_bare_cases(0))
  touch(tab, 1, 0.3)
  wait(1s)
  touch(tab, 2, 0.7)
  tab.finger_up(finger: lifted)
  expect poured_in(tab, 2s) == 40 and is_newest_under(tab, across)
  tab.finger_up(finger: kept)
  expect poured_in(tab, 2s) == 0
}

test "however fingers land, slide and lift, it pours just while one is on the water, and under it" {
  set_time_limit(120s)
  var rng = random.new(each(0..4)), fingers = Map<Int, F64>()
  tab = open_saved(with_bare_cases(0))
  off_the_basin = 1.05
  for _ in 0..24 {
    finger = 1 + rng.below(3)
    across = 0.2 + rng.float() * 0.6
    if not fingers.has(finger) {
      fingers[finger] = across
      touch(tab, finger, across)
    } else if rng.chance(0.5) {
      to = if rng.chance(0.5) { off_the_basin } else { across }
      fingers[finger] = to
      box = tab.bounding_box(css(".basin"))
      tab.finger_move(css(".basin"), box.width * to, box.height / 2.0, finger: finger)
    } else {
      _ = fingers.swap_remove(finger)
      tab.finger_up(finger: finger)
    }

    wait(300ms)
    on_the_water = fingers.values().filter(place => place != off_the_basin)
    expect poured_in(tab, 300ms) == if on_the_water.is_empty() { 0 } else { 6 }
    expect on_the_water.is_empty() or on_the_water.any(place => is_newest_under(tab, place))
  }
}

test "a finger that lifts behind a dialog stops pouring" {
  set_time_limit(120s)
  tab = open_saved(with_bare_cases(0))
  touch(tab, 1, 0.3)
  tab.press_in("About", "enter")
  tab.finger_up()
  expect poured_in(tab, 1s) == 0
}

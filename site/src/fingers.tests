// Plays with several fingers at once, on a phone.
import test_tabs { BrowserTab, css }
import ./player { board, chapati, open_on, pixel_of }
import ./strip { Filling }
import ./workday { bowls }

with test_tabs

fn open_phone(address: Str) -> BrowserTab { open_on((390, 800), address, true) }

fn touch_bowl(tab: BrowserTab, filling: Filling, finger: Int) {
  tab.finger_down("Lay {filling.name}", 15.0 + 10.0 * F64(finger), 25.0, finger: finger)
}

// Fingers keep to a line across the bread that's clear of a whole strip's handles.
fn touch_bread(tab: BrowserTab, x: Int, finger: Int) {
  (left, top) = pixel_of(tab, x, 60)
  tab.finger_down(css(board), left, top, finger: finger)
}

fn slide_to(tab: BrowserTab, x: Int, finger: Int) {
  (left, top) = pixel_of(tab, x, 60)
  tab.finger_move(css(board), left, top, finger: finger)
}

fn one_egg_at(x: Int) -> Text {
  "A chapati with egg, 44 wide, crossing A at {x}, B at {x}, C at {x}"
}

test "five faults, case 1: a tap on a bowl in the middle of a drag does nothing" {
  set_time_limit(120s)
  address = each("/?day", "/")
  tab = open_phone(address)
  touch_bowl(tab, :egg, 1)
  slide_to(tab, 200, 1)
  touch_bowl(tab, each(Filling.egg, Filling.tomato), 2)
  tab.finger_up(finger: 2)
  tab.finger_up(finger: 1)
  expect chapati(tab) == one_egg_at(200)
  if address == "/?day" { expect bowls(tab) == "153 g, 240 g, 517 g" }

  touch_bread(tab, 200, 1)
  slide_to(tab, 400, 1)
  tab.finger_up(finger: 1)
  expect chapati(tab) == one_egg_at(400)
  tab.reload()
  expect chapati(tab) == one_egg_at(400)
}

test "five faults, case 2: nor does a finger that stays on the bowl" {
  set_time_limit(120s)
  tab = open_phone("/?day")
  touch_bowl(tab, :egg, 1)
  slide_to(tab, 200, 1)
  touch_bowl(tab, :egg, 2)
  slide_to(tab, 260, 1)
  for finger in each([1, 2], [2, 1]) { tab.finger_up(finger: finger) }
  expect chapati(tab) == one_egg_at(260)
  tab.reload()
  expect chapati(tab) == one_egg_at(260)
}

// Plays with several fingers at once, on a phone.
import random
import test_tabs { BrowserTab, css }
import ./player { board, chapati, open_on, pixel_of }
import ./strip { Filling }
import ./workday { bowls }

with test_tabs

fn open_phone(address: Str) -> BrowserTab { open_on((390, 800), address, true) }

fn touch_bowl(tab: BrowserTab, filling: Filling, finger: Int) {
  tab.finger_down("Lay {filling.name}", 15.0 + 10.0 * F64(finger), 25.0, finger: finger)
}

// Fingers keep to a line across the bread that's clear of a whole strip's handles.
fn touch_bread(tab: BrowserTab, x: Int, finger: Int) {
  (left, top) = pixel_of(tab, x, 60)
  tab.finger_down(css(board), left, top, finger: finger)
}

fn slide_to(tab: BrowserTab, x: Int, finger: Int) {
  (left, top) = pixel_of(tab, x, 60)
  tab.finger_move(css(board), left, top, finger: finger)
}

fn one_egg_at(x: Int) -> Text {
  "A chapati with egg, 44 wide, crossing A at {x}, B at {x}, C at {x}"
}

test "a tap on a bowl in the middle of a drag does nothing" {
  set_time_limit(120s)
  address = each("/?day", "/")
  tab = open_phone(address)
  touch_bowl(tab, :egg, 1)
  slide_to(tab, 200, 1)
  touch_bowl(tab, each(Filling.egg, Filling.tomato), 2)
  tab.finger_up(finger: 2)
  tab.finger_up(finger: 1)
  expect chapati(tab) == one_egg_at(200)
  if address == "/?day" { expect bowls(tab) == "153 g, 240 g, 517 g" }

  touch_bread(tab, 200, 1)
  slide_to(tab, 400, 1)
  tab.finger_up(finger: 1)
  expect chapati(tab) == one_egg_at(400)
  tab.reload()
  expect chapati(tab) == one_egg_at(400)
}

test "a second finger that stays on a bowl in the middle of a drag does nothing" {
  set_time_limit(120s)
  tab = open_phone("/?day")
  touch_bowl(tab, :egg, 1)
  slide_to(tab, 200, 1)
  touch_bowl(tab, :egg, 2)
  slide_to(tab, 260, 1)
  for finger in each([1, 2], [2, 1]) { tab.finger_up(finger: finger) }
  expect chapati(tab) == one_egg_at(260)
  tab.reload()
  expect chapati(tab) == one_egg_at(260)
}

test "a mouse's click on a bowl does nothing if it began or ended during a finger's drag" {
  set_time_limit(120s)
  tab = open_phone("/")
  tab.tap("Lay egg")
  tab.hover("Lay tomato")
  is_mouse_first = each(true, false)
  if is_mouse_first { tab.pointer_down() }
  touch_bread(tab, 110, 1)
  slide_to(tab, 200, 1)
  if is_mouse_first { tab.pointer_up() } else { tab.pointer_down() }
  slide_to(tab, 260, 1)
  tab.finger_up()
  if not is_mouse_first { tab.pointer_up() }
  expect chapati(tab) == one_egg_at(260)
}

test "a drag that's let go under a dialog is over, and is saved" {
  set_time_limit(120s)
  tab = open_phone("/")
  touch_bowl(tab, :egg, 1)
  slide_to(tab, 200, 1)
  tab.press_in("How to play", "enter")
  tab.finger_up()
  tab.reload()
  expect chapati(tab) == one_egg_at(200)
}

// Where the strip that was laid last crosses knife C.
fn last_strip_at(tab: BrowserTab) -> Int {
  (_, some(x)) = chapati(tab).cut_last(' ') else panic("the board says nothing")
  x.to_int() else panic("the chapati is bare")
}

// Three fingers touch, slide and lift at random. The first whose slide changes the chapati is
// dragging a strip until it's lifted, and meanwhile no other may change anything.
fn fumble(tab: BrowserTab, edit rng: random.Rng) {
  var down = Set<Int>(), holder: Int? = none
  for _ in 0..14 {
    (finger, before) = (rng.between(1, 3), chapati(tab))
    is_shut_out = holder is not none and holder != finger
    if not down.has(finger) {
      if rng.chance(0.7) {
        touch_bowl(tab, Filling.all[rng.below(2)], finger)
      } else {
        touch_bread(tab, if rng.chance(0.5) { last_strip_at(tab) } else { 630 }, finger)
      }

      down.add(finger)
    } else if rng.chance(0.6) {
      slide_to(tab, rng.between(100, 500), finger)
      if holder == finger { expect chapati(tab).count(";") == before.count(";") }
      if holder is none and chapati(tab) != before { holder = finger }
    } else {
      tab.finger_up(finger: finger)
      _ = down.swap_remove(finger)
      if holder == finger { holder = none }
    }

    if is_shut_out { expect chapati(tab) == before }
  }

  if not down.is_empty() and rng.chance(0.2) { return tab.cancel_touch() }
  for finger in down { tab.finger_up(finger: finger) }
}

test "whatever three fingers did, once they're lifted the bread answers and what shows is saved" {
  set_time_limit(180s)
  seed = each(0..4)
  var rng = random.new(seed)
  tab = open_phone(if seed % 2 == 0 { "/?day" } else { "/" })
  for round in 0..6 {
    tab.tap("Lay egg")
    fumble(tab, edit rng)

    // A drag saves the chapati and a reload frees the bread, so each has its turn at going first.
    if round % 2 == 0 {
      from = last_strip_at(tab)
      to = if from < 300 { from + 100 } else { from - 100 }
      touch_bread(tab, from, 1)
      slide_to(tab, to, 1)
      tab.finger_up()
      expect last_strip_at(tab) == to
    }

    seen = chapati(tab)
    tab.reload()
    expect chapati(tab) == seen
    tab.tap("Start over")
  }
}

import test_tabs { BrowserTab, open_tab, role }
import ./menu { Dish }
import ./player { chapati, choose, drag, point_to, press_times, roll, verdict }
import ./queue { DayNumber, spots_on }
import ./scatter { Scatter }
import ./strip { Strip, fresh }

with test_tabs

fn with_egg() -> BrowserTab {
  tab = open_tab("/")
  tab.click("Lay egg")
  tab
}

test "each tool does what it says, by its button or its key" {
  (label, key, lies) = each(
    ("Slide left", "left", "44 wide, crossing A at 107, B at 107, C at 107"),
    ("Slide right", "right", "44 wide, crossing A at 113, B at 113, C at 113"),
    ("Narrower", "down", "40 wide, crossing A at 110, B at 110, C at 110"),
    ("Wider", "up", "48 wide, crossing A at 110, B at 110, C at 110"),
    ("Turn left", ",", "44 wide, crossing A at 107, B at 110, C at 112"),
    ("Turn right", ".", "44 wide, crossing A at 112, B at 110, C at 107"),
    ("Trim the top", "[", "44 wide, crossing B at 110, C at 110"),
    ("Trim the bottom", "]", "44 wide, crossing A at 110, B at 110"),
  )
  tab = with_egg()
  tab.click(label)
  expect chapati(tab) == "A chapati with egg, {lies}"
  tab.click("Undo")
  tab.press(key)
  expect chapati(tab) == "A chapati with egg, {lies}"
}

test "each fine key moves just what it says" {
  tab = open_tab("/")
  choose(tab, "Cook's own")
  for key in ["e", "[", "]"] { tab.press(key) }
  for (key, code) in [
    ("-", "e42-110-75-110-145"), ("=", "e46-110-75-110-145"),
    ("w", "e44-110-74-110-145"), ("s", "e44-110-76-110-145"),
    ("a", "e44-109-75-110-145"), ("d", "e44-111-75-110-145"),
    ("i", "e44-110-75-110-144"), ("k", "e44-110-75-110-146"),
    ("j", "e44-110-75-109-145"), ("l", "e44-110-75-111-145"),
  ] {
    tab.press(key)
    expect tab.value("Link to this order").ends_with("?order={code}")
    tab.press("ctrl+z")
  }
}

test "a tool is dimmed until it would do something" {
  tab = open_tab("/")
  expect tab.is_disabled("Wider") and tab.is_disabled("Undo") and tab.is_disabled("Start over")
  tab.press("t")
  expect tab.is_enabled("Wider") and tab.is_enabled("Undo") and tab.is_disabled("Full length")
  tab.press("[")
  expect tab.is_enabled("Full length")
  tab.press("escape")
  expect tab.is_disabled("Wider")
}

test "taking a strip off and starting over can be undone" {
  tab = with_egg()
  tab.press("c")
  both = chapati(tab)
  tab.press("n")
  tab.press(each("delete", "backspace"))
  expect chapati(tab) == "A chapati with cabbage, 30 wide, crossing A at 172, B at 172, C at 172"
  tab.click("Start over")
  expect chapati(tab) == "A bare chapati"
  tab.click("Undo")
  tab.press("ctrl+z")
  expect chapati(tab) == both
}

test "Redo brings back what was undone, by its button or its key, until something else is laid" {
  egg = "A chapati with egg, 44 wide, crossing A at 110, B at 110, C at 110"
  tab = open_tab("/")
  for key in ["e", "t"] { tab.press(key) }
  for _ in 0..2 { tab.click("Undo") }
  expect chapati(tab) == "A bare chapati"
  tab.click("Redo")
  expect chapati(tab) == egg
  tab.press("ctrl+shift+z")
  expect chapati(tab) == "{egg}; tomato, 24 wide, crossing A at 172, B at 172, C at 172"

  tab.click("Undo")
  expect tab.is_enabled("Redo")
  tab.press("c")
  with_cabbage = "{egg}; cabbage, 30 wide, crossing A at 172, B at 172, C at 172"
  expect chapati(tab) == with_cabbage and tab.is_disabled("Redo")
  tab.press("ctrl+shift+z")
  expect chapati(tab) == with_cabbage
}

test "Escape in the middle of a drag puts the strip back, and it stays there" {
  tab = with_egg()
  before = chapati(tab)
  point_to(tab, 110, 70)
  tab.pointer_down()
  point_to(tab, 300, 70)
  expect chapati(tab) != before
  tab.press("escape")
  point_to(tab, 400, 70)
  tab.pointer_up()
  expect chapati(tab) == before
}

test "keys leave the chapati alone while the help is open" {
  tab = open_tab("/")
  tab.click("How to play")
  tab.press("t")
  expect tab.is_visible(role(:dialog, "How to play"))
  tab.click("Back to the stall")
  expect chapati(tab) == "A bare chapati"
}

test "each hint outlines one more strip, and following them all makes a perfect roll" {
  tab = open_tab("/")
  tab.click("Hint")
  expect chapati(tab)
    == "A bare chapati. Hint: cabbage, 76 wide, crossing A at 159, B at 159, C at 159"
  tab.click("Hint")
  tab.press("h")
  expect tab.is_disabled(role(:button, "Hint"))

  tab.click("Lay cabbage")
  drag(tab, (110, 70), (159, 70))
  drag(tab, (180, 110), (203, 110))
  tab.click("Lay tomato")
  drag(tab, (237, 70), (228, 70))
  tab.click("Lay tomato")
  drag(tab, (280, 70), (275, 70))
  roll(tab)
  expect verdict(tab)[0] == "100% match"

  tab.click("Next customer")
  expect chapati(tab) == "A bare chapati"
}

test "a friend's short slant at the bread's edge can be rolled with the keys alone" {
  tab = open_tab("/?order=c20-100-10-100-210_t12-16-40-86-110")
  tab.press("c")
  for (key, times) in [("down", 5), ("up", 2), ("shift+left", 2), ("right", 10)] {
    press_times(tab, key, times)
  }

  // The tomato is laid at 150, trimmed and slanted there, and then slid to the edge.
  tab.press("t")
  for (key, times) in [("down", 3), ("]", 1), ("s", 30), ("i", 35), ("l", 70), ("shift+left", 7)] {
    press_times(tab, key, times)
  }

  for key in ["d", "l", "d", "l", "r"] { tab.press(key) }
  tab.press_in("Skip", "enter")
  expect verdict(tab)[0] == "100% match"
}

fn steps_apart(strip: Strip, other: Strip) -> Int {
  (strip.width - other.width).abs()
    + (strip.top_x - other.top_x).abs()
    + (strip.top_y - other.top_y).abs()
    + (strip.bottom_x - other.bottom_x).abs()
    + (strip.bottom_y - other.bottom_y).abs()
}

// Shapes a strip clear of the bread's edges, by whichever key helps most, and slides it into place.
fn laid_by_keys(wanted: Strip) -> Strip {
  slides = ((wanted.top_x + wanted.bottom_x) / 2 - 308) / 3
  shape = wanted.moved(-3 * slides, 0)
  tweaks = Command.all.filter(command => not command.keys.is_empty()).filter_map(tweak_of)
  var strip = fresh(wanted.filling, 308)
  loop {
    next =
      tweaks.map(tweak => tweaked(strip, tweak)).min_by(it => steps_apart(it, shape)) else break
    if steps_apart(next, shape) >= steps_apart(strip, shape) { break }
    strip = next
  }

  slide = tweak_of(if slides < 0 { :left } else { :right }) else panic("it isn't a tweak")
  for _ in 0..slides.abs() { strip = tweaked(strip, slide) }
  strip
}

test "the keys can lay every recipe on the menu exactly" (dish: Dish) {
  expect dish.order().recipe.map(laid_by_keys) == dish.order().recipe
}

test "the keys can lay each day's passer-by's recipe exactly" (day: DayNumber) {
  recipe = spots_on(day)[4].order().recipe
  expect recipe.map(laid_by_keys) == recipe
}

test "the keys can lay any strip that the pointer can" (scatter: Scatter) {
  // Pulling a side moves both, so the pointer only makes even widths.
  strip = Scatter { ..scatter, width: scatter.width / 2 * 2 }.strip()
  expect laid_by_keys(strip) == strip
}

import test_tabs { BrowserTab, css, open_blank_tab, open_tab }
import ./player { board, chapati, drag, food_on_board, pixel_of, point_to }
import ./slice { cut }

with test_tabs

test "a strip is laid from its bowl, then slid, widened, turned and trimmed" {
  tab = open_tab("/")
  expect chapati(tab) == "A bare chapati"
  tab.click("Lay cabbage")
  expect chapati(tab) == "A chapati with cabbage, 30 wide, crossing A at 110, B at 110, C at 110"
  expect food_on_board(tab, 110, 70) == "cabbage"

  drag(tab, (110, 70), (300, 70))
  drag(tab, (321, 110), (331, 110))
  drag(tab, (300, 210), (360, 130))
  expect chapati(tab) == "A chapati with cabbage, 50 wide, crossing A at 315, B at 350"

  places = [(110, 70), (330, 70), (290, 70), (360, 170)]
  foods = places.map(((x, y)) => food_on_board(tab, x, y))
  expect foods == ["bread", "cabbage", "bread", "bread"]
}

test "dragging from a bowl lays one strip, where it's dropped" {
  tab = open_tab("/")
  tab.hover("Lay tomato")
  tab.pointer_down()
  point_to(tab, 200, 200)
  point_to(tab, 400, 100)
  tab.pointer_up()
  point_to(tab, 500, 100)
  expect chapati(tab) == "A chapati with tomato, 24 wide, crossing A at 400, B at 400, C at 400"

  tab.press_in("Lay tomato", "enter")
  expect chapati(tab).ends_with("; tomato, 24 wide, crossing A at 452, B at 452, C at 452")
}

test "a second finger doesn't take over a drag, and a canceled touch puts the strip back" {
  tab = open_blank_tab()
  tab.add_touch_screen()
  tab.visit("/")
  tab.tap("Lay egg")
  before = chapati(tab)

  (x, y) = pixel_of(tab, 110, 70)
  (far_x, _) = pixel_of(tab, 210, 70)
  tab.finger_down(css(board), x, y)
  tab.finger_down(css(board), 600.0, y, finger: 2)
  tab.finger_move(css(board), 700.0, y, finger: 2)
  tab.finger_up(finger: 2)
  expect chapati(tab) == before

  tab.finger_move(css(board), far_x, y)
  expect chapati(tab) == "A chapati with egg, 44 wide, crossing A at 210, B at 210, C at 210"
  tab.cancel_touch()
  expect chapati(tab) == before
}

test "the bowls are put away when the chapati is full" {
  tab = open_tab("/")
  for _ in 0..11 { tab.click("Lay tomato") }
  expect not tab.is_visible("That's all a chapati will hold.")
  tab.click("Lay tomato")
  expect tab.is_visible("That's all a chapati will hold.")
  expect tab.is_disabled("Lay egg") and tab.is_disabled("Lay tomato")
}

// Whether there's a ▲ at this step of a knife's line.
fn is_marked(tab: BrowserTab, x: Int, knife: Knife) -> Bool {
  (left, top) = pixel_of(tab, x, knife.y - 2)
  tab.color_at(css(board), left, top).r < 150
}

test "a thick filling moves the later marks, on just the lines that it crosses" {
  // The first order is shown turned by 60 degrees.
  bare = cut([], :b).steps_at_top(60)
  tab = open_tab("/")
  expect Knife.all.all(knife => bare.all(x => is_marked(tab, x, knife)))

  tab.click("Lay tomato")
  tab.click("Trim the top")
  expect Knife.all.map(knife => is_marked(tab, bare[0], knife)) == [true, true, true]
  expect Knife.all.map(knife => is_marked(tab, bare[3], knife)) == [true, false, false]
}

test "a hint tints the bread where its strip should go" {
  tab = open_tab("/")
  (left, top) = pixel_of(tab, 159, 70)
  before = tab.color_at(css(board), left, top)
  tab.click("Hint")
  expect tab.color_at(css(board), left, top).r < before.r - 25
}

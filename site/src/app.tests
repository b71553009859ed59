import test_tabs { css, open_tab, wait }
import ./player { food_on_board, roll }

with test_tabs

test "the order, the bread and the button are in view together on common screens" {
  (width, height) = each((390, 780), (1366, 650), (1920, 950))
  tab = open_tab("/")
  tab.click("Lay tomato")
  tab.resize(width, height)
  wait(1s)
  button = tab.bounding_box("Roll it!")
  expect button.y + button.height <= F64(height)
  expect not tab.overflows_horizontally(css("html"))

  // Resizing a canvas wipes it, so this checks that it's been painted again.
  expect food_on_board(tab, 300, 75) == "bread"
  roll(tab)
  expect not tab.overflows_horizontally(css("html"))
}

test "clicking and typing at random breaks nothing" {
  set_time_limit(180s)
  tab = open_tab("/")
  tab.set_frame_rate(2)
  tab.run_random_steps(120)
}

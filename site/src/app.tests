import json
import test_tabs { css, open_tab, wait }
import ./link { order_from }
import ./notebook { Notebook }
import ./player { food_on_board, roll }

with test_tabs

test "the order, the bread and the button are in view together on common screens" {
  (width, height) = each((390, 780), (1366, 650), (1920, 950))
  tab = open_tab("/")
  tab.click("Lay tomato")
  tab.resize(width, height)
  wait(1s)
  button = tab.bounding_box("Roll it!")
  expect button.y + button.height <= F64(height)
  expect not tab.overflows_horizontally(css("html"))

  // Resizing a canvas wipes it, so this checks that it's been painted again.
  expect food_on_board(tab, 300, 75) == "bread"
  roll(tab)
  expect not tab.overflows_horizontally(css("html"))
}

test "clicking and typing at random breaks nothing" {
  set_time_limit(180s)
  tab = open_tab("/")
  tab.set_frame_rate(2)
  tab.run_random_steps(120)
}

test "the heaviest order that a link can hold is judged" {
  set_time_limit(120s)
  code = List.filled_by(12, i => "e160-{120 + i * 15}-10-{320 + i * 15}-210").join("_")
  tab = open_tab("/?order={code}")
  order = order_from(code) else panic("the order can't be rolled")
  var notebook = Notebook()
  notebook.keep_draft(:off_menu(order), order.recipe)
  tab.store(:local, "notebook", json.encode(notebook))
  tab.reload()
  tab.press("n")
  tab.press("left")
  tab.press("ctrl+z")
  roll(tab)
  expect tab.texts(css(".scores li")) == ["A 100%", "B 100%", "C 100%"]
}

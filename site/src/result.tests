import test_tabs { css, open_tab, role, wait }
import ./layout { Layout }
import ./link { linked }
import ./notebook { with_best }
import ./player {
  board, chapati, drag, food_on_board, heading, lay_smile, pixel_of, point_to, roll, scores, served,
  store_notebook, verdict,
}
import ./strip { fitted, straight }

with test_tabs

test "a roll plays out by itself, and the verdict waits for its end" {
  tab = open_tab("/")
  tab.set_frame_rate(5)
  tab.click("Lay egg")
  tab.click("Roll it!")
  wait(4s)
  expect tab.is_visible("Rolling and slicing…") and tab.count(css(".scores li")) == 0
  wait(2s)
  expect scores(tab) == ["A 0%", "B 0%", "C 0%"]
  expect tab.is_visible(role(:img, "0 of 3 stars"))
  expect verdict(tab) == ["0% match", "Eh! That's somebody else's. Slice A shouldn't have any egg."]
}

test "a smile that's laid by hand earns three stars, and is on the plates" {
  set_time_limit(120s)
  tab = open_tab("/")
  lay_smile(tab)
  roll(tab)
  expect tab.is_visible(role(:img, "3 of 3 stars"))
  expect verdict(tab)[1] == "Webale nnyo! That's the one."
  for x in [80, 320, 560] {
    foods = [(-42, 70), (0, 70), (45, 66), (0, 156)].map(((dx, y)) => food_on_board(tab, x + dx, y))
    expect foods == ["tomato", "bread", "tomato", "cabbage"]
  }
}

test "an eye that's missing from one slice costs that slice a third" {
  tab = open_tab("/")
  lay_smile(tab)
  tab.click("Trim the bottom")
  roll(tab)
  expect scores(tab) == ["A 99%", "B 99%", "C 66%"]
  expect tab.is_visible(role(:img, "1 of 3 stars"))
  expect verdict(tab) == [
    "66% match",
    "I can see it, if I squint. Slice C should have 2 pieces of tomato, and has 1.",
  ]
}

test "a paw with no toes is told so, and doesn't take away the stars that were saved" {
  toeless: Layout = [straight(:tomato, 60, 150), straight(:tomato, 110, 258)]
  tab = served(:dish(:paw), toeless, notebook: with_best([(:paw, 99)]))
  expect scores(tab) == ["A 91%", "B 91%", "C 91%"]
  expect tab.count(css(".scores .is-good")) == 0
  expect tab.attribute(css(".verdict .stars"), "aria-label") == "2 of 3 stars"
  expect verdict(tab)
    == ["91% match", "So close, nearly there! Slice A should have 5 pieces of tomato, and has 2."]

  tab.click("Menu")
  expect tab.is_visible("Lion's paw, 3 of 3 stars") and tab.texts(css(".record small")) == ["99%"]
}

test "a lopsided smile is told of the eye that's earlier on the bread, whichever was laid first" {
  var layout: Layout = [
    straight(:cabbage, 76, 159),
    straight(:tomato, 12, 275),
    straight(:tomato, 48, 228),
  ]
  if each(false, true) { layout.reverse() }
  tab = served(:dish(:smile), layout)
  expect scores(tab) == ["A 91%", "B 91%", "C 91%"]
  expect tab.attribute(css(".verdict .stars"), "aria-label") == "2 of 3 stars"
  expect verdict(tab)
    == ["91% match", "So close, nearly there! A piece of tomato in slice A is too big."]
}

test "an eye is only remarked on when it's over the limit, either way" {
  (width, said) = each(
    (36, "Webale nnyo! That's the one."),
    (38, "So close, nearly there! A piece of tomato in slice A is too big."),
    (16, "Webale nnyo! That's the one."),
    (14, "So close, nearly there! A piece of tomato in slice A is too small."),
  )
  var layout = Dish.smile.order().recipe
  layout[2] = layout[2].with_width(width)
  expect verdict(served(:dish(:smile), layout))[1] == said
}

test "a sun with a fat ray is told so, and keeps the best score that it once got" {
  var layout = Dish.sun.order().recipe
  layout[4] = straight(:egg, 40, 386)
  tab = served(:dish(:sun), layout, notebook: with_best([(:sun, 96)]))
  expect tab.attribute(css(".verdict .stars"), "aria-label") == "2 of 3 stars"
  expect verdict(tab)
    == ["91% match", "So close, nearly there! A piece of egg in slice A is too big."]

  tab.click("Menu")
  expect tab.is_visible("Equator sun, 3 of 3 stars") and tab.texts(css(".record small")) == ["96%"]
}

test "a link's customer names the slice whose piece is too big" {
  order = linked("c60-100-10-100-210_t24-300-80-300-140")
  layout: Layout = [straight(:cabbage, 60, 100), fitted(:tomato, 28, (270, 80), (330, 140))]
  tab = served(:off_menu(order), layout)
  expect scores(tab) == ["A 100%", "B 91%", "C 100%"]
  expect verdict(tab)[1] == "So close, nearly there! A piece of tomato in slice B is too big."
}

test "a smile with one eye is told to count them" {
  tab = served(:dish(:smile), Dish.smile.order().recipe[..2].list())
  expect tab.attribute(css(".verdict .stars"), "aria-label") == "1 of 3 stars"
  expect verdict(tab) == [
    "66% match",
    "I can see it, if I squint. Slice A should have 2 pieces of tomato, and has 1.",
  ]
}

test "an eye that's too big and far out of place is sent to the dotted lines" {
  var layout = Dish.smile.order().recipe
  layout[2] = straight(:tomato, 48, 400)
  expect verdict(served(:dish(:smile), layout))[1]
    == "I can see it, if I squint. Compare slice A with the dotted lines."
}

test "a bare chapati isn't rolled" {
  tab = open_tab("/")
  tab.press("r")
  expect tab.is_disabled("Roll it!")
}

test "a rolled chapati can't be changed, and unrolls as it was" {
  tab = open_tab("/")
  tab.click("Lay egg")
  before = chapati(tab)
  tab.click("Roll it!")
  for key in ["t", "n", "right", "ctrl+z", "r"] { tab.press(key) }
  tab.click("Skip")
  drag(tab, (110, 70), (300, 70))
  tab.click("Unroll")
  expect chapati(tab) == before and tab.is_focused("Roll it!")
}

test "rolling in the middle of a drag ends the drag" {
  tab = open_tab("/")
  tab.click("Lay egg")
  point_to(tab, 110, 70)
  tab.pointer_down()
  point_to(tab, 200, 70)
  tab.press("r")
  point_to(tab, 300, 70)
  tab.pointer_up()
  tab.click("Skip")
  tab.click("Unroll")
  point_to(tab, 400, 70)
  expect chapati(tab) == "A chapati with egg, 44 wide, crossing A at 200, B at 200, C at 200"
}

test "someone who asks for less motion gets the verdict at once" {
  tab = open_tab("/")
  tab.set_reduced_motion(true)
  tab.click("Lay egg")
  tab.click("Roll it!")
  expect tab.is_visible("Unroll")
}

test "a face that's rolled upside down is turned the right way up on its plate" {
  tab = open_tab("/")
  for key in ["c", "t", "t"] { tab.press(key) }
  expect tab.name_of(css(".slate figure:first-child canvas")).contains("cabbage at 1 o'clock")
  roll(tab)
  expect food_on_board(tab, 312, 146) == "cabbage"
  expect tab.is_visible(role(:img, "1 of 3 stars"))
}

test "each plate has its own slice" {
  set_time_limit(120s)
  tab = open_tab("/")
  lay_smile(tab)
  tab.click("Trim the bottom")
  roll(tab)
  expect [80, 320, 560].map(x => food_on_board(tab, x + 45, 66) == "tomato") == [true, true, false]
}

test "an eye that was left out is outlined in blue on the plate" {
  set_time_limit(120s)
  tab = open_tab("/")
  tab.click("Lay cabbage")
  roll(tab)

  // These steps run diagonally through the left eye, and so cross its dotted line twice.
  colors = List.filled_by(56, i => {
    (left, top) = pixel_of(tab, 256 + i, 46 + i)
    tab.color_at(css(board), left, top)
  })

  expect colors.any(color => color.r < 80 and color.b > color.r + 40)
}

test "the last of the menu's stars is cheered, and then passers-by keep coming" {
  notebook = with_best(Dish.all[1..].map(dish => (dish, 100)))
  tab = open_tab("/")
  store_notebook(tab, notebook)
  lay_smile(tab)
  roll(tab)
  expect verdict(tab)[2] == "You've mastered the whole menu. All Kampala is queuing!"
  expect tab.texts(css(".total")) == ["★ 36 / 36"]
  tab.click("Next customer")
  expect heading(tab) == "Off the menu for a passer-by"
}

import test_tabs { css, open_tab }
import ./player { choose, food_of }

with test_tabs

test "the ticket shows each slice of an order that changes along the roll" {
  tab = open_tab("/")
  choose(tab, "The wink")
  pictures = [1, 2, 3].map(knife => css(".ticket figure:nth-child({knife}) canvas"))
  size = tab.bounding_box(pictures[0]).width
  right_eyes = pictures.map(picture => food_of(tab.color_at(picture, size * 0.66, size * 0.31)))
  expect right_eyes == ["tomato", "tomato", "egg"]
  expect tab.name_of(pictures[2])
    == "Ordered slice C: cabbage at 6 o'clock in turn 3, tomato at 11 o'clock in turn 3, "
      + "egg at 1 o'clock in turn 4"
}

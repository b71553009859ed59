import test_tabs { BrowserTab, css, open_tab }
import ./player { drag, food_of }

with test_tabs

fn sketch(knife: Int) -> Text { css(".slate figure:nth-child({knife}) canvas") }

fn sketched(tab: BrowserTab) -> List<Text> {
  [1, 2, 3].map(knife => tab.name_of(sketch(knife)).cut_text(": ").1 else "")
}

test "the sketch follows the chapati, slice by slice" {
  tab = open_tab("/")
  expect sketched(tab) == ["bare bread", "bare bread", "bare bread"]
  tab.click("Lay tomato")
  tab.click("Trim the top")
  tomato = "tomato at 1 o'clock in turn 2"
  expect sketched(tab) == ["bare bread", tomato, tomato]
}

test "the sketch paints a filling where the order has it" {
  tab = open_tab("/")
  tab.click("Lay cabbage")
  drag(tab, (110, 70), (159, 70))
  drag(tab, (180, 110), (203, 110))
  for picture in [sketch(2), css(".ticket figure:nth-child(2) canvas")] {
    size = tab.bounding_box(picture).width
    foods = [0.3, 0.7].map(down => food_of(tab.color_at(picture, size * 0.48, size * down)))
    expect foods[0] != "cabbage" and foods[1] == "cabbage"
  }
}

test "the sketch can be hidden" {
  tab = open_tab("/")
  expect tab.count(css(".slate canvas")) == 3
  tab.click("Show")
  expect tab.count(css(".slate canvas")) == 0
}

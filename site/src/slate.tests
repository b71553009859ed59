import test_tabs { BrowserTab, css, open_tab }
import ./player { food_of, lay_smile, sketches }

with test_tabs

fn sketch(knife: Int) -> Text { css(".slate figure:nth-child({knife}) canvas") }

fn sketched(tab: BrowserTab) -> List<Text> {
  [1, 2, 3].map(knife => tab.name_of(sketch(knife)).cut_text(": ").1 else "")
}

test "the sketch follows the chapati, slice by slice" {
  tab = open_tab("/")
  expect sketched(tab) == ["bare bread", "bare bread", "bare bread"]
  tab.click("Lay tomato")
  tab.click("Trim the top")
  tomato = "tomato at 1 o'clock in turn 2"
  expect sketched(tab) == ["bare bread", tomato, tomato]
}

test "the sketch paints each filling where the order has it" {
  set_time_limit(120s)
  tab = open_tab("/")
  lay_smile(tab)
  for picture in [sketch(2), css(".ticket figure:nth-child(2) canvas")] {
    size = tab.bounding_box(picture).width
    places = [(0.35, 0.34), (0.68, 0.31), (0.48, 0.7), (0.48, 0.3)]
    foods = places.map(((x, y)) => food_of(tab.color_at(picture, size * x, size * y)))
    expect foods[..3] == ["tomato", "tomato", "cabbage"] and foods[3] is "bread" | "nothing"
  }
}

test "the sketch can be hidden" {
  tab = open_tab("/")
  expect sketches(tab) == 3
  tab.click("Show")
  expect sketches(tab) == 0
}

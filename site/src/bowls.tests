import test_tabs { BrowserTab, css, open_tab }
import ./menu { Dish }
import ./player { chapati, choose, drag, point_to, roll, verdict }
import ./strip { straight }
import ./workday { bowls, lay, lay_recipe, open_day, open_day_at, saved_day, takings }

with test_tabs

test "outside a day, the bowls have no stock" {
  tab = open_tab("/")
  expect bowls(tab) == "" and tab.texts(css(".bowl small")) == ["thin", "thick", "medium"]
}

test "each bowl shows what this chapati would leave" {
  tab = open_day()
  expect bowls(tab) == "197 g, 240 g, 517 g"
  tab.click("Lay tomato")
  drag(tab, (110, 70), (228, 70))
  expect chapati(tab) == "A chapati with tomato, 24 wide, crossing A at 228, B at 228, C at 228"
  expect bowls(tab) == "197 g, 216 g, 517 g"
  tab.click("Take off")
  expect bowls(tab) == "197 g, 240 g, 517 g"
}

// Whether there's tomato near the top, the middle and the bottom of its bowl.
fn tomato_in_bowl(tab: BrowserTab) -> List<Bool> {
  bowl = css(".bowl:nth-child(2) canvas")
  size = tab.bounding_box(bowl).width
  [0.2, 0.45, 0.8].map(y => {
    color = tab.color_at(bowl, size * 0.5, size * y)
    color.r > color.b + 50
  })
}

test "a bowl visibly empties" {
  tab = open_day()
  expect tomato_in_bowl(tab) == [true, true, true]
  lay(tab, [straight(:tomato, 80, 100)])
  expect tomato_in_bowl(tab) == [false, true, true]
  lay(tab, [straight(:tomato, 160, 100)])
  expect tomato_in_bowl(tab) == [false, false, true]
  lay(tab, [straight(:tomato, 160, 100), straight(:tomato, 160, 400)])
  expect tomato_in_bowl(tab) == [false, false, false]
}

fn refusal(tab: BrowserTab) -> Text { tab.texts(css(".refusal")).join("") }

test "a roll that needs too much is refused, and one that needs the last gram isn't" {
  tab = open_day()
  lay(tab, [straight(:tomato, 160, 100), straight(:tomato, 82, 400)])
  expect bowls(tab) == "197 g, 2 g short, 517 g" and refusal(tab) == ""
  for key in ["n", "n"] { tab.press(key) }
  (flat, before) = (chapati(tab), saved_day(tab))
  if each(true, false) { tab.click("Roll it!") } else { tab.press("r") }
  expect refusal(tab) == "Not enough tomato: this needs 242 g, and there's 240 g."
  expect chapati(tab) == flat and saved_day(tab) == before

  // The strip is still picked.
  tab.press("-")
  expect refusal(tab) == ""
  roll(tab)
  expect verdict(tab)[0] == "12% match" and verdict(tab)[2] == "Paid 0 shillings."
  expect bowls(tab) == "197 g, 0 g, 517 g" and takings(tab) == "0"

  tab.click("Next customer")
  lay_recipe(tab)
  tab.click("Roll it!")
  expect refusal(tab) == "Not enough tomato: this needs 30 g, and there's 0 g."
  lay(tab, Dish.lights.order().recipe.filter(strip => strip.filling != :tomato))
  roll(tab)
  expect verdict(tab)[0] == "65% match" and verdict(tab)[2] == "Paid 1,000 shillings."
  expect bowls(tab) == "127 g, 0 g, 487 g" and takings(tab) == "1,000"
}

test "a refusal shows whenever the refused chapati is back on the board, until a reload" {
  refused = "Not enough tomato: this needs 242 g, and there's 240 g."
  tab = open_day()
  lay(tab, [straight(:tomato, 160, 100), straight(:tomato, 82, 400)])
  tab.press("r")
  expect refusal(tab) == refused
  for key in ["n", "n", "-"] { tab.press(key) }
  expect chapati(tab).contains("tomato, 80 wide") and refusal(tab) == ""
  tab.click("Undo")
  expect refusal(tab) == refused

  choose(tab, "Bananas")
  expect refusal(tab) == ""
  choose(tab, "A day at the stall")
  expect refusal(tab) == refused

  tab.reload()
  expect refusal(tab) == "" and bowls(tab) == "197 g, 2 g short, 517 g"
}

test "day 2 refuses a roll by its leaner bowl, which holds 3 g less" {
  tab = open_day_at(2)
  lay(tab, [straight(:tomato, 160, 100), straight(:tomato, 152, 400)])
  expect bowls(tab) == "289 g, 2 g short, 270 g"
  tab.click("Roll it!")
  expect refusal(tab) == "Not enough tomato: this needs 312 g, and there's 310 g."
  for key in ["n", "n", "-"] { tab.press(key) }
  roll(tab)
  expect bowls(tab) == "289 g, 0 g, 270 g" and tab.is_visible("Next customer")
}

test "a roll in the middle of a drag is weighed and sold as it lies" {
  tab = open_day()
  tab.click("Lay tomato")
  point_to(tab, 110, 210)
  tab.pointer_down()
  point_to(tab, 110, 110)
  expect bowls(tab) == "197 g, 228 g, 517 g"
  tab.press("r")
  tab.pointer_up()
  tab.reload()
  expect bowls(tab) == "197 g, 228 g, 517 g" and tab.is_visible("Next customer")
}

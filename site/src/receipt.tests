import test_tabs { BrowserTab, css, open_tab }
import ./player { choose, heading, roll, verdict }
import ./strip { Filling, fitted, straight }
import ./workday {
  bowls, day_tile, lay, offer, open_day, open_day_at, peek, saved_day, sell_recipe, send_away,
  take_hints, takings,
}

with test_tabs

const day_2_opens = "Day 2 opens with 289 g of egg, 310 g of tomato and 270 g of cabbage."
const day_3_opens = "Day 3 opens with 296 g of egg, 278 g of tomato and 335 g of cabbage."

// Plays day 1 as far as Dawn to dusk's verdict, with this many hints for it. The four customers
// before it pay 8,000 between them, and one of them is sent away.
fn played(last_hints: Int) -> BrowserTab {
  tab = open_day()
  sell_recipe(tab)
  expect verdict(tab)[0] == "100% match" and bowls(tab) == "197 g, 192 g, 441 g"
  tab.click("Next customer")

  peek(tab)
  lay(tab, [straight(:egg, 70, 45), straight(:tomato, 30, 227), straight(:cabbage, 48, 324)])
  roll(tab)
  expect verdict(tab)[0] == "91% match" and bowls(tab) == "127 g, 162 g, 393 g"
  tab.click("Next customer")

  lay(tab, [straight(:egg, 100, 247)])
  send_away(tab)
  expect takings(tab) == "6,000" and bowls(tab) == "127 g, 162 g, 393 g"

  take_hints(tab, 2)
  sell_recipe(tab)
  expect verdict(tab)[0] == "100% match" and bowls(tab) == "118 g, 122 g, 329 g"
  tab.click("Next customer")

  take_hints(tab, last_hints)
  sell_recipe(tab)
  expect verdict(tab)[0] == "100% match" and bowls(tab) == "118 g, 94 g, 159 g"
  tab
}

fn cells(tab: BrowserTab, number: Int) -> List<Text> {
  tab.texts(css(".receipt tbody tr > :nth-child({number})"))
}

fn sum(tab: BrowserTab) -> List<Text> { tab.texts(css(".sum > *")) }

test "the receipt lists each customer, and just making the rent offers day 2" {
  set_time_limit(120s)
  tab = played(2)
  tab.click("Next customer")
  if each(true, false) { tab.reload() }
  expect cells(tab, 1) == [
    "Big smile for Nakato", "Traffic lights for Okello", "Watermelon for Auntie Rose",
    "The wink for Brian", "Dawn to dusk for Mzee Mugisha",
  ]
  expect cells(tab, 2) == ["", "", "Sent away", "", ""] and tab.count(css(".receipt canvas")) == 4
  expect [1, 2, 4, 5].map(row => tab.name_of(css("tbody tr:nth-child({row}) .stars")))
    == ["3 of 3 stars", "2 of 3 stars", "3 of 3 stars", "3 of 3 stars"]
  expect cells(tab, 4) == ["0", "0", "", "2", "2"]
  expect cells(tab, 5) == ["1,000", "0", "", "0", "0"]
  expect cells(tab, 6) == ["4,000", "2,000", "", "2,000", "2,000"]
  expect sum(tab) == ["Total 10,000 shillings", "That pays the rent of 10,000.", day_2_opens]
  expect day_tile(tab) == "Day 1 · Best takings 10,000"

  tab.click("Start day 2")
  expect tab.texts(css(".day-bar h2")) == ["Day 2"] and takings(tab) == "0"
  expect bowls(tab) == "289 g, 310 g, 270 g" and heading(tab) == "Big smile for Nakato"
  expect tab.texts(css(".queue li")) == ["Brian", "Dr. Namubiru", "Sanyu", "a passer-by"]
}

test "just missing the rent offers day 1 again" {
  set_time_limit(120s)
  tab = played(3)
  expect verdict(tab)[2] == "Paid 1,500 shillings."
  tab.click("Next customer")
  expect sum(tab) == [
    "Total 9,500 shillings",
    "That's 500 short of the rent of 10,000.",
    "Day 1 opens with 197 g of egg, 240 g of tomato and 517 g of cabbage.",
  ]
  expect day_tile(tab) == "Day 1 · Best takings 9,500"

  tab.click("Try day 1 again")
  expect bowls(tab) == "197 g, 240 g, 517 g" and takings(tab) == "0"
  for _ in 0..5 { send_away(tab) }
  expect sum(tab)[0] == "Total 0 shillings" and cells(tab, 2) == List.filled(5, Text("Sent away"))
  expect day_tile(tab) == "Day 1 · Best takings 9,500"
}

test "the receipt has the slice that was served, turned as it was on its plate" {
  tab = open_day()

  // This is a one-eyed smile, laid too far along, so it has to be turned back.
  lay(tab, [straight(:cabbage, 76, 179), straight(:tomato, 24, 250)])
  roll(tab)
  tab.click("Next customer")
  for _ in 0..4 { send_away(tab) }
  expect tab.name_of(css(".receipt canvas"))
    == "Slice B as served: cabbage at 6 o'clock in turn 3, tomato at 11 o'clock in turn 3"
}

test "no key does anything at the receipt, and it's still there after another order" {
  tab = open_day()
  for _ in 0..4 { send_away(tab) }
  tab.press("e")
  send_away(tab)
  closed = saved_day(tab)
  for key in ["e", "h", "r", "ctrl+z"] { tab.press(key) }
  choose(tab, "Bananas")
  expect sum(tab).is_empty()
  choose(tab, "A day at the stall")
  expect sum(tab)[0] == "Total 0 shillings" and saved_day(tab) == closed
}

test "the heaviest roll that the bowls allow is sold, resumed and put on the receipt" {
  set_time_limit(120s)
  tab = open_day()

  // Twelve of the widest, each just long enough to cross two knives, use nearly all of the cabbage.
  fillings: List<Filling> = List.filled(9, Filling.cabbage) + [:tomato, :tomato, :egg]
  lay(
    tab,
    List.filled_by(12, i => fitted(fillings[i], 160, (120 + i * 30, 40), (120 + i * 30, 110))),
  )
  tab.click("Roll it!")
  tab.reload()
  expect bowls(tab) == "141 g, 128 g, 13 g"
  tab.click("Next customer")
  for _ in 0..4 { send_away(tab) }
  expect tab.count(css(".receipt canvas")) == 1
}

// Sells all five their own layouts by feel, and returns what that leaves in the bowls.
fn sell_all(tab: BrowserTab) -> Text {
  var left = ""
  for _ in 0..5 {
    sell_recipe(tab)
    left = bowls(tab)
    tab.click("Next customer")
  }

  left
}

test "each day opens as the receipt said, in every tab" {
  set_time_limit(120s)
  tab = open_day()
  expect bowls(tab) == "197 g, 240 g, 517 g"
  _ = sell_all(tab)
  expect sum(tab)[0] == "Total 20,000 shillings" and offer(tab) == day_2_opens
  other = open_tab("/")
  tab.click("Start day 2")
  expect bowls(tab) == "289 g, 310 g, 270 g"
  tab.reload()
  for each_tab in [tab, other, open_tab("/")] { expect bowls(each_tab) == "289 g, 310 g, 270 g" }

  expect sell_all(tab) == "24 g, 26 g, 22 g"
  expect offer(tab) == day_3_opens
}

test "trying a day again cuts nothing more" {
  tab = open_day_at(3)
  for _ in 0..3 {
    for _ in 0..5 { send_away(tab) }
    expect offer(tab) == day_3_opens
    tab.click("Try day 3 again")
    expect bowls(tab) == "296 g, 278 g, 335 g"
  }
}

test "day 4's recipes leave little in the bowls, and day 5 opens 12 g leaner" {
  set_time_limit(120s)
  tab = open_day_at(4)
  expect bowls(tab) == "533 g, 456 g, 178 g"
  expect sell_all(tab) == "41 g, 34 g, 8 g"
  tab.click("Start day 5")
  expect bowls(tab) == "232 g, 290 g, 252 g"
}

test "a bowl that's cut down to what the recipes need is on the receipt, and is just enough" {
  set_time_limit(120s)
  tab = open_day_at(7)
  _ = sell_all(tab)
  expect offer(tab) == "Day 8 opens with 168 g of egg, 252 g of tomato and 247 g of cabbage."
  tab.click("Start day 8")
  expect bowls(tab) == "168 g, 252 g, 247 g"
  expect sell_all(tab) == "0 g, 4 g, 4 g"
  expect sum(tab)[0] == "Total 20,000 shillings"
}

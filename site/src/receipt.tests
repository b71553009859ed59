import test_tabs { BrowserTab, css, open_tab }
import ./player { chapati, choose, food_of, roll, verdict }
import ./strip { Filling, fitted }
import ./workday {
  bowls, customer, day_tile, lay, open_day, peek, saved_day, sell_recipe, send_away, straight,
  take_hints, takings,
}

with test_tabs

// Plays the ticket's case 2 as far as Dawn to dusk's verdict, with this many hints for it.
fn played(last_hints: Int) -> BrowserTab {
  tab = open_day()
  sell_recipe(tab)
  expect verdict(tab)[0] == "100% match" and bowls(tab) == "197 g, 192 g, 441 g"
  tab.click("Next customer")

  peek(tab)
  lay(tab, [straight(:egg, 70, 45), straight(:tomato, 30, 227), straight(:cabbage, 48, 324)])
  roll(tab)
  expect verdict(tab)[0] == "91% match" and bowls(tab) == "127 g, 162 g, 393 g"
  tab.click("Next customer")

  lay(tab, [straight(:egg, 100, 247)])
  send_away(tab)
  expect takings(tab) == "6,000" and bowls(tab) == "127 g, 162 g, 393 g"

  take_hints(tab, 2)
  sell_recipe(tab)
  expect verdict(tab)[0] == "100% match" and bowls(tab) == "118 g, 122 g, 329 g"
  tab.click("Next customer")

  take_hints(tab, last_hints)
  sell_recipe(tab)
  expect verdict(tab)[0] == "100% match" and bowls(tab) == "118 g, 94 g, 159 g"
  tab
}

fn cells(tab: BrowserTab, number: Int) -> List<Text> {
  tab.texts(css(".receipt tbody tr > :nth-child({number})"))
}

fn sum(tab: BrowserTab) -> List<Text> { tab.texts(css(".sum > *")) }

test "case 2: just making the rent offers day 2" {
  set_time_limit(120s)
  tab = played(2)
  tab.click("Next customer")
  if each(true, false) { tab.reload() }
  expect cells(tab, 1) == [
    "Big smile for Nakato", "Traffic lights for Okello", "Watermelon for Auntie Rose",
    "The wink for Brian", "Dawn to dusk for Mzee Mugisha",
  ]
  expect cells(tab, 2) == ["", "", "Sent away", "", ""] and tab.count(css(".receipt canvas")) == 4
  expect [1, 2, 4, 5].map(row => tab.name_of(css("tbody tr:nth-child({row}) .stars")))
    == ["3 of 3 stars", "2 of 3 stars", "3 of 3 stars", "3 of 3 stars"]
  expect cells(tab, 4) == ["0", "0", "", "2", "2"]
  expect cells(tab, 5) == ["1,000", "0", "", "0", "0"]
  expect cells(tab, 6) == ["4,000", "2,000", "", "2,000", "2,000"]
  expect sum(tab) == ["Total 10,000 shillings", "That pays the rent of 10,000."]
  expect day_tile(tab) == "Day 1 · Best takings 10,000"

  tab.click("Start day 2")
  expect tab.texts(css(".day-bar h2")) == ["Day 2"] and takings(tab) == "0"
  expect bowls(tab) == "289 g, 310 g, 270 g" and customer(tab) == "Big smile for Nakato"
  expect tab.texts(css(".queue li")) == ["Brian", "Dr. Namubiru", "Sanyu", "a passer-by"]
}

test "case 3: just missing the rent offers day 1 again" {
  set_time_limit(120s)
  tab = played(3)
  expect verdict(tab)[2] == "Paid 1,500 shillings."
  tab.click("Next customer")
  expect sum(tab) == ["Total 9,500 shillings", "That's 500 short of the rent of 10,000."]
  expect day_tile(tab) == "Day 1 · Best takings 9,500"

  tab.click("Try day 1 again")
  expect bowls(tab) == "197 g, 240 g, 517 g" and takings(tab) == "0"
  for _ in 0..5 { send_away(tab) }
  expect sum(tab)[0] == "Total 0 shillings" and cells(tab, 2) == List.filled(5, Text("Sent away"))
  expect day_tile(tab) == "Day 1 · Best takings 9,500"
}

test "the receipt has the slice that was served, turned as it was on its plate" {
  tab = open_day()

  // This is a one-eyed smile, laid too far along, so it has to be turned back.
  lay(tab, [straight(:cabbage, 76, 179), straight(:tomato, 24, 250)])
  roll(tab)
  tab.click("Next customer")
  for _ in 0..4 { send_away(tab) }
  expect tab.name_of(css(".receipt canvas"))
    == "Slice B as served: cabbage at 6 o'clock in turn 3, tomato at 11 o'clock in turn 3"
}

test "no key does anything at the receipt, and it's still there after another order" {
  tab = open_day()
  for _ in 0..4 { send_away(tab) }
  tab.press("e")
  send_away(tab)
  closed = saved_day(tab)
  for key in ["e", "h", "r", "ctrl+z"] { tab.press(key) }
  choose(tab, "Bananas")
  expect sum(tab).is_empty()
  choose(tab, "A day at the stall")
  expect sum(tab)[0] == "Total 0 shillings" and saved_day(tab) == closed
}

test "the heaviest roll that the bowls allow is sold, resumed and put on the receipt" {
  set_time_limit(120s)
  tab = open_day()

  // Twelve of the widest, each just long enough to cross two knives, use nearly all of the cabbage.
  fillings: List<Filling> = List.filled(9, Filling.cabbage) + [:tomato, :tomato, :egg]
  lay(
    tab,
    List.filled_by(12, i => fitted(fillings[i], 160, (120 + i * 30, 40), (120 + i * 30, 110))),
  )
  tab.click("Roll it!")
  tab.reload()
  expect bowls(tab) == "141 g, 128 g, 13 g"
  tab.click("Next customer")
  for _ in 0..4 { send_away(tab) }
  expect tab.count(css(".receipt canvas")) == 1
}

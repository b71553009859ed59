// What's left when the saved day is damaged, wiped or can't be written.
import test_tabs { css, open_tab }
import ./player { chapati, choose, heading, lay_smile, roll }
import ./workday { bowls, day_tile, make_rent, open_day, saved_day, sell_recipe, takings }

with test_tabs

test "a damaged day starts afresh, and loses nothing else" {
  set_time_limit(120s)
  tab = open_tab("/")
  lay_smile(tab)
  roll(tab)
  choose(tab, "A day at the stall")
  make_rent(tab)
  tab.click("Start day 2")
  sell_recipe(tab)
  notebook = tab.stored(:local, "notebook")
  good = tab.stored(:local, "day") else panic("the day wasn't saved")
  bare = `{"layout":[],"hints":0,"saw_sketch":false}`
  wide = `{"filling":"cabbage","width":160,"top_x":300,"top_y":10,"bottom_x":300,"bottom_y":210},`
  damaged: List<Text> = [
    "",
    "null",
    "[",
    "\{}",
    good[..good.size / 2],
    good.replace(`"number":2`, `"number":0`),
    good.replace(`"hints":0`, `"hints":-1`),
    good.replace(`"stars":3`, `"stars":4`),
    good.replace("cabbage", "beans"),
    good.replace(`"layout":[`, `"layout":[` + wide + wide),  // That's more than the bowl held.
    good.replace(`"width":24`, `"width":156`),  // A full bowl would hold that, but not this one.
    // It's a sixth sale.
    good.replace(`"past":[]`, `"past":[` + List.filled(5, bare).join(",") + "]"),
  ]
  for text in damaged {
    tab.store(:local, "day", good)
    expect takings(tab) == "4,000"
    tab.store(:local, "day", text)
    tab.reload()
    expect takings(tab) == "0" and chapati(tab) == "A bare chapati"
    tab.press("t")
    expect bowls(tab) == "289 g, 286 g, 270 g" and day_tile(tab) == "Day 2 · Best takings 12,000"
    expect tab.stored(:local, "notebook") == notebook and tab.texts(css(".total")) == ["★ 3 / 36"]
  }
}

test "an open tab mends a damaged day from its own copy, and starts a wiped one afresh" {
  tab = open_day()
  make_rent(tab)
  tab.click("Start day 2")
  sell_recipe(tab)
  tab.store(:local, "day", "[")
  tab.click("Next customer")
  expect saved_day(tab).takings() == 4000 and heading(tab) == "The wink for Brian"

  tab.store(:local, "day", none)
  expect heading(tab) == "Big smile for Nakato" and bowls(tab) == "289 g, 310 g, 270 g"
}

test "damage to the notebook or the ledger doesn't cost the day" {
  tab = open_day()
  sell_recipe(tab)
  tab.store(:local, each("notebook", "ledger"), "[")
  tab.reload()
  expect takings(tab) == "4,000"
}

test "a day goes on when nothing can be saved" {
  tab = open_day()
  if each(true, false) {
    for key in ["e", "delete"] { tab.press(key) }
  }

  tab.set_storage_full(true)
  lay_smile(tab)
  roll(tab)
  tab.click("Next customer")
  expect heading(tab) == "Traffic lights for Okello" and takings(tab) == "4,000"
}

import test_tabs { BrowserTab, css, open_tab }
import ./player { chapati, choose, heading, lay_smile, roll }
import ./workday { bowls, day_tile, open_day, saved_day, sell_recipe, send_away, takings }

with test_tabs

// Makes 12,000 on day 1, and stays at the receipt.
fn make_rent(tab: BrowserTab) {
  for _ in 0..3 {
    sell_recipe(tab)
    tab.click("Next customer")
  }

  for _ in 0..2 { send_away(tab) }
}

test "only a finished day counts for the best takings, and a worse one doesn't lower them" {
  tab = open_day()
  expect day_tile(tab) == "Day 1 · No day finished yet"
  make_rent(tab)
  tab.click("Start day 2")
  for _ in 0..4 {
    sell_recipe(tab)
    tab.click("Next customer")
  }

  expect takings(tab) == "16,000" and day_tile(tab) == "Day 2 · Best takings 12,000"
  expect heading(tab) == "Off the menu for a passer-by"
  sell_recipe(tab)
  tab.click("Next customer")
  tab.click("Start day 3")
  for _ in 0..5 { send_away(tab) }
  tab.reload()
  expect day_tile(tab) == "Day 3 · Best takings 20,000"

  // The day's passer-by isn't one of the notebook's earlier orders.
  tab.click("Menu")
  expect tab.count(css(".tiles .tile")) == 12
}

test "a damaged day starts afresh, and loses nothing else" {
  set_time_limit(120s)
  tab = open_tab("/")
  lay_smile(tab)
  roll(tab)
  choose(tab, "A day at the stall")
  make_rent(tab)
  tab.click("Start day 2")
  sell_recipe(tab)
  notebook = tab.stored(:local, "notebook")
  good = tab.stored(:local, "day") else panic("the day wasn't saved")
  bare = `{"layout":[],"hints":0,"saw_sketch":false}`
  wide = `{"filling":"cabbage","width":160,"top_x":300,"top_y":10,"bottom_x":300,"bottom_y":210},`
  damaged: List<Text> = [
    "",
    "null",
    "[",
    "\{}",
    good[..good.size / 2],
    good.replace(`"number":2`, `"number":0`),
    good.replace(`"hints":0`, `"hints":-1`),
    good.replace(`"stars":3`, `"stars":4`),
    good.replace("cabbage", "beans"),
    good.replace(`"layout":[`, `"layout":[` + wide + wide),  // That's more than the bowl held.
    good.replace(`"width":24`, `"width":156`),  // A full bowl would hold that, but not this one.
    // It's a sixth sale.
    good.replace(`"past":[]`, `"past":[` + List.filled(5, bare).join(",") + "]"),
  ]
  for text in damaged {
    tab.store(:local, "day", good)
    expect takings(tab) == "4,000"
    tab.store(:local, "day", text)
    tab.reload()
    expect takings(tab) == "0" and chapati(tab) == "A bare chapati"
    tab.press("t")
    expect bowls(tab) == "289 g, 286 g, 270 g" and day_tile(tab) == "Day 2 · Best takings 12,000"
    expect tab.stored(:local, "notebook") == notebook and tab.texts(css(".total")) == ["★ 3 / 36"]
  }
}

test "an open tab mends a damaged day from its own copy, and starts a wiped one afresh" {
  tab = open_day()
  make_rent(tab)
  tab.click("Start day 2")
  sell_recipe(tab)
  tab.store(:local, "day", "[")
  tab.click("Next customer")
  expect saved_day(tab).takings() == 4000 and heading(tab) == "The wink for Brian"

  tab.store(:local, "day", none)
  expect heading(tab) == "Big smile for Nakato" and bowls(tab) == "289 g, 310 g, 270 g"
}

test "damage to the notebook or the ledger doesn't cost the day" {
  tab = open_day()
  sell_recipe(tab)
  tab.store(:local, each("notebook", "ledger"), "[")
  tab.reload()
  expect takings(tab) == "4,000"
}

test "one bad value in a ledger doesn't cost the other" {
  expect ledger_from(`{"day_reached":0,"best":9500}`) == Ledger { best: 9500 }
  expect ledger_from(`{"day_reached":3,"best":20001}`) == Ledger { day_reached: 3 }
}

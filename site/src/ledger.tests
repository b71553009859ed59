import test_tabs { css }
import ./player { heading }
import ./workday { day_tile, make_rent, open_day, sell_recipe, send_away, takings }

with test_tabs

test "only a finished day counts for the best takings, and a worse one doesn't lower them" {
  tab = open_day()
  expect day_tile(tab) == "Day 1 · No day finished yet"
  make_rent(tab)
  tab.click("Start day 2")
  for _ in 0..4 {
    sell_recipe(tab)
    tab.click("Next customer")
  }

  expect takings(tab) == "16,000" and day_tile(tab) == "Day 2 · Best takings 12,000"
  expect heading(tab) == "Off the menu for a passer-by"
  sell_recipe(tab)
  tab.click("Next customer")
  tab.click("Start day 3")
  for _ in 0..5 { send_away(tab) }
  tab.reload()
  expect day_tile(tab) == "Day 3 · Best takings 20,000"

  // The day's passer-by isn't one of the notebook's earlier orders.
  tab.click("Menu")
  expect tab.count(css(".tiles .tile")) == 12
}

test "one bad value in a ledger doesn't cost the other" {
  expect ledger_from(`{"day_reached":0,"best":9500}`) == Ledger { best: 9500 }
  expect ledger_from(`{"day_reached":3,"best":20001}`) == Ledger { day_reached: 3 }
}

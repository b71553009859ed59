// Days that were saved before the bowls got leaner.
import test_tabs { BrowserTab, open_tab }
import ./player { heading, roll }
import ./strip { straight }
import ./workday { bowls, day_tile, lay, offer, send_away, takings }

with test_tabs

// This is just what that game saved on day 2, once Big smile had been sold and had left.
const after_smile = `{"number":2,"past":[{"layout":[`
  + `{"filling":"cabbage","width":76,"top_x":159,"top_y":10,"bottom_x":159,"bottom_y":210},`
  + `{"filling":"tomato","width":24,"top_x":228,"top_y":10,"bottom_x":228,"bottom_y":210},`
  + `{"filling":"tomato","width":24,"top_x":275,"top_y":10,"bottom_x":275,"bottom_y":210}],`
  + `"hints":0,"saw_sketch":false,"sale":{"stars":3,"turn":0}}],`
  + `"current":{"layout":[],"hints":0,"saw_sketch":false},"shows_sketch":false}`

fn resume(saved: Str) -> BrowserTab {
  tab = open_tab("/")
  tab.store(:local, "notebook", `{"open_at":"day","best":{},"drafts":{}}`)
  tab.store(:local, "ledger", `{"day_reached":2,"best":20000}`)
  tab.store(:local, "day", saved)
  tab.reload()
  tab
}

test "an old day keeps its bowls until it's opened again" {
  tab = resume(after_smile)
  expect heading(tab) == "The wink for Brian" and day_tile(tab) == "Day 2 · Best takings 20,000"
  expect takings(tab) == "4,000" and bowls(tab) == "292 g, 265 g, 197 g"
  tab.click("Lay tomato")
  expect bowls(tab) == "292 g, 241 g, 197 g"
  tab.click("Take off")
  tab.reload()
  for each_tab in [tab, open_tab("/")] {
    expect takings(each_tab) == "4,000" and bowls(each_tab) == "292 g, 265 g, 197 g"
  }

  for _ in 0..4 { send_away(tab) }
  expect offer(tab) == "Day 2 opens with 289 g of egg, 310 g of tomato and 270 g of cabbage."
  tab.click("Try day 2 again")
  expect takings(tab) == "0" and bowls(tab) == "289 g, 310 g, 270 g"
}

test "an old day that was left at its receipt keeps its takings, and offers the leaner bowls" {
  nobody = `,{"layout":[],"hints":0,"saw_sketch":false}`
  tab = resume(after_smile.replace(`],"current"`, nobody.repeat(4) + `],"current"`))
  expect takings(tab) == "4,000"
  expect offer(tab) == "Day 2 opens with 289 g of egg, 310 g of tomato and 270 g of cabbage."
  tab.click("Try day 2 again")
  expect bowls(tab) == "289 g, 310 g, 270 g"
}

test "an old day that has used more than a leaner bowl holds isn't taken for a damaged one" {
  tab = resume(after_smile.replace(`"width":24`, `"width":156`))
  expect takings(tab) == "4,000" and bowls(tab) == "292 g, 1 g, 197 g"
}

test "an old day can still sell the grams that a leaner bowl wouldn't have" {
  tab = resume(after_smile)
  lay(tab, [straight(:egg, 160, 100), straight(:egg, 132, 400)])
  roll(tab)
  tab.reload()
  expect bowls(tab) == "0 g, 265 g, 197 g" and tab.is_visible("Next customer")
}

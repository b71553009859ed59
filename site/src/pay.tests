// What hints and the sketch cost in a day, as the page charges it.
import test_tabs { BrowserTab, css, open_tab }
import ./player { chapati, choose, heading, roll, sketches, verdict }
import ./strip { straight }
import ./workday { bowls, lay, lay_recipe, open_day, peek, sell_recipe, take_hints, takings }

with test_tabs

const offer =
  "Roll by feel for a tip of 1,000: two or three stars, with no hint and the sketch never shown."

const sold = "Sold. A look at the sketch is free now."

fn slate(tab: BrowserTab) -> Text { tab.texts(css(".by-feel")).join("") }

test "one star pays 1,000, and hints take it down to nothing" {
  (hints, pay) = each((0, "1,000"), (1, "500"), (3, "0"))
  tab = open_day()
  take_hints(tab, hints)
  lay(tab, [straight(:cabbage, 76, 159), straight(:tomato, 24, 228)])
  roll(tab)
  expect verdict(tab)[0] == "66% match" and verdict(tab)[2] == "Paid {pay} shillings."
  expect takings(tab) == pay
}

test "two stars by feel earn the tip" {
  tab = open_day()
  lay(tab, [straight(:cabbage, 76, 159), straight(:tomato, 48, 228), straight(:tomato, 12, 275)])
  roll(tab)
  expect verdict(tab) == [
    "91% match",
    "So close, nearly there! A piece of tomato in slice A is too big.",
    "Paid 3,000 shillings, including a tip of 1,000.",
  ]
}

test "the Hint button gives its cost, and its key costs the same until there are no more" {
  tab = open_day()
  expect tab.texts(css(".priced")) == ["−500"]
  for _ in 0..5 { tab.press("h") }
  expect tab.is_disabled("Hint, for 500 shillings")
  expect slate(tab) == "No tip from this customer, since you took a hint."
  sell_recipe(tab)
  expect takings(tab) == "1,500"
}

test "the sketch starts hidden for each customer, and one look loses the tip for good" {
  tab = open_day()
  expect slate(tab) == offer and sketches(tab) == 0
  tab.press("e")
  peek(tab)
  for button in ["Undo", "Lay egg", "Start over"] { tab.click(button) }
  tab.reload()
  expect slate(tab) == "No tip from this customer, since you saw the sketch."

  tab.click("Show")
  expect sketches(tab) == 3 and tab.texts(css(".slate h2 small")) == ["No tip"]
  sell_recipe(tab)
  expect takings(tab) == "3,000"
  tab.click("Next customer")
  expect slate(tab) == offer and not tab.is_checked("Show")
}

test "a look at the sketch after the sale costs nothing" {
  tab = open_day()
  lay_recipe(tab)
  tab.click("Roll it!")
  tab.click("Show")
  tab.reload()
  expect sketches(tab) == 3 and takings(tab) == "4,000"
}

test "the slate says that it's sold once the verdict shows" {
  tab = open_day()
  lay_recipe(tab)
  tab.click("Roll it!")
  expect slate(tab) == offer
  if each(true, false) { tab.click("Skip") } else { tab.reload() }
  expect slate(tab) == sold
  tab.click("Show")
  expect verdict(tab)[2] == "Paid 4,000 shillings, including a tip of 1,000."
  tab.click("Show")
  expect slate(tab) == sold and takings(tab) == "4,000"
  tab.click("Next customer")
  expect heading(tab) == "Traffic lights for Okello" and slate(tab) == offer
}

test "the slate says that it's sold even if the tip was lost, but not outside a day" {
  tab = open_day()
  if each(true, false) { take_hints(tab, 1) } else { peek(tab) }
  sell_recipe(tab)
  expect slate(tab) == sold

  choose(tab, "Bananas")
  tab.click("Show")
  tab.press("e")
  roll(tab)
  expect slate(tab) == "Rolling by feel, like a true rolex cook. Only the knife will tell."
}

test "free hints and the free sketch don't come into a day, nor a day's go out" {
  tab = open_tab("/")
  tab.click("Hint")
  choose(tab, "A day at the stall")
  expect chapati(tab) == "A bare chapati" and slate(tab) == offer
  take_hints(tab, 1)
  hinted = chapati(tab)
  choose(tab, "Big smile")
  expect chapati(tab) == "A bare chapati" and sketches(tab) == 3
  choose(tab, "A day at the stall")
  expect chapati(tab) == hinted and hinted.contains("Hint: cabbage")
}

test "there's no way back from a hint or a sale" {
  tab = open_day()
  take_hints(tab, 1)
  tab.press("e")
  tab.click("Start over")
  lay_recipe(tab)
  laid = chapati(tab)
  tab.reload()
  expect chapati(tab) == laid
  expect laid.starts_with("A chapati with cabbage, 76 wide")
  expect laid.ends_with("C at 275. Hint: cabbage, 76 wide, crossing A at 159, B at 159, C at 159")

  // This leaves steps to undo.
  for key in ["n", "left", "right"] { tab.press(key) }
  tab.click("Roll it!")
  if each(true, false) { tab.reload() } else { tab.click("Skip") }
  tab.press("r")
  expect verdict(tab)[0] == "100% match" and takings(tab) == "2,500"
  expect bowls(tab) == "197 g, 192 g, 441 g"
    and tab.texts(css(".tray > button")) == ["Next customer"]

  tab.click("Next customer")
  tab.press("ctrl+z")
  expect tab.is_disabled("Undo") and chapati(tab) == "A bare chapati" and takings(tab) == "2,500"
}

test "a day and the menu leave each other's stars, takings and chapatis alone" {
  // This is just what the game saved before it had days.
  cabbage = `{"filling":"cabbage","width":76,"top_x":159,"top_y":10,"bottom_x":159,"bottom_y":210}`
  tomato = `{"filling":"tomato","width":24,"top_x":228,"top_y":10,"bottom_x":228,"bottom_y":210}`
  notebook = `{"open_at":"smile","best":{"smile":66},"drafts":{"smile":[STRIPS]}}`.replace(
    "STRIPS",
    "{cabbage},{tomato}",
  )
  tab = open_tab("/")
  tab.store(:local, "notebook", notebook)
  tab.reload()
  one_eyed = chapati(tab)
  expect one_eyed.ends_with("; tomato, 24 wide, crossing A at 228, B at 228, C at 228")

  choose(tab, "A day at the stall")
  expect chapati(tab) == "A bare chapati"
  tab.press("e")
  sell_recipe(tab)
  tab.click("Next customer")
  choose(tab, "Big smile")
  expect tab.stored(:local, "notebook") == notebook
  expect tab.texts(css(".total")) == ["★ 1 / 36"] and chapati(tab) == one_eyed
  tab.click("Hint")
  roll(tab)

  choose(tab, "A day at the stall")
  expect heading(tab) == "Traffic lights for Okello" and slate(tab) == offer
  expect takings(tab) == "4,000" and bowls(tab) == "197 g, 192 g, 441 g"
}

import test_tabs { css, open_tab, wait }
import ./player { chapati, choose, heading, lay_smile, roll, verdict }
import ./workday { lay_recipe, open_day, bowls, send_away, sell_recipe, takings }

with test_tabs

test "a day opens with its number, no takings, bare bread and four faces waiting" {
  tab = open_tab("/")
  expect tab.count(css(".day-bar")) == 0
  choose(tab, "A day at the stall")
  expect tab.texts(css(".day-bar h2")) == ["Day 1"] and takings(tab) == "0"
  expect heading(tab) == "Big smile for Nakato" and chapati(tab) == "A bare chapati"
  expect tab.texts(css(".queue li")) == ["Okello", "Auntie Rose", "Brian", "Mzee Mugisha"]
  expect tab.count(css(".queue .portrait")) == 4
}

test "the pay shows only with the verdict, and then there's only the next customer" {
  tab = open_day()
  tab.set_frame_rate(5)
  lay_smile(tab)
  tab.click("Roll it!")
  wait(4s)
  expect takings(tab) == "0" and tab.count(css(".pay")) == 0
  wait(2s)
  expect takings(tab) == "4,000"
  expect verdict(tab)[2] == "Paid 4,000 shillings, including a tip of 1,000."
  expect tab.texts(css(".tray > button")) == ["Next customer"]

  // Choosing an order again unrolls it, but not in a day.
  choose(tab, "A day at the stall")
  expect tab.texts(css(".tray > button")) == ["Next customer"]

  tab.click("Next customer")
  expect heading(tab) == "Traffic lights for Okello" and chapati(tab) == "A bare chapati"
  expect tab.texts(css(".queue li")) == ["Auntie Rose", "Brian", "Mzee Mugisha"]
}

test "a roll that's left in the middle is sold once, and its verdict is there on coming back" {
  tab = open_day()
  lay_recipe(tab)
  tab.click("Roll it!")
  choose(tab, each("Big smile", "A passer-by", "Cook's own"))
  expect tab.count(css(".day-bar")) == 0
  choose(tab, "A day at the stall")
  expect verdict(tab)[0] == "100% match" and takings(tab) == "4,000"
  expect tab.texts(css(".total")) == ["★ 0 / 36"]
}

test "a link opens its own order, and the stall's own address opens the day where it was" {
  tab = open_day()
  tab.press("e")
  laid = chapati(tab)
  tab.visit("/?order=t24-100-10-130-210")
  expect heading(tab) == "Off the menu for a passer-by" and chapati(tab) == "A bare chapati"
  expect tab.count(css(".day-bar")) == 0
  tab.visit("/")
  expect takings(tab) == "0" and chapati(tab) == laid

  // Nor does another tab's choice move this one.
  choose(open_tab("/"), "Bananas")
  tab.reload()
  expect takings(tab) == "0" and chapati(tab) == laid

  choose(tab, "Watermelon")
  tab.reload()
  expect heading(tab) == "Watermelon for Auntie Rose" and tab.count(css(".day-bar")) == 0
}

test "a bad link is explained, and leaves the day open" {
  tab = open_day()
  tab.visit("/?order=beans")
  expect tab.is_visible("That link doesn't hold an order that can be rolled.")
  expect takings(tab) == "0"
}

test "a day goes on when nothing can be saved" {
  tab = open_day()
  if each(true, false) {
    for key in ["e", "delete"] { tab.press(key) }
  }

  tab.set_storage_full(true)
  lay_smile(tab)
  roll(tab)
  tab.click("Next customer")
  expect heading(tab) == "Traffic lights for Okello" and takings(tab) == "4,000"
}

test "Send away asks first, and then earns and uses nothing" {
  tab = open_day()
  tab.press("e")
  laid = chapati(tab)
  tab.click("Send away")
  expect tab.is_visible("Send Nakato away?")
  if each(true, false) { tab.click("Keep serving") } else { tab.press("escape") }
  expect heading(tab) == "Big smile for Nakato" and chapati(tab) == laid

  send_away(tab)
  expect heading(tab) == "Traffic lights for Okello" and chapati(tab) == "A bare chapati"
  expect takings(tab) == "0" and bowls(tab) == "197 g, 240 g, 517 g" and tab.is_disabled("Undo")
  sell_recipe(tab)
  expect tab.is_disabled("Send away")
}

test "Send away's question goes when another tab deals with that customer, and not before" {
  (one, other) = (open_day(), open_tab("/"))
  one.click("Send away")
  other.press("e")
  expect one.is_visible("Send Nakato away?")
  if each(true, false) { send_away(other) } else { other.click("Roll it!") }
  expect not one.is_visible("Yes, send away") and heading(one) == heading(other)
}

test "two tabs share one day, with its sketch, its sale and its next customer" {
  (first, second) = (open_day(), open_tab("/"))
  second.click("Show")
  expect first.count(css(".slate canvas")) == 3
  second.click("Show")
  sell_recipe(first)
  expect verdict(first)[2] == "Paid 3,000 shillings."
  second.press("r")
  for tab in [first, second] {
    expect takings(tab) == "3,000" and tab.texts(css(".tray > button")) == ["Next customer"]
  }

  if each(true, false) { first.click("Next customer") } else { second.click("Next customer") }
  for tab in [first, second] {
    expect heading(tab) == "Traffic lights for Okello" and chapati(tab) == "A bare chapati"
    expect takings(tab) == "3,000" and bowls(tab) == "197 g, 192 g, 441 g"
  }
}

test "How to play explains the day, and still opens at its top on a phone" {
  tab = open_tab("/")
  tab.resize(390, 800)
  tab.click("How to play")
  expect tab.bounding_box(css(".help h2")).y > 0.0
  expect tab.texts(css(".help h3")) == ["A day at the stall"]
  expect tab.texts(css(".help ul strong")) == [
    "The bowls run out.",
    "The supplier gets meaner.",
    "Each star pays 1,000 shillings,",
    "You get one roll each,",
    "Rent is 10,000.",
  ]
  expect tab.has_text(
    css(".help ul"),
    "Each bowl opens with 3 g less for every day after the first",
  )
}

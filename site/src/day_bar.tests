import json
import test_tabs { css, open_tab, wait }
import ./menu { Dish }
import ./notebook { Notebook }
import ./player { chapati, choose, lay_smile, roll, verdict }
import ./workday { customer, lay, lay_recipe, open_day, sell_recipe, straight, takings }

with test_tabs

test "a day opens with its number, no takings, bare bread and four faces waiting" {
  tab = open_tab("/")
  expect tab.count(css(".day-bar")) == 0
  choose(tab, "A day at the stall")
  expect tab.texts(css(".day-bar h2")) == ["Day 1"] and takings(tab) == "0"
  expect customer(tab) == "Big smile for Nakato" and chapati(tab) == "A bare chapati"
  expect tab.texts(css(".queue li")) == ["Okello", "Auntie Rose", "Brian", "Mzee Mugisha"]
  expect tab.count(css(".queue .portrait")) == 4
}

test "the pay shows only with the verdict, and then there's only the next customer" {
  tab = open_day()
  tab.set_frame_rate(5)
  lay_smile(tab)
  tab.click("Roll it!")
  wait(4s)
  expect takings(tab) == "0" and tab.count(css(".pay")) == 0
  wait(2s)
  expect takings(tab) == "4,000"
  expect verdict(tab)[2] == "Paid 4,000 shillings, including a tip of 1,000."
  expect tab.texts(css(".tray > button")) == ["Next customer"]

  // Choosing an order again unrolls it, but not in a day.
  choose(tab, "A day at the stall")
  expect tab.texts(css(".tray > button")) == ["Next customer"]

  tab.click("Next customer")
  expect customer(tab) == "Traffic lights for Okello" and chapati(tab) == "A bare chapati"
  expect tab.texts(css(".queue li")) == ["Auntie Rose", "Brian", "Mzee Mugisha"]
}

test "a roll that's left in the middle is sold once, and its verdict is there on coming back" {
  tab = open_day()
  lay_recipe(tab)
  tab.click("Roll it!")
  choose(tab, each("Big smile", "A passer-by", "Cook's own"))
  expect tab.count(css(".day-bar")) == 0
  choose(tab, "A day at the stall")
  expect verdict(tab)[0] == "100% match" and takings(tab) == "4,000"
  expect tab.texts(css(".total")) == ["★ 0 / 36"]
}

test "a link opens its own order, and the stall's own address opens the day where it was" {
  tab = open_day()
  tab.press("e")
  laid = chapati(tab)
  tab.visit("/?order=t24-100-10-130-210")
  expect customer(tab) == "Off the menu for a passer-by" and chapati(tab) == "A bare chapati"
  expect tab.count(css(".day-bar")) == 0
  tab.visit("/")
  expect takings(tab) == "0" and chapati(tab) == laid

  // Nor does another tab's choice move this one.
  choose(open_tab("/"), "Bananas")
  tab.reload()
  expect takings(tab) == "0" and chapati(tab) == laid

  choose(tab, "Watermelon")
  tab.reload()
  expect customer(tab) == "Watermelon for Auntie Rose" and tab.count(css(".day-bar")) == 0
}

test "a day goes on when nothing can be saved" {
  tab = open_day()
  tab.set_storage_full(true)
  lay_smile(tab)
  roll(tab)
  tab.click("Next customer")
  expect customer(tab) == "Traffic lights for Okello" and takings(tab) == "4,000"
}

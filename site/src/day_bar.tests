import test_tabs { css, open_tab, wait }
import ./player { chapati, choose, heading, lay_smile, verdict }
import ./workday { lay_recipe, open_day, bowls, send_away, sell_recipe, takings }

with test_tabs

test "a day opens with its number, no takings, bare bread and four faces waiting" {
  tab = open_tab("/")
  expect tab.count(css(".day-bar")) == 0
  choose(tab, "A day at the stall")
  expect tab.texts(css(".day-bar h2")) == ["Day 1"] and takings(tab) == "0"
  expect heading(tab) == "Big smile for Nakato" and chapati(tab) == "A bare chapati"
  expect tab.texts(css(".queue li")) == ["Okello", "Auntie Rose", "Brian", "Mzee Mugisha"]
  expect tab.count(css(".queue .portrait")) == 4
}

test "the pay shows only with the verdict, and then there's only the next customer" {
  tab = open_day()
  tab.set_frame_rate(5)
  lay_smile(tab)
  tab.click("Roll it!")
  wait(4s)
  expect takings(tab) == "0" and tab.count(css(".pay")) == 0
  wait(2s)
  expect takings(tab) == "4,000"
  expect verdict(tab)[2] == "Paid 4,000 shillings, including a tip of 1,000."
  expect tab.texts(css(".tray > button")) == ["Next customer"]

  // Choosing an order again unrolls it, but not in a day.
  choose(tab, "A day at the stall")
  expect tab.texts(css(".tray > button")) == ["Next customer"]

  tab.click("Next customer")
  expect heading(tab) == "Traffic lights for Okello" and chapati(tab) == "A bare chapati"
  expect tab.texts(css(".queue li")) == ["Auntie Rose", "Brian", "Mzee Mugisha"]
}

test "a roll that's left in the middle is sold once, and its verdict is there on coming back" {
  tab = open_day()
  lay_recipe(tab)
  tab.click("Roll it!")
  choose(tab, each("Big smile", "A passer-by", "Cook's own"))
  expect tab.count(css(".day-bar")) == 0
  choose(tab, "A day at the stall")
  expect verdict(tab)[0] == "100% match" and takings(tab) == "4,000"
  expect tab.texts(css(".total")) == ["★ 0 / 36"]
}

test "Send away asks first, and then earns and uses nothing" {
  tab = open_day()
  tab.press("e")
  laid = chapati(tab)
  tab.click("Send away")
  expect tab.is_visible("Send Nakato away?")
  if each(true, false) { tab.click("Keep serving") } else { tab.press("escape") }
  expect heading(tab) == "Big smile for Nakato" and chapati(tab) == laid

  send_away(tab)
  expect heading(tab) == "Traffic lights for Okello" and chapati(tab) == "A bare chapati"
  expect takings(tab) == "0" and bowls(tab) == "197 g, 240 g, 517 g" and tab.is_disabled("Undo")
  sell_recipe(tab)
  expect tab.is_disabled("Send away")
}

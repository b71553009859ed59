// Which job an address opens, and what's said of a link that can't be opened.
import test_tabs { css, open_tab }
import ../player { bad_link, chapati, choose, heading }
import ../workday { open_day, takings }

with test_tabs

test "a link to an order that can't be rolled is turned away" {
  tab = open_tab("/?order=t24-630-10-630-210")
  expect tab.is_visible(bad_link)
  expect heading(tab) == "Big smile for Nakato"
}

test "a bad link is explained, and leaves the day open" {
  tab = open_day()
  tab.visit("/?order=beans")
  expect tab.is_visible(bad_link)
  expect takings(tab) == "0"
}

test "a link opens its own order, and the stall's own address opens the day where it was" {
  tab = open_day()
  tab.press("e")
  laid = chapati(tab)
  tab.visit("/?order=t24-100-10-130-210")
  expect heading(tab) == "Off the menu for a passer-by" and chapati(tab) == "A bare chapati"
  expect tab.count(css(".day-bar")) == 0
  tab.visit("/")
  expect takings(tab) == "0" and chapati(tab) == laid

  // Nor does another tab's choice move this one.
  choose(open_tab("/"), "Bananas")
  tab.reload()
  expect takings(tab) == "0" and chapati(tab) == laid

  choose(tab, "Watermelon")
  tab.reload()
  expect heading(tab) == "Watermelon for Auntie Rose" and tab.count(css(".day-bar")) == 0
}

test "a link opens its order, whatever else is in the address" {
  tab = open_tab(each("/?day&order=t24-100-10-130-210", "/?order=t24-100-10-130-210&from=chat"))
  expect heading(tab) == "Off the menu for a passer-by" and tab.count(css(".day-bar")) == 0
  expect not tab.is_visible(bad_link)
  tab.click("Hint")
  expect chapati(tab)
    == "A bare chapati. Hint: tomato, 24 wide, crossing A at 104, B at 115, C at 125"
}

test "a link whose strip is spelled another way is turned away" {
  tab = open_tab("/?order={each("t024", "T24")}-100-10-130-210")
  expect tab.is_visible(bad_link) and heading(tab) == "Big smile for Nakato"
  expect tab.count(css(".day-bar")) == 0
}

test "a link that's turned away opens the day, if the address asks for that too" {
  tab = open_tab("/?day&order=t024-100-10-130-210")
  expect tab.is_visible(bad_link) and tab.texts(css(".day-bar h2")) == ["Day 1"]
}

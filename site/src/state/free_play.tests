// Play outside a day: the menu's dishes, links and passers-by, and what's kept of them.
import test_tabs { css, open_tab, wait }
import ../player { chapati, choose, heading, lay_smile, outlines, roll, sketches }

with test_tabs

test "stars are kept, and a worse roll doesn't lose them" {
  tab = open_tab("/")
  lay_smile(tab)
  roll(tab)
  tab.click("Unroll")
  tab.click("Lay egg")
  roll(tab)
  expect tab.texts(css(".verdict strong")) == ["74% match"]

  tab.reload()
  expect tab.texts(css(".total")) == ["★ 3 / 36"]
  tab.click("Menu")
  expect tab.is_visible("Big smile, 3 of 3 stars") and tab.is_visible("Bananas, 0 of 3 stars")
  expect tab.texts(css(".record small")) == ["99%"]
}

test "each order keeps its own chapati, even after a reload" {
  tab = open_tab("/")
  tab.click("Lay egg")
  first = chapati(tab)
  choose(tab, "Watermelon")
  expect chapati(tab) == "A bare chapati" and tab.is_disabled("Undo")
  tab.click("Lay tomato")
  second = chapati(tab)

  tab.reload()
  expect heading(tab) == "Watermelon for Auntie Rose" and chapati(tab) == second
  choose(tab, "Big smile")
  expect chapati(tab) == first
}

test "the next customer comes after a good roll, and not after a bad one" {
  tab = open_tab("/")
  tab.click("Lay egg")
  roll(tab)
  expect not tab.is_visible("Next customer")
  tab.click("Unroll")
  tab.click("Start over")
  lay_smile(tab)
  roll(tab)
  tab.click("Next customer")
  expect heading(tab) == "Bananas for Mama Kato" and chapati(tab) == "A bare chapati"
}

test "changing the order in the middle of a roll doesn't score the new one" {
  tab = open_tab("/")
  tab.set_frame_rate(5)
  lay_smile(tab)
  tab.click("Roll it!")
  choose(tab, "The wink")
  wait(6s)
  expect tab.is_visible("Roll it!") and tab.texts(css(".total")) == ["★ 0 / 36"]
}

test "a passer-by's order outlasts a reload, until another is taken" {
  tab = open_tab("/")
  choose(tab, "A passer-by")
  tab.click("Lay egg")
  (address, before) = (tab.address(), chapati(tab))
  expect address.contains("?order=")
  tab.reload()
  expect tab.address() == address and chapati(tab) == before

  choose(tab, "A passer-by")
  expect tab.address() != address and chapati(tab) == "A bare chapati"
  choose(tab, "Bananas")
  tab.reload()
  expect heading(tab) == "Bananas for Mama Kato"
}

test "a friend's order keeps its chapati while a passer-by is served" {
  link = "/?order=t24-100-10-130-210"
  tab = open_tab(link)
  tab.click("Lay tomato")
  before = chapati(tab)
  choose(tab, "A passer-by")
  tab.click("Lay egg")
  tab.visit(link)
  expect chapati(tab) == before
}

test "a passer-by's chapati can be found again after the tab is closed" {
  tab = open_tab("/")
  choose(tab, "A passer-by")
  tab.click("Lay egg")
  (address, before) = (tab.address(), chapati(tab))
  tab.close()

  later = open_tab("/")
  choose(later, "Earlier order 1")
  expect later.address() == address and chapati(later) == before
}

test "free hints last until another order is chosen, and a hidden sketch until a reload" {
  tab = open_tab("/")
  for button in ["Hint", "Hint", "Show"] { tab.click(button) }
  choose(tab, "Big smile")
  expect outlines(tab) == 2 and sketches(tab) == 0

  for title in ["Bananas", "Big smile"] {
    choose(tab, title)
    expect heading(tab).starts_with(title) and outlines(tab) == 0 and sketches(tab) == 0
  }

  tab.click("Hint")
  expect outlines(tab) == 1
  tab.reload()
  expect outlines(tab) == 0 and sketches(tab) == 3
}

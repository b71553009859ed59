import test_tabs { css, open_tab }
import ./player { chapati, choose, heading, roll, verdict }

with test_tabs

test "a cook's own roll goes to a friend as an order, which the same layout fills" {
  tab = open_tab("/")
  choose(tab, "Cook's own")
  expect not tab.is_visible("Copy link")
  for key in ["t", "[", "e", "."] { tab.press(key) }
  tab.click("Copy link")
  (_, some(query)) = (tab.copied() else "").cut('?') else panic("no link was copied")
  expect query == "order=t24-110-75-110-210_e44-166-10-158-210"

  friend = open_tab("/?{query}", browser: "friend")
  expect heading(friend) == "Off the menu for a passer-by"
  expect chapati(friend) == "A bare chapati"
  for key in ["t", "[", "e", "."] { friend.press(key) }
  roll(friend)
  expect verdict(friend)[0] == "100% match"
  expect friend.texts(css(".total")) == ["★ 0 / 36"]
}

test "a cook's own roll is sliced but not judged, and is there after a reload" {
  tab = open_tab("/")
  choose(tab, "Cook's own")
  tab.click("Lay egg")
  expect tab.is_disabled("Hint")
  before = chapati(tab)
  roll(tab)
  expect tab.count(css(".scores li")) == 0 and tab.is_focused("Unroll")
  tab.reload()
  expect tab.is_visible("Copy link") and chapati(tab) == before
}

test "a passer-by's order outlasts a reload, until another is taken" {
  tab = open_tab("/")
  choose(tab, "A passer-by")
  tab.click("Lay egg")
  (address, before) = (tab.address(), chapati(tab))
  expect address.contains("?order=")
  tab.reload()
  expect tab.address() == address and chapati(tab) == before

  choose(tab, "A passer-by")
  expect tab.address() != address and chapati(tab) == "A bare chapati"
  choose(tab, "Bananas")
  tab.reload()
  expect heading(tab) == "Bananas for Mama Kato"
}

test "a link to an order that can't be rolled is turned away" {
  tab = open_tab("/?order=t24-630-10-630-210")
  expect tab.is_visible("That link doesn't hold an order that can be rolled.")
  expect heading(tab) == "Big smile for Nakato"
}

test "a friend's order keeps its chapati while a passer-by is served" {
  link = "/?order=t24-100-10-130-210"
  tab = open_tab(link)
  tab.click("Lay tomato")
  before = chapati(tab)
  choose(tab, "A passer-by")
  tab.click("Lay egg")
  tab.visit(link)
  expect chapati(tab) == before
}

test "a passer-by's chapati can be found again after the tab is closed" {
  tab = open_tab("/")
  choose(tab, "A passer-by")
  tab.click("Lay egg")
  (address, before) = (tab.address(), chapati(tab))
  tab.close()

  later = open_tab("/")
  choose(later, "Earlier order 1")
  expect later.address() == address and chapati(later) == before
}

import test_tabs { css, open_blank_tab, open_tab }
import ./player { chapati, choose, heading, put_on_bread, roll, verdict }
import ./strip { fitted }

with test_tabs

test "a cook's own roll goes to a friend as an order, which the same layout fills" {
  tab = open_tab("/")
  choose(tab, "Cook's own")
  expect not tab.is_visible("Copy link")
  for key in ["t", "[", "e", "."] { tab.press(key) }
  tab.click("Copy link")
  (_, some(query)) = (tab.copied() else "").cut('?') else panic("no link was copied")
  expect query == "order=t24-110-75-110-210_e44-166-10-158-210"

  friend = open_tab("/?{query}", browser: "friend")
  expect heading(friend) == "Off the menu for a passer-by"
  expect chapati(friend) == "A bare chapati"
  for key in ["t", "[", "e", "."] { friend.press(key) }
  roll(friend)
  expect verdict(friend)[0] == "100% match"
  expect friend.texts(css(".total")) == ["★ 0 / 36"]
}

test "a cook's own roll is sliced but not judged, and is there after a reload" {
  tab = open_tab("/")
  choose(tab, "Cook's own")
  tab.click("Lay egg")
  expect tab.is_disabled("Hint")
  before = chapati(tab)
  roll(tab)
  expect tab.count(css(".scores li")) == 0 and tab.is_focused("Unroll")
  tab.reload()
  expect tab.is_visible("Copy link") and chapati(tab) == before
}

// test/chromium.mjs tries a browser that refuses to copy.
test "there's no link until a strip crosses a knife, and then it can be copied" {
  no_link = "Your link will be here once a strip crosses A, B or C."
  tab = open_blank_tab()
  put_on_bread(tab, :own, [fitted(:egg, 44, (200, 45), (200, 105))])
  expect tab.is_visible(no_link) and not tab.is_visible("Copy link")

  for key in ["n", "f"] { tab.press(key) }
  link = tab.value("Link to this order")
  expect link.ends_with("?order=e44-200-10-200-210") and not tab.is_visible(no_link)
  tab.click("Copy link")
  expect tab.is_visible("The link is copied.") and tab.copied() == link
}

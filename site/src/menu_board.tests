import test_tabs { css, open_tab }
import ./link { code_of }
import ./notebook { Notebook }
import ./passer_by
import ./player { chapati, choose, drag, heading, lay_smile, point_to, roll, store_notebook }

with test_tabs

test "stars are kept, and a worse roll doesn't lose them" {
  tab = open_tab("/")
  lay_smile(tab)
  roll(tab)
  tab.click("Unroll")
  tab.click("Lay egg")
  roll(tab)
  expect tab.texts(css(".verdict strong")) == ["74% match"]

  tab.reload()
  expect tab.texts(css(".total")) == ["★ 3 / 36"]
  tab.click("Menu")
  expect tab.is_visible("Big smile, 3 of 3 stars") and tab.is_visible("Bananas, 0 of 3 stars")
  expect tab.texts(css(".record small")) == ["99%"]
}

test "each order keeps its own chapati, even after a reload" {
  tab = open_tab("/")
  tab.click("Lay egg")
  first = chapati(tab)
  choose(tab, "Watermelon")
  expect chapati(tab) == "A bare chapati" and tab.is_disabled("Undo")
  tab.click("Lay tomato")
  second = chapati(tab)

  tab.reload()
  expect heading(tab) == "Watermelon for Auntie Rose" and chapati(tab) == second
  choose(tab, "Big smile")
  expect chapati(tab) == first
}

test "the next customer comes after a good roll, and not after a bad one" {
  tab = open_tab("/")
  tab.click("Lay egg")
  roll(tab)
  expect not tab.is_visible("Next customer")
  tab.click("Unroll")
  tab.click("Start over")
  lay_smile(tab)
  roll(tab)
  tab.click("Next customer")
  expect heading(tab) == "Bananas for Mama Kato" and chapati(tab) == "A bare chapati"
}

test "changing the order in the middle of a roll doesn't score the new one" {
  tab = open_tab("/")
  tab.set_frame_rate(5)
  lay_smile(tab)
  tab.click("Roll it!")
  choose(tab, "The wink")
  test_tabs.wait(6s)
  expect tab.is_visible("Roll it!") and tab.texts(css(".total")) == ["★ 0 / 36"]
}

test "two tabs both keep their work" {
  (one, other) = (open_tab("/"), open_tab("/"))
  choose(other, "Bananas")
  lay_smile(one)
  other.click("Lay egg")
  roll(one)
  other.click("Wider")
  other.reload()
  expect other.texts(css(".total")) == ["★ 3 / 36"]
  expect chapati(other) == "A chapati with egg, 48 wide, crossing A at 110, B at 110, C at 110"
}

test "a saved strip that couldn't lie on the bread isn't loaded" {
  (x, lies) = each((300, "A chapati with egg, 44 wide"), (610, "A bare chapati"))
  strip = `{"filling":"egg","width":44,"top_x":X,"top_y":10,"bottom_x":X,"bottom_y":210}`
  tab = open_tab("/")
  tab.store(:local, "notebook", `{"drafts":{"smile":[` + strip.replace("X", "{x}") + "]}}")
  tab.reload()
  expect chapati(tab).starts_with(lies)
}

test "a full notebook's earlier orders are all on the menu, and each opens its own chapati" {
  set_time_limit(120s)
  var notebook = Notebook()
  for seed in 1..=60 {
    order = passer_by.order(seed)
    notebook.keep_draft(:off_menu(order), order.recipe)
  }

  tab = open_tab("/")
  store_notebook(tab, notebook)
  tab.resize(390, 780)
  tab.click("Menu")
  expect tab.count(css(".tiles .tile")) == 12 + 60
  tab.click(css(".tile strong", text: "Earlier order 60"))
  expect tab.address() == "/?order={code_of(passer_by.order(1).recipe)}"
  roll(tab)
  expect tab.texts(css(".verdict strong")) == ["100% match"]
}

test "a click in a tab that was left open doesn't erase what was laid in another" {
  (one, other) = (open_tab("/"), open_tab("/"))
  lay_smile(one)
  before = chapati(one)
  drag(other, (500, 70), (500, 70))
  one.reload()
  expect chapati(one) == before
}

test "a drag and its Undo outlast another tab's save of a different chapati" {
  (one, other) = (open_tab("/"), open_tab("/"))
  one.click("Lay egg")
  before = chapati(one)
  point_to(one, 110, 70)
  one.pointer_down()
  point_to(one, 200, 70)
  choose(other, "Bananas")
  other.press("t")
  point_to(one, 300, 70)
  one.pointer_up()
  expect chapati(one) == "A chapati with egg, 44 wide, crossing A at 300, B at 300, C at 300"
  one.click("Undo")
  expect chapati(one) == before
}

test "a chapati stays on the board when the notebook is wiped, or can't be saved" {
  tab = open_tab("/")
  tab.click("Lay egg")
  if each(true, false) { tab.store(:local, "notebook", "\{}") } else { tab.set_storage_full(true) }
  tab.click("Wider")
  roll(tab)
  tab.click("Unroll")
  expect chapati(tab) == "A chapati with egg, 48 wide, crossing A at 110, B at 110, C at 110"
}

import test_tabs { BrowserTab, css, open_tab }
import ./link { code_of }
import ./notebook { Notebook }
import ./passer_by
import ./player { choose, roll, store_notebook }

with test_tabs

test "a full notebook's earlier orders are all on the menu, and each opens its own chapati" {
  set_time_limit(120s)
  var notebook = Notebook()
  for seed in 1..=60 {
    order = passer_by.order(seed)
    notebook.keep_draft(:off_menu(order), order.recipe)
  }

  tab = open_tab("/")
  store_notebook(tab, notebook)
  tab.resize(390, 780)
  tab.click("Menu")
  expect tab.count(css(".tiles .tile")) == 12 + 60
  tab.click(css(".tile strong", text: "Earlier order 60"))
  expect tab.address() == "/?order={code_of(passer_by.order(1).recipe)}"
  roll(tab)
  expect tab.texts(css(".verdict strong")) == ["100% match"]
}

// What the picture in a tile or on the ticket says that it shows.
fn pieces_in(tab: BrowserTab, holder: Str) -> Text {
  tab.name_of(css("{holder} canvas")).cut_text(": ").1 else panic("the picture has no label")
}

test "a dish's tile shows slice B, or slice C if only that shows what the dish is" {
  (dish, knife, piece, count) = each(
    (Dish.wink, Knife.c, "egg at", 1),
    (Dish.bloom, Knife.c, "tomato at", 5),
    (Dish.sunrise, Knife.b, "tomato at 12 o'clock", 1),
  )
  tab = open_tab("/")
  choose(tab, dish.title)
  ordered = pieces_in(tab, ".ticket figure:nth-child({Int(knife) + 1})")
  tab.click("Menu")
  shown = pieces_in(tab, ".tiles .tile:nth-child({Int(dish) + 1})")
  expect shown == ordered and shown.count(piece) == count
}

test "an earlier order's tile shows the slice that has the most pieces" {
  tab = open_tab("/?order=t24-100-10-100-210_e44-300-145-300-210")
  tab.press("e")
  tab.click("Menu")
  both = "tomato at 9 o'clock in turn 2, egg at 1 o'clock in turn 4"
  expect tab.name_of(css(".specials + .tiles .tile")) == "Earlier order 1: {both}"
  expect pieces_in(tab, ".specials + .tiles .tile") == both
}

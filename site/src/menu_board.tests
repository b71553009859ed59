import test_tabs { css, open_tab }
import ./link { code_of }
import ./notebook { Notebook }
import ./passer_by
import ./player { roll, store_notebook }

with test_tabs

test "a full notebook's earlier orders are all on the menu, and each opens its own chapati" {
  set_time_limit(120s)
  var notebook = Notebook()
  for seed in 1..=60 {
    order = passer_by.order(seed)
    notebook.keep_draft(:off_menu(order), order.recipe)
  }

  tab = open_tab("/")
  store_notebook(tab, notebook)
  tab.resize(390, 780)
  tab.click("Menu")
  expect tab.count(css(".tiles .tile")) == 12 + 60
  tab.click(css(".tile strong", text: "Earlier order 60"))
  expect tab.address() == "/?order={code_of(passer_by.order(1).recipe)}"
  roll(tab)
  expect tab.texts(css(".verdict strong")) == ["100% match"]
}

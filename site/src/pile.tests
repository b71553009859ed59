// How deep an order's strips may lie.
import json
import test_tabs { css, open_tab }
import ./layout { Knife, Layout }
import ./link { code_of, linked, order_from }
import ./order { shows_filling }
import ./player { bad_link, chapati, choose, drag, heading, roll }
import ./scatter { Scatter, layout_of }
import ./slice { cut }
import ./spiral { full_turn }
import ./strip { fresh }

fn times(count: Int, code: Str) -> Text { List.filled(count, Text(code)).join("_") }

const wide_tomato = "t160-86-10-86-210"

test "a link opens unless a knife meets four strips in a pile" with test_tabs {
  (code, opens) = each(
    (times(3, wide_tomato), true),
    (times(4, wide_tomato), false),
    (times(6, wide_tomato), false),
    (times(2, "t60-86-10-86-210") + "_" + times(2, "t60-146-10-146-210"), true),
    (times(2, "t60-86-10-86-210") + "_" + times(2, "t60-145-10-145-210"), false),
    (times(2, "t60-86-10-86-210") + "_" + times(2, "t60-144-10-144-210"), false),
    (times(3, "e44-200-10-200-75") + "_e44-200-145-200-210", true),
  )
  tab = open_tab("/?order={code}")
  expect tab.is_visible(bad_link) == not opens
  expect heading(tab) == if opens { "Off the menu for a passer-by" } else { "Big smile for Nakato" }
}

// The most pieces that any slice has over one step of bread.
fn deepest_in_slices(layout: Layout) -> Int {
  var depths = List<Int>()
  for knife in Knife.all {
    pieces = cut(layout, knife).pieces
    for x in 0..640 {
      depths.push(pieces.count(piece => piece.from <= x < piece.from + piece.bands.size - 1))
    }
  }

  depths.max() else 0
}

test "a link opens just if it shows something and is at most three deep, and its bread closes" (
  scatters: List<Scatter>,
) {
  layout = layout_of(scatters)
  opens = order_from(code_of(layout)) is not none
  expect opens == (shows_filling(layout) and deepest_in_slices(layout) <= 3)
  if opens {
    expect Knife.all.all(knife => cut(layout, knife).ribs[640].angle > full_turn)
  }
}

test "the bread closes round the thickest order that there can be" {
  code = [81, 231, 381, 531].map(x => times(3, "t150-{x}-10-{x}-210")).join("_")
  order = linked(code)
  expect cut(order.recipe, :b).ribs[640].angle > full_turn
}

const too_deep = "Strips are piled more than three deep, so this can't be sent as an order."

test "Cook's own lays, keeps and rolls a deep pile, but doesn't send it" with test_tabs {
  tab = open_tab("/")
  choose(tab, "Cook's own")
  for laid in 0..4 {
    expect not tab.is_visible(too_deep)
    tab.press("e")
    drag(tab, (if laid == 0 { 110 } else { 262 }, 70), (200, 70))
  }

  four_eggs = chapati(tab)
  expect four_eggs.count("egg, 44 wide, crossing A at 200, B at 200, C at 200") == 4
  tab.reload()
  expect chapati(tab) == four_eggs and tab.is_visible(too_deep)
  expect not tab.is_visible("Copy link") and not tab.is_visible("Link to this order")
  roll(tab)
  tab.click("Unroll")

  for key in ["n", "delete"] { tab.press(key) }
  expect not tab.is_visible(too_deep)
  (_, some(query)) = tab.value("Link to this order").cut('?') else panic("there's no link")
  expect query == "order={times(3, "e44-200-10-200-210")}"
  friend = open_tab("/?{query}", browser: "friend")
  expect heading(friend) == "Off the menu for a passer-by"
}

test "an old save with an order that's too deep keeps the rest" with test_tabs {
  (kept, deep) = ("t26-44-10-44-210_t28-85-10-125-210_t28-191-10-121-210", times(6, wide_tomato))
  notebook = `{"open_at":"OPEN","best":{"smile":100},"drafts":{"KEPT":EGG,"DEEP":EGG}}`
    .replace("OPEN", each("", "DEEP"))
    .replace("KEPT", kept)
    .replace("DEEP", deep)
    .replace("EGG", json.encode([fresh(:egg, 300)]))
  tab = open_tab("/?order={deep}")
  tab.store(:local, "notebook", notebook)
  tab.reload()
  expect tab.is_visible(bad_link) and heading(tab) == "Big smile for Nakato"

  tab.press("t")
  tab.reload()
  expect chapati(tab).starts_with("A chapati with tomato")
  expect tab.texts(css(".total")) == ["★ 3 / 36"]
  tab.click("Menu")
  expect tab.count(css(".tile strong", text: "Earlier order 2")) == 0
  tab.click(css(".tile strong", text: "Earlier order 1"))
  expect tab.address() == "/?order={kept}"
  expect chapati(tab) == "A chapati with egg, 44 wide, crossing A at 300, B at 300, C at 300"
}

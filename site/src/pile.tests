// How deep an order's strips may lie.
import test_tabs { css, open_tab }
import ./layout { Knife, Layout }
import ./link { code_of, order_from }
import ./order { shows_filling }
import ./scatter { Scatter, layout_of }
import ./slice { cut }
import ./spiral { full_turn }

const bad_link = "That link doesn't hold an order that can be rolled."

fn times(count: Int, code: Str) -> Text { List.filled(count, Text(code)).join("_") }

const wide_tomato = "t160-86-10-86-210"

test "five faults, case 7: a link opens unless a knife meets four strips in a pile" with test_tabs {
  (code, opens) = each(
    (times(3, wide_tomato), true),
    (times(4, wide_tomato), false),
    (times(6, wide_tomato), false),
    (times(2, "t60-86-10-86-210") + "_" + times(2, "t60-146-10-146-210"), true),
    (times(2, "t60-86-10-86-210") + "_" + times(2, "t60-145-10-145-210"), false),
    (times(2, "t60-86-10-86-210") + "_" + times(2, "t60-144-10-144-210"), false),
    (times(3, "e44-200-10-200-75") + "_e44-200-145-200-210", true),
  )
  tab = open_tab("/?order={code}")
  expect tab.is_visible(bad_link) == not opens
  expect tab.texts(css(".ticket h2"))
    == [if opens { "Off the menu for a passer-by" } else { "Big smile for Nakato" }]
}

// The most pieces that any slice has over one step of bread.
fn deepest_in_slices(layout: Layout) -> Int {
  var depths = List<Int>()
  for knife in Knife.all {
    pieces = cut(layout, knife).pieces
    for x in 0..640 {
      depths.push(pieces.count(piece => piece.from <= x < piece.from + piece.bands.size - 1))
    }
  }

  depths.max() else 0
}

test "a link opens just if it shows something and is at most three deep, and its bread closes" (
  scatters: List<Scatter>,
) {
  layout = layout_of(scatters)
  opens = order_from(code_of(layout)) is not none
  expect opens == (shows_filling(layout) and deepest_in_slices(layout) <= 3)
  if opens {
    expect Knife.all.all(knife => cut(layout, knife).ribs[640].angle > full_turn)
  }
}

test "the bread closes round the thickest order that there can be" {
  code = [81, 231, 381, 531].map(x => times(3, "t150-{x}-10-{x}-210")).join("_")
  order = order_from(code) else panic("it can't be rolled")
  expect cut(order.recipe, :b).ribs[640].angle > full_turn
}

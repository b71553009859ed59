// How deep an order's strips may lie.
import test_tabs { css, open_tab }
import ./link { order_from }

const bad_link = "That link doesn't hold an order that can be rolled."

fn times(count: Int, code: Str) -> Text { List.filled(count, Text(code)).join("_") }

const wide_tomato = "t160-86-10-86-210"

test "five faults, case 7: a link opens unless a knife meets four strips in a pile" with test_tabs {
  (code, opens) = each(
    (times(3, wide_tomato), true),
    (times(4, wide_tomato), false),
    (times(6, wide_tomato), false),
    (times(2, "t60-86-10-86-210") + "_" + times(2, "t60-146-10-146-210"), true),
    (times(2, "t60-86-10-86-210") + "_" + times(2, "t60-145-10-145-210"), false),
    (times(2, "t60-86-10-86-210") + "_" + times(2, "t60-144-10-144-210"), false),
    (times(3, "e44-200-10-200-75") + "_e44-200-145-200-210", true),
  )
  tab = open_tab("/?order={code}")
  expect tab.is_visible(bad_link) == not opens
  expect tab.texts(css(".ticket h2"))
    == [if opens { "Off the menu for a passer-by" } else { "Big smile for Nakato" }]
}

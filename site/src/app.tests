import test_tabs { open_blank_tab, open_tab }
import ./layout { Layout }
import ./link { code_of, linked }
import ./order { Order }
import ./player { put_on_bread, roll, scores, served, verdict }
import ./strip { fitted, straight }

with test_tabs

test "clicking and typing at random breaks nothing" {
  set_time_limit(180s)
  tab = open_tab("/")
  tab.set_frame_rate(2)
  tab.run_random_steps(120)
}

// Twelve strips cover nearly the whole bread, three deep.
fn heaviest_order() -> Layout {
  List.filled_by(12, i => straight(:egg, 150, 81 + i / 3 * 150))
}

test "the heaviest order that a link can hold is judged" {
  set_time_limit(120s)
  order = linked(code_of(heaviest_order()))
  tab = open_blank_tab()
  put_on_bread(tab, :off_menu(order), order.recipe)
  tab.press("n")
  tab.press("left")
  tab.press("ctrl+z")
  roll(tab)
  expect scores(tab) == ["A 100%", "B 100%", "C 100%"]
}

test "the heaviest chapati is judged, though it's too deep to be an order" {
  set_time_limit(120s)
  order = Order { recipe: heaviest_order() }
  layout: Layout =
    List.filled_by(12, i => fitted(:egg, 160, (120 + i * 15, 10), (320 + i * 15, 210)))
  tab = served(:off_menu(order), layout)
  expect verdict(tab)[0] == "{order.judge(layout).percent()}% match"
}

test "the tallest pile is drawn and judged, at either end of the bread" {
  set_time_limit(120s)
  strip = straight(:tomato, each(12, 160), 300).moved(each(-640, 640), 0)
  (recipe, pile): (Layout, Layout) = (List.filled(3, strip), List.filled(each(3, 12), strip))
  tab = served(:off_menu(Order { recipe }), pile)
  if pile == recipe {
    expect scores(tab) == ["A 100%", "B 100%", "C 100%"]
  } else {
    expect verdict(tab)[1].ends_with("Slice A should have 3 pieces of tomato, and has 12.")
  }
}

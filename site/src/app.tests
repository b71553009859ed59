import test_tabs { open_blank_tab, open_tab, role, wait }
import ./layout { Layout }
import ./link { code_of, linked }
import ./order { Order }
import ./player { chapati, press_times, put_on_bread, roll, scores, served, verdict }
import ./strip { fitted, straight }

with test_tabs

test "README.md's first order runs as it's shown, and gets a perfect verdict" {
  set_time_limit(120s)
  tab = open_tab("/")
  tab.set_frame_rate(5)
  rows: List<(List<(Text, Int)>, Text, Int)> = [
    ([("c", 1)], "cabbage, 30", 110),
    ([("shift+right", 2), ("right", 3)], "cabbage, 30", 159),
    ([("up", 11), ("=", 1)], "cabbage, 76", 159),
    ([("t", 1)], "tomato, 24", 237),
    ([("left", 3)], "tomato, 24", 228),
    ([("t", 1)], "tomato, 24", 280),
    ([("shift+left", 1), ("right", 5)], "tomato, 24", 275),
  ]
  for (presses, strip, x) in rows {
    for (key, times) in presses { press_times(tab, key, times) }
    expect chapati(tab).ends_with("{strip} wide, crossing A at {x}, B at {x}, C at {x}")
  }

  tab.press("r")
  wait(6s)
  expect verdict(tab) == ["100% match", "Webale nnyo! That's the one."]
  expect tab.is_visible(role(:img, "3 of 3 stars")) and tab.is_visible("Next customer")
}

test "clicking and typing at random breaks nothing" {
  set_time_limit(180s)
  tab = open_tab("/")
  tab.set_frame_rate(2)
  tab.run_random_steps(120)
}

// Twelve strips cover nearly the whole bread, three deep.
fn heaviest_order() -> Layout {
  List.filled_by(12, i => straight(:egg, 150, 81 + i / 3 * 150))
}

test "the heaviest order that a link can hold is judged" {
  set_time_limit(120s)
  order = linked(code_of(heaviest_order()))
  tab = open_blank_tab()
  put_on_bread(tab, :off_menu(order), order.recipe)
  tab.press("n")
  tab.press("left")
  tab.press("ctrl+z")
  roll(tab)
  expect scores(tab) == ["A 100%", "B 100%", "C 100%"]
}

test "the heaviest chapati is judged, though it's too deep to be an order" {
  set_time_limit(120s)
  order = Order { recipe: heaviest_order() }
  layout: Layout =
    List.filled_by(12, i => fitted(:egg, 160, (120 + i * 15, 10), (320 + i * 15, 210)))
  tab = served(:off_menu(order), layout)
  expect verdict(tab)[0] == "{order.judge(layout).percent()}% match"
}

test "the tallest pile is drawn and judged, at either end of the bread" {
  set_time_limit(120s)
  strip = straight(:tomato, each(12, 160), 300).moved(each(-640, 640), 0)
  (recipe, pile): (Layout, Layout) = (List.filled(3, strip), List.filled(each(3, 12), strip))
  tab = served(:off_menu(Order { recipe }), pile)
  if pile == recipe {
    expect scores(tab) == ["A 100%", "B 100%", "C 100%"]
  } else {
    expect verdict(tab)[1].ends_with("Slice A should have 3 pieces of tomato, and has 12.")
  }
}

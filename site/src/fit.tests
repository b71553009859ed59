// That the game fits the screen. The words on the ticket and the slate differ, so each is tried.
import json
import test_tabs { BrowserTab, css, open_tab }
import ./day { Day }
import ./menu { Dish }
import ./player { chapati, choose, drag, point_to, roll }
import ./workday { bowls, open_day, straight }

with test_tabs

const screens = [(844, 390), (390, 800), (1280, 800)]

const for_laying: List<Text> = [".sign", ".ticket", "#board", ".bowls", ".shaping", "#roll"]

// Expects the parts to be wholly on the screen, with none over another.
fn expect_in_view(tab: BrowserTab, screen: (Int, Int), parts: [Text]) {
  boxes = parts.map(part => tab.bounding_box(css(part)))
  for i, box in boxes {
    expect box.x >= 0.0 and box.x + box.width <= F64(screen.0)
    expect box.y >= 0.0 and box.y + box.height <= F64(screen.1)
    for other in boxes[..i] {
      expect box.x >= other.x + other.width
        or other.x >= box.x + box.width
        or box.y >= other.y + other.height
        or other.y >= box.y + box.height
    }
  }

  for part in ["html", ".ticket"] {
    if tab.count(css(part)) > 0 { expect not tab.overflows_horizontally(css(part)) }
  }
}

test "outside a day, the order, the bread, the bowls and Roll it! show together" {
  set_time_limit(180s)
  screen = screens[each(0..screens.size)]
  tab = open_tab("/")
  tab.resize(screen.0, screen.1)
  for title in Dish.all.map(dish => Text(dish.title)) + ["A passer-by", "Cook's own"] {
    choose(tab, title)
    tab.press("e")
    expect_in_view(tab, screen, for_laying)
  }
}

test "and so they do in a day, for every dish, with a bowl that's short" {
  set_time_limit(180s)
  screen = screens[each(0..screens.size)]
  tab = open_day()
  tab.resize(screen.0, screen.1)
  heap = List.filled(12, straight(:cabbage, 160, 300))
  for number in 2..=4 {
    var day = Day(number)
    while not day.is_closed() {
      day.keep_draft(heap)
      day.show_sketch(day.past.size % 2 == 0)
      tab.store(:local, "day", json.encode(day))
      expect bowls(tab).ends_with("g short")
      expect_in_view(tab, screen, for_laying)
      day.send_away()
    }
  }
}

test "a day's verdicts and its receipt fit too" {
  set_time_limit(180s)
  screen = screens[each(0..screens.size)]
  tab = open_day()
  tab.resize(screen.0, screen.1)
  for _ in 0..5 {
    tab.press("t")
    roll(tab)
    expect_in_view(tab, screen, [".sign", "#board", ".bowls", ".verdict", ".tray > button"])
    tab.click("Next customer")
  }

  expect_in_view(tab, screen, [".sign", ".receipt"])
}

test "on a phone held sideways, a strip is dragged from its bowl, and its handles can be held" {
  tab = open_day()
  tab.resize(844, 390)
  tab.point_at("Lay tomato", 20.0, 20.0)
  tab.pointer_down()
  point_to(tab, 300, 70)
  tab.pointer_up()
  expect chapati(tab) == "A chapati with tomato, 24 wide, crossing A at 300, B at 300, C at 300"

  // This is 15 steps from the middle of the right handle, which is 11 pixels.
  drag(tab, (339, 110), (349, 110))
  expect bowls(tab) == "197 g, 196 g, 517 g"
}

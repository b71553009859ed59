// That the game fits the screen. The words on the ticket and the slate differ, so each is tried.
// Buttons are larger for a finger, so each screen is tried by touch as well as by mouse.
import test_tabs { BrowserTab, css, open_tab, wait }
import ./day { Day, roll_and_sell }
import ./layout { Layout }
import ./menu { Dish }
import ./player {
  chapati, choose, drag, food_on_board, heading, open_on, point_to, put_on_bread, roll, verdict,
}
import ./queue { DayNumber }
import ./strip { straight }
import ./workday { bowls, lay, offer, open_day, sell_recipe, send_away, store_day, takings }

with test_tabs

const screens = [(844, 390), (390, 800), (1280, 800)]

const for_laying: List<Text> = [
  ".sign", ".ticket", "#board", ".bowls", ".shaping", ".tools:not(.shaping)", "#roll",
]

const for_a_sale: List<Text> = [
  ".sign", ".ticket", "#board", ".bowls", ".verdict", ".tray > button",
]

// Expects the parts to be wholly on the screen, with none over another.
fn expect_in_view(tab: BrowserTab, screen: (Int, Int), parts: [Text]) {
  boxes = parts.map(part => tab.bounding_box(css(part)))
  for i, box in boxes {
    expect box.x >= 0.0 and box.x + box.width <= F64(screen.0)
    expect box.y >= 0.0 and box.y + box.height <= F64(screen.1)
    for other in boxes[..i] {
      expect box.x >= other.x + other.width
        or other.x >= box.x + box.width
        or box.y >= other.y + other.height
        or other.y >= box.y + box.height
    }
  }

  for part in ["html", ".ticket", ".shaping", ".tools:not(.shaping)"] {
    if tab.count(css(part)) > 0 { expect not tab.overflows_horizontally(css(part)) }
  }
}

test "outside a day, the order, the bread, the bowls and Roll it! show together" {
  set_time_limit(180s)
  screen = screens[each(0..screens.size)]
  tab = open_on(screen, "/", each(false, true))
  for title in Dish.all.map(dish => Text(dish.title)) + ["A passer-by", "Cook's own"] {
    choose(tab, title)
    tab.press("e")
    expect_in_view(tab, screen, for_laying)
  }
}

test "the stall fits the screen when Cook's own is piled too deep to send" {
  set_time_limit(120s)
  screen = screens[each(0..screens.size)]
  tab = open_on(screen, "/", each(false, true))
  put_on_bread(tab, :own, List.filled(4, straight(:egg, 44, 200)))
  expect tab.has_text(css(".ticket"), "piled more than three deep")
  expect_in_view(tab, screen, for_laying)
}

test "in a day, the stall fits the screen for every dish, with a bowl that's short" {
  set_time_limit(180s)
  screen = screens[each(0..screens.size)]
  tab = open_on(screen, "/?day", each(false, true))
  heap = List.filled(12, straight(:cabbage, 160, 300))
  for number in 2..=4 {
    var day = Day(number)
    while not day.is_closed() {
      day.keep_draft(heap)
      day.show_sketch(day.past.size % 2 == 0)
      store_day(tab, day)
      expect bowls(tab).ends_with("g short")
      expect_in_view(tab, screen, for_laying)
      day.send_away()
    }
  }
}

test "a day's verdicts and its receipt fit the screen" {
  set_time_limit(180s)
  screen = screens[each(0..screens.size)]
  tab = open_on(screen, "/?day", each(false, true))
  for _ in 0..5 {
    tab.press("t")
    roll(tab)
    expect_in_view(tab, screen, for_a_sale)
    tab.click("Next customer")
  }

  expect_in_view(tab, screen, [".sign", ".receipt"])
}

test "a long remark from any customer fits the screen, down to the pay" {
  set_time_limit(180s)
  screen = screens[each(0..screens.size)]
  tab = open_on(screen, "/?day", each(false, true))
  for number in 2..=4 {
    var day = Day(number)
    while not day.is_closed() {
      // The longest remarks count the pieces. A roll that's nearly right may earn a tip as well.
      recipe = day.spot().order().recipe
      layouts: List<Layout> = [[straight(:egg, 12, 100)], recipe[..recipe.size - 1].list()]
      for layout in layouts {
        var sold = copy day
        roll_and_sell(edit sold, layout)
        store_day(tab, sold)
        expect verdict(tab)[2].starts_with("Paid")
        expect_in_view(tab, screen, for_a_sale)
      }

      day.send_away()
    }
  }
}

fn expect_receipt_fits(tab: BrowserTab, screen: (Int, Int)) {
  expect_in_view(tab, screen, [".sign", ".receipt"])
  expect_in_view(tab, screen, [".receipt table", ".sum", ".receipt footer button"])
  (card, grid) = (tab.bounding_box(css(".receipt")), tab.bounding_box(css(".receipt table")))
  expect grid.x > card.x and grid.x + grid.width < card.x + card.width
}

// Expects the day's number to take one line, with the rest of the bar clear of it.
fn expect_bar_fits(tab: BrowserTab, screen: (Int, Int)) {
  expect tab.bounding_box(css(".day-bar h2")).height < 30.0
  expect_in_view(tab, screen, [".day-bar h2", ".takings", ".queue", ".day-bar button"])
  expect not tab.overflows_horizontally(css(".queue"))
}

test "the receipt fits when somebody was sent away" {
  set_time_limit(180s)
  tab = open_day()
  for place in 0..5 {
    if place == 2 {
      send_away(tab)
    } else {
      sell_recipe(tab)
      tab.click("Next customer")
    }
  }

  expect takings(tab) == "16,000" and offer(tab).starts_with("Day 2 opens with")
  for screen in screens {
    tab.resize(screen.0, screen.1)
    expect_bar_fits(tab, screen)
    expect_receipt_fits(tab, screen)
  }
}

test "the day's bar and its receipt fit for every dish, and on a far later day" {
  set_time_limit(180s)
  screen = screens[each(0..screens.size)]
  tab = open_on(screen, "/?day", each(false, true))

  // A receipt is widest when somebody was sent away, and tallest when nobody was.
  days: List<(DayNumber, Int?)> = [(2, 0), (3, 1), (4, 4), (30, none), (365, none)]
  for (number, sent_away) in days {
    var day = Day(number)
    while not day.is_closed() {
      if sent_away == day.past.size {
        day.send_away()
      } else {
        roll_and_sell(edit day, day.spot().order().recipe)
      }

      store_day(tab, day)
      expect takings(tab) == day.takings().with_commas()
      expect_bar_fits(tab, screen)
      day.call_next()
    }

    store_day(tab, day)
    expect_receipt_fits(tab, screen)
  }
}

test "a receipt with five slices fits beside the longer button, to try a day again" {
  set_time_limit(180s)
  var day = Day(365)
  while not day.is_closed() {
    roll_and_sell(edit day, [straight(:egg, 12, 100)])
    day.call_next()
  }

  tab = open_on(screens[0], "/?day", each(false, true))
  store_day(tab, day)
  expect tab.is_visible("Try day 365 again") and tab.count(css(".receipt canvas")) == 5
  for screen in screens {
    tab.resize(screen.0, screen.1)
    expect_receipt_fits(tab, screen)
  }
}

test "on a phone held sideways, a strip is dragged from its bowl, and its handles can be held" {
  tab = open_day()
  tab.resize(844, 390)
  tab.point_at("Lay tomato", 20.0, 20.0)
  tab.pointer_down()
  point_to(tab, 300, 70)
  tab.pointer_up()
  expect chapati(tab) == "A chapati with tomato, 24 wide, crossing A at 300, B at 300, C at 300"

  // This is 15 steps from the middle of the right handle, which is 11 pixels.
  drag(tab, (339, 110), (349, 110))
  expect bowls(tab) == "197 g, 196 g, 517 g"
}

const tablet = (1280, 800)

test "on a tablet, all the tools and Roll it! are on the screen" {
  set_time_limit(120s)
  tab = open_on(tablet, "/", true)
  for title in ["Big smile", "Bananas", "A day at the stall"] {
    choose(tab, title)
    expect_in_view(tab, tablet, for_laying)
  }
}

test "on a tablet, a long remark is on the screen, down to the pay" {
  set_time_limit(120s)
  tab = open_on(tablet, "/?day", true)
  var day = Day(2)
  for _ in 0..3 { day.send_away() }
  store_day(tab, day)
  expect heading(tab) == "Hibiscus for Sanyu"
  lay(tab, [straight(:egg, 12, 100)])
  roll(tab)
  expect verdict(tab)[2] == "Paid 0 shillings."
  expect_in_view(tab, tablet, [".verdict", ".tray > button"])
}

test "Roll it! is in view on three other common screens, and a resized board is painted again" {
  (width, height) = each((390, 780), (1366, 650), (1920, 950))
  tab = open_tab("/")
  tab.click("Lay tomato")
  tab.resize(width, height)
  wait(1s)
  button = tab.bounding_box("Roll it!")
  expect button.y + button.height <= F64(height)
  expect not tab.overflows_horizontally(css("html"))

  // Resizing a canvas wipes it, so this checks that it's been painted again.
  expect food_on_board(tab, 300, 75) == "bread"
  roll(tab)
  expect not tab.overflows_horizontally(css("html"))
}

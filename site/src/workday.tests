// What the tests of a day share.
import json
import test_tabs { BrowserTab, css, open_tab }
import ./day { Day }
import ./layout { Layout }
import ./player { choose, roll }
import ./queue { DayNumber }

pub fn open_day() -> BrowserTab {
  tab = open_tab("/")
  choose(tab, "A day at the stall")
  tab
}

// Opens a fresh day, as if those before it had been played.
pub fn open_day_at(number: DayNumber) -> BrowserTab {
  tab = open_day()
  store_day(tab, Day(number))
  tab
}

pub fn saved_day(tab: BrowserTab) -> Day {
  json.decode<Day>(tab.stored(:local, "day") else return Day(1))
}

// The tab hears of this as it would of another tab's save.
pub fn store_day(tab: BrowserTab, day: Day) { tab.store(:local, "day", json.encode(day)) }

// Puts a layout on the waiting customer's bread, as another tab would.
pub fn lay(tab: BrowserTab, layout: Layout) {
  var day = saved_day(tab)
  day.keep_draft(layout)
  store_day(tab, day)
}

pub fn lay_recipe(tab: BrowserTab) { lay(tab, saved_day(tab).spot().order().recipe) }

pub fn sell_recipe(tab: BrowserTab) {
  lay_recipe(tab)
  roll(tab)
}

pub fn takings(tab: BrowserTab) -> Text { tab.texts(css(".takings strong")).join("") }

// What the egg, tomato and cabbage bowls say.
pub fn bowls(tab: BrowserTab) -> Text { tab.texts(css(".grams")).join(", ") }

// What the receipt says about the day that it offers.
pub fn offer(tab: BrowserTab) -> Text { tab.texts(css(".sum > :last-child")).join("") }

pub fn take_hints(tab: BrowserTab, count: Int) {
  for _ in 0..count { tab.click("Hint, for 500 shillings") }
}

pub fn peek(tab: BrowserTab) {
  tab.click("Show")
  tab.click("Show")
}

pub fn send_away(tab: BrowserTab) {
  tab.click("Send away")
  tab.click("Yes, send away")
}

// Makes 12,000 on day 1, and stays at the receipt.
pub fn make_rent(tab: BrowserTab) {
  for _ in 0..3 {
    sell_recipe(tab)
    tab.click("Next customer")
  }

  for _ in 0..2 { send_away(tab) }
}

// What the menu says about the day.
pub fn day_tile(tab: BrowserTab) -> Text {
  tab.click("Menu")
  said = tab.texts(css(".day-tile span")).join("")
  tab.click("Close")
  said
}

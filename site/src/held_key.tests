// Holds keys down, so that they repeat.
import test_tabs { BrowserTab, open_tab }
import ./commands { Command }
import ./day { Day }
import ./player { chapati, outlines, press_times, verdict }
import ./strip { straight }
import ./workday { lay, open_day, saved_day, sell_recipe, store_day }

with test_tabs

fn hold(tab: BrowserTab, key: Str, repeats: Int) {
  tab.key_down(key)
  for _ in 0..repeats { tab.key_repeat(key) }
  tab.key_up(key)
}

test "in a day, each press of H buys one hint, however long it's held" {
  (presses, paid) = each((1, "Paid 2,500 shillings."), (2, "Paid 2,000 shillings."))
  tab = open_day()
  for _ in 0..presses { hold(tab, "h", 2) }
  expect outlines(tab) == presses
  sell_recipe(tab)
  expect verdict(tab)[2] == paid
}

test "outside a day, a held H gives one hint" {
  tab = open_tab("/")
  hold(tab, "h", 2)
  expect outlines(tab) == 1
}

test "a held arrow goes on sliding its strip" {
  tab = open_day()
  lay(tab, [straight(:tomato, 24, 300)])
  tab.press("n")
  hold(tab, "right", 2)
  expect chapati(tab) == "A chapati with tomato, 24 wide, crossing A at 309, B at 309, C at 309"
}

// What can't be undone in a day: who has left, and this customer's hints, look and sale.
fn books(tab: BrowserTab) -> (Int, Int, Bool, Bool) {
  day = saved_day(tab)
  (day.past.size, day.current.hints, day.current.saw_sketch, day.current.sale is not none)
}

// Starts day 1 afresh, with one tomato picked.
fn start_over(tab: BrowserTab) {
  store_day(tab, Day(1))
  tab.reload()
  tab.press("t")
}

// Those that need no other key held with them.
fn plain_keys() -> List<Text> {
  Command.all.map(command => Text(command.keys)).filter(keys => keys != "" and not keys.has('+'))
}

test "no key costs more for being held than for being pressed" {
  set_time_limit(480s)
  tab = open_day()
  for key in plain_keys() {
    [pressed, held] = [0, 3].map(repeats => {
      start_over(tab)
      hold(tab, key, repeats)
      books(tab)
    }) else panic("two tries")

    expect held == pressed
  }
}

test "no button costs more for having Enter or Space held on it" {
  set_time_limit(480s)
  button = each("Hint, for 500 shillings", "Send away", "Show")
  key = each("enter", "space")
  tab = open_day()
  [pressed, held] = [0, 3].map(repeats => {
    start_over(tab)
    tab.focus(button)
    hold(tab, key, repeats)
    books(tab)
  }) else panic("two tries")

  expect held == pressed
  if button.starts_with("Hint") { expect outlines(tab) == 1 }
}

test "every key that slides or shapes a strip does so again each time it repeats" {
  set_time_limit(480s)
  tab = open_day()
  for key in [
    "left", "right", "up", "down", ",", ".", "[", "]", "-", "=", "a", "s", "d", "i", "j", "l",
  ] {
    start_over(tab)
    press_times(tab, key, 3)
    pressed = copy saved_day(tab).current.layout
    start_over(tab)
    hold(tab, key, 2)
    expect saved_day(tab).current.layout == pressed
  }
}

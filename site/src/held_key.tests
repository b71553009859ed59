// Holds keys down, so that they repeat.
import test_tabs { BrowserTab, open_tab }
import ./player { chapati, verdict }
import ./workday { lay, open_day, sell_recipe, straight }

with test_tabs

fn hold(tab: BrowserTab, key: Str, repeats: Int) {
  tab.key_down(key)
  for _ in 0..repeats { tab.key_repeat(key) }
  tab.key_up(key)
}

fn outlines(tab: BrowserTab) -> Int { chapati(tab).count("Hint:") }

test "five faults, case 4: each press of H buys one hint, however long it's held" {
  (presses, paid) = each((1, "Paid 2,500 shillings."), (2, "Paid 2,000 shillings."))
  tab = open_day()
  for _ in 0..presses { hold(tab, "h", 2) }
  expect outlines(tab) == presses
  sell_recipe(tab)
  expect verdict(tab)[2] == paid
}

test "five faults, case 4: and so it does outside a day" {
  tab = open_tab("/")
  hold(tab, "h", 2)
  expect outlines(tab) == 1
}

test "five faults, case 4: a held arrow goes on sliding its strip" {
  tab = open_day()
  lay(tab, [straight(:tomato, 24, 300)])
  tab.press("n")
  hold(tab, "right", 2)
  expect chapati(tab) == "A chapati with tomato, 24 wide, crossing A at 309, B at 309, C at 309"
}

// Plays a day in two tabs at once, mostly beside one Day that takes every step itself.
import random
import test_tabs { BrowserTab, css, open_tab }
import ./bench { Bench }
import ./day { Day, roll_and_sell }
import ./player { chapati, choose, heading, sketches, verdict }
import ./strip { Filling }
import ./workday { bowls, lay_recipe, open_day, saved_day, sell_recipe, send_away, takings }

with test_tabs

type Step = lay_egg | lay_recipe | hint | switch | roll | go_on | send_away | reload | leave

fn perform(tab: BrowserTab, step: Step, edit day: Day) {
  match step {
    :lay_egg => {
      tab.press("e")
      var bench = Bench(day.current.layout)
      bench.lay(:egg)
      day.keep_draft(bench.layout)
    }
    :lay_recipe => {
      lay_recipe(tab)
      day.keep_draft(day.spot().order().recipe)
    }
    :hint => {
      tab.press("h")
      day.take_hint()
    }
    :switch => if not day.is_closed() {
      tab.click("Show")
      day.show_sketch(not day.shows_sketch)
    }
    :roll => {
      tab.press("r")
      roll_and_sell(edit day, day.current.layout)
    }
    :go_on => if tab.is_visible("Skip") {
      tab.click("Skip")
    } else if day.is_closed() {
      tab.click(css(".receipt footer button"))
      day.reopen()
    } else if not day.is_waiting() {
      tab.click("Next customer")
      day.call_next()
    }
    :send_away => if day.is_waiting() {
      send_away(tab)
      day.send_away()
    }
    :reload => tab.reload()
    :leave => for title in ["Big smile", "A day at the stall"] { choose(tab, title) }
  }
}

fn expect_shown(tab: BrowserTab, day: Day) {
  expect tab.texts(css(".day-bar h2")) == ["Day {day.number}"]
  expect tab.count(css(".receipt")) == if day.is_closed() { 1 } else { 0 }
  is_rolling = tab.is_visible("Skip")
  expect takings(tab)
    == (day.takings() - if is_rolling { day.current.pay() } else { 0 }).with_commas()
  if day.is_closed() { return }
  expect heading(tab).starts_with(day.job().title()) and tab.is_checked("Show") == day.shows_sketch
  expect tab.is_visible("Roll it!") == day.is_waiting() and not tab.is_visible("Unroll")
  if is_rolling { return }
  left = Filling.all.map(filling => day.would_leave(day.current.layout, filling))
  expect bowls(tab) == left.map(it => if it < 0 { "{-it} g short" } else { "{it} g" }).join(", ")
}

test "whichever tab takes each step, both show the one day, and the notebook gains nothing" {
  set_time_limit(180s)
  var rng = random.new(each(1, 2))
  steps = Step.all.list() + [:lay_recipe, :lay_recipe, :roll, :roll, :go_on, :go_on, :go_on]
  tabs = [open_day(), open_tab("/")]
  for tab in tabs { tab.set_frame_rate(2) }
  var day = Day(1), closings = 0
  for _ in 0..150 {
    perform(tabs[rng.below(2)], steps[rng.below(steps.size)], edit day)
    expect saved_day(tabs[0]) == day
    for tab in tabs { expect_shown(tab, day) }
    if day.is_closed() { closings += 1 }
  }

  expect closings > 0
  expect tabs[0].stored(:local, "notebook") == `{"open_at":"day","best":{},"drafts":{}}`
}

test "clicking and typing at random in a day breaks nothing" {
  set_time_limit(180s)
  tab = open_day()
  tab.set_frame_rate(2)
  tab.run_random_steps(60)
}

test "two tabs share one day, with its sketch, its sale and its next customer" {
  (first, second) = (open_day(), open_tab("/"))
  second.click("Show")
  expect sketches(first) == 3
  second.click("Show")
  sell_recipe(first)
  expect verdict(first)[2] == "Paid 3,000 shillings."
  second.press("r")
  for tab in [first, second] {
    expect takings(tab) == "3,000" and tab.texts(css(".tray > button")) == ["Next customer"]
  }

  if each(true, false) { first.click("Next customer") } else { second.click("Next customer") }
  for tab in [first, second] {
    expect heading(tab) == "Traffic lights for Okello" and chapati(tab) == "A bare chapati"
    expect takings(tab) == "3,000" and bowls(tab) == "197 g, 192 g, 441 g"
  }
}

test "Send away's question goes when another tab deals with that customer, and not before" {
  (one, other) = (open_day(), open_tab("/"))
  one.click("Send away")
  other.press("e")
  expect one.is_visible("Send Nakato away?")
  if each(true, false) { send_away(other) } else { other.click("Roll it!") }
  expect not one.is_visible("Yes, send away") and heading(one) == heading(other)
}

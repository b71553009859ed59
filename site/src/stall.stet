// The game's state, and every way that the player can change it.
import ./bench { Bench }
import ./menu { Dish }
import ./order { Verdict }
import ./serving { total_seconds }
import ./slice { cut_all }

// The chapati is flat, or is being rolled and cut, or is on the plates.
pub type Phase = laying | serving | served

pub var dish = Dish.smile
pub var bench = Bench([])
pub var phase = Phase.laying

// How far the serving has got.
pub var seconds = 0.0

pub live order = @dish.order()
pub live wanted_slices = cut_all(@order.recipe)
pub live layout = @bench.layout
pub live made_slices = cut_all(@layout)

live is_rolled = @phase != :laying
pub live verdict: Verdict? = if @is_rolled { @order.judge(@layout) } else { none }

// Every change to the chapati goes through here, so a rolled one can't be changed.
pub fn work(change: fn(edit Bench)) {
  if @phase == :laying { change(edit @bench) }
}

pub fn roll() {
  if @phase != :laying or @layout.is_empty() { return }
  work(bench => bench.put_down())
  (@phase, @seconds) = (:serving, 0.0)
  if Window.matches_media("(prefers-reduced-motion: reduce)") { finish_serving() }
}

task serve {
  run while @phase == :serving

  var last_frame = await Window.next_frame()
  while @seconds < total_seconds {
    now = await Window.next_frame()

    // A hidden tab gets no frames, so a long gap counts as a short one.
    @seconds += min(now - last_frame, 250.0) / 1000.0
    last_frame = now
  }

  finish_serving()
}

pub fn finish_serving() {
  if @phase != :serving { return }
  (@phase, @seconds) = (:served, total_seconds)
}

pub fn unroll() { @phase = :laying }

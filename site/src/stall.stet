// The game's state, and every way that the player can change it.
import storage
import ./bench { Bench }
import ./layout { Layout }
import ./menu { Dish }
import ./notebook { Notebook }
import ./order { Verdict }
import ./serving { total_seconds }
import ./slice { cut_all }

// The chapati is flat, or is being rolled and cut, or is on the plates.
pub type Phase = laying | serving | served

live saved = storage.slot("notebook", Notebook {})
pub live notebook = @saved.value

pub var dish = @notebook.dish()
pub var bench = bench_for(@dish)
pub var phase = Phase.laying

// How many strips of the order's recipe are outlined on the bread.
var hints_given = 0

// How far the serving has got.
pub var seconds = 0.0

pub live order = @dish.order()
pub live wanted_slices = cut_all(@order.recipe)
pub live hints = @order.recipe.first_items(@hints_given).list()
pub live has_more_hints = @hints_given < @order.recipe.size
pub live layout = @bench.layout
pub live made_slices = cut_all(@layout)

live is_rolled = @phase != :laying
pub live verdict: Verdict? = if @is_rolled { @order.judge(@layout) } else { none }

// Every change to the chapati goes through here, so a rolled one can't be changed.
pub fn work(change: fn(edit Bench)) {
  if @phase != :laying { return }
  change(edit @bench)
  if not @bench.is_dragging() { save_draft(@dish.name, @bench.layout) }
}

fn save_draft(name: Str, draft: Layout) {
  if (@notebook.drafts.get(name) else []) == draft { return }
  @saved.change(it => it.drafts[name] = copy draft)
}

fn bench_for(chosen: Dish) -> Bench { Bench(@notebook.drafts.get(chosen.name) else []) }

pub fn take_order(chosen: Dish) {
  if chosen != @dish {
    (@dish, @bench, @hints_given) = (chosen, bench_for(chosen), 0)
  }

  @phase = :laying
  @saved.change(it => it.open_at = chosen.name)
}

pub fn give_hint() {
  if @has_more_hints { @hints_given += 1 }
}

pub fn roll() {
  if @phase != :laying or @layout.is_empty() { return }
  work(bench => bench.put_down())
  (@phase, @seconds) = (:serving, 0.0)
  if Window.matches_media("(prefers-reduced-motion: reduce)") { finish_serving() }
}

task serve {
  run while @phase == :serving

  var last_frame = await Window.next_frame()
  while @seconds < total_seconds {
    now = await Window.next_frame()

    // A hidden tab gets no frames, so a long gap counts as a short one.
    @seconds += min(now - last_frame, 250.0) / 1000.0
    last_frame = now
  }

  finish_serving()
}

pub fn finish_serving() {
  if @phase != :serving { return }
  (@phase, @seconds) = (:served, total_seconds)
  (served, percent) = (@dish, @verdict?.percent() else return)
  @saved.change(it => it.record(served, percent))
}

pub fn unroll() { @phase = :laying }

// The game's state, and every way that the player can change it.
import ../bench { Bench, Pointer }
import ../day { Day }
import ../job { Job, day_name }
import ../layout { Layout, StripCount }
import ../passer_by
import ../round { Round }
import ../slice { ThreeSlices, Upright, cut_all }
import ./address
import ./clock
import ./saves

live saved = saves.slots(on.outside_change: catch_up())

pub live notebook = @saved.notebook.value
pub live ledger = @saved.ledger.value
pub live day = @saved.day.value

pub var round = saves.round_for(@saved, address.linked_job() else open_job())

// Outside a day, hints and the sketch cost nothing, and aren't saved.
var free_hints: StripCount = 0
var shows_free_sketch = true

// The last roll that the bowls hadn't enough for.
var refused: (Job, Layout)? = none

pub live job = @round.job
pub live is_in_day = @job is :in_day(_)
pub live is_closed = @is_in_day and @day.is_closed()
pub live phase = @round.phase
pub live verdict = @round.verdict()
pub live plates = @round.plates()
pub live order = @job.order()
pub live upright: Upright = @order?.upright else 0
live recipe: Layout = @order?.recipe else []
pub live wanted_slices: ThreeSlices = cut_all(@recipe)
pub live shows_sketch = if @is_in_day { @day.shows_sketch } else { @shows_free_sketch }

// How many strips of the order's recipe are outlined on the bread.
live hints_given: StripCount = if @is_in_day { @day.current.hints } else { @free_hints }
pub live hints = @recipe.first_items(@hints_given).list()
pub live has_more_hints = @hints_given < @recipe.size
pub live layout = @round.bench.layout
pub live refusal = if @refused == (@job, @layout) { @day.shortage(@layout) } else { none }
pub live made_slices: ThreeSlices = cut_all(@layout)

fn open_job() -> Job {
  is_at_day = address.asks_for_day() or @notebook.open_at == day_name
  if is_at_day { @day.job() } else { @notebook.job() }
}

// Takes up what's saved of this job, if that has changed. Saving this tab's copy, or undoing a step
// of it, would erase what another tab has made of it.
fn catch_up() {
  if saves.is_at(@saved, @round) { return }
  @round = saves.round_for(@saved, @job)
  clock.skip_to_end()
}

pub fn change_day(change: pure fn(edit Day)) {
  saves.change_day(@saved, change)
  catch_up()
}

pub fn work(change: fn(edit Bench)) {
  if @phase != :laying { return }
  @round.work(change)
  if not @round.bench.is_dragging() { save_draft(@job, @layout) }
}

pub fn lift(pointer: Pointer, is_canceled: Bool) {
  if @round.bench.is_held_by(pointer) { work(bench => bench.lift(pointer, is_canceled)) }
}

fn save_draft(current: Job, draft: Layout) {
  if current is :in_day(_) {
    if @day.current.layout != draft { change_day(it => it.keep_draft(draft)) }
  } else {
    saves.save_draft(@saved, current, draft)
  }
}

task keep_day_in_address {
  run while @is_in_day

  address.show(@job)
}

pub fn take_job(chosen: Job) {
  if chosen == @job {
    unroll()
  } else {
    (@round, @free_hints) = (saves.round_for(@saved, chosen), 0)
    clock.skip_to_end()
  }

  if not @is_in_day { address.show(chosen) }
  if chosen is not :off_menu(_) { saves.save_open_job(@saved, chosen) }
}

pub fn call_passer_by() {
  take_job(:off_menu(passer_by.order(Random.below(1_000_000_000))))
}

pub fn give_hint() {
  if @is_in_day { return change_day(it => it.take_hint()) }
  @free_hints = min(@free_hints + 1, @recipe.size)
}

pub fn show_sketch(is_shown: Bool) {
  if @is_in_day { return change_day(it => it.show_sketch(is_shown)) }
  @shows_free_sketch = is_shown
}

pub fn roll() {
  if @phase != :laying or @layout.is_empty() { return }
  if @is_in_day and @day.shortage(@layout) is not none {
    @refused = (@job, @layout)
    return
  }

  @round.roll()
  clock.rewind()
  rolled = copy @round
  if @is_in_day { change_day(it => it.sell(rolled)) } else { save_draft(@job, @layout) }
  if Window.matches_media("(prefers-reduced-motion: reduce)") { finish_serving() }
}

task serve {
  run while @phase == :serving

  await clock.run_to_end()
  finish_serving()
}

pub fn finish_serving() {
  if @phase != :serving { return }
  @round.finish_serving()
  clock.skip_to_end()
  if @job is :dish(_) { saves.save_score(@saved, @round) }
}

pub fn unroll() {
  if @is_in_day { return }
  @round.unroll()
  catch_up()
}

// The game's state, and every way that the player can change it.
import router
import storage
import widgets/toasts
import ./bench { Bench, Pointer }
import ./day { Day }
import ./job { Job, day_name }
import ./layout { Layout, StripCount }
import ./ledger { Ledger, ledger_from }
import ./link { code_of, order_from }
import ./notebook { Notebook, notebook_from }
import ./passer_by
import ./round { Round }
import ./serving { total_seconds }
import ./slice { ThreeSlices, Upright, cut_all }

live saved =
  storage.slot("notebook", Notebook(), from_text: notebook_from, on.outside_change: catch_up())

pub live notebook = @saved.value

live saved_ledger = storage.slot("ledger", Ledger(), from_text: ledger_from)

pub live ledger = @saved_ledger.value

// The working day is kept apart from the notebook, so that neither can spoil the other.
live saved_day = storage.slot("day", Day(@ledger.day_reached), on.outside_change: follow_day())

pub live day = @saved_day.value

pub var round = round_for(linked_job() else open_job())

// Outside a day, hints and the sketch cost nothing, and aren't saved.
var free_hints: StripCount = 0
var shows_free_sketch = true

// The last roll that the bowls hadn't enough for.
var refused: (Job, Layout)? = none

// How far the serving has got. A round that's taken up already served has had its show.
pub var seconds = total_seconds

pub live job = @round.job
pub live is_in_day = @job is :in_day(_)
pub live is_closed = @is_in_day and @day.is_closed()
pub live phase = @round.phase
pub live verdict = @round.verdict()
pub live plates = @round.plates()
pub live order = @job.order()
pub live upright: Upright = @order?.upright else 0
live recipe: Layout = @order?.recipe else []
pub live wanted_slices: ThreeSlices = cut_all(@recipe)
pub live shows_sketch = if @is_in_day { @day.shows_sketch } else { @shows_free_sketch }

// How many strips of the order's recipe are outlined on the bread.
live hints_given: StripCount = if @is_in_day { @day.current.hints } else { @free_hints }
pub live hints = @recipe.first_items(@hints_given).list()
pub live has_more_hints = @hints_given < @recipe.size
pub live layout = @round.bench.layout
pub live refusal = if @refused == (@job, @layout) { @day.shortage(@layout) } else { none }
pub live made_slices: ThreeSlices = cut_all(@layout)

fn open_job() -> Job {
  is_at_day = router.query(day_name) is not none or @notebook.open_at == day_name
  if is_at_day { @day.job() } else { @notebook.job() }
}

fn round_for(chosen: Job) -> Round {
  if chosen is :in_day(_) { @day.round() } else { Round(chosen, @notebook.draft_for(chosen)) }
}

// Takes up what another tab has made of this chapati, since saving this copy or undoing a step of
// it would erase that. A chapati that's rolled waits until it's unrolled.
fn catch_up() {
  if @is_in_day or @phase != :laying or not @notebook.has_draft_for(@job) { return }
  if @notebook.draft_for(@job) != @round.bench.settled_layout() { @round = round_for(@job) }
}

// Brings the board into line with the saved day, whichever tab changed that.
fn follow_day() {
  if not @is_in_day or @day.is_at(@round) { return }
  (@round, @seconds) = (@day.round(), total_seconds)
}

// A change is only made to the day that this tab has seen. If another tab has got there first, it
// could fall on a customer that the player didn't mean.
pub fn change_day(change: pure fn(edit Day)) {
  seen = copy @day
  @saved_day.change(it => if it == seen { change(edit it) })
  now = copy @day
  if now.is_closed() { @saved_ledger.change(it => it.record(now)) }
  follow_day()
}

pub fn work(change: fn(edit Bench)) {
  if @phase != :laying { return }
  @round.work(change)
  if not @round.bench.is_dragging() { save_draft(@job, @layout) }
}

pub fn lift(pointer: Pointer, is_canceled: Bool) {
  if @round.bench.is_held_by(pointer) { work(bench => bench.lift(pointer, is_canceled)) }
}

fn save_draft(current: Job, draft: Layout) {
  if current is :in_day(_) {
    if @day.current.layout != draft { change_day(it => it.keep_draft(draft)) }
  } else if @notebook.draft_for(current) != draft {
    @saved.change(it => it.keep_draft(current, draft))
  }
}

fn save_open_job(current: Job) { @saved.change(it => it.open_at = current.name()) }

fn save_score(served: Round) { @saved.change(it => it.record(served)) }

fn linked_job() -> Job? { :off_menu(try order_from(try router.query("order"))) }

task explain_bad_link {
  if router.query("order") is none or linked_job() is not none { return }
  toasts.show("That link doesn't hold an order that can be rolled.", kind: :warning)
}

// With the day in its address, a tab is reloaded there whatever another tab has opened since.
task keep_day_in_address {
  run while @is_in_day

  router.replace("?day")
}

pub fn take_job(chosen: Job) {
  if chosen == @job {
    unroll()
  } else {
    (@round, @free_hints, @seconds) = (round_for(chosen), 0, total_seconds)
  }

  if chosen is :off_menu(wanted) {
    router.replace("?order={code_of(wanted.recipe)}")
  } else {
    if not @is_in_day { router.replace("?") }
    save_open_job(chosen)
  }
}

pub fn call_passer_by() {
  take_job(:off_menu(passer_by.order(Random.below(1_000_000_000))))
}

pub fn give_hint() {
  if @is_in_day { return change_day(it => it.take_hint()) }
  @free_hints = min(@free_hints + 1, @recipe.size)
}

pub fn show_sketch(is_shown: Bool) {
  if @is_in_day { return change_day(it => it.show_sketch(is_shown)) }
  @shows_free_sketch = is_shown
}

pub fn roll() {
  if @phase != :laying or @layout.is_empty() { return }
  if @is_in_day and @day.shortage(@layout) is not none {
    @refused = (@job, @layout)
    return
  }

  @round.roll()
  @seconds = 0.0
  rolled = copy @round
  if @is_in_day { change_day(it => it.sell(rolled)) } else { save_draft(@job, @layout) }
  if Window.matches_media("(prefers-reduced-motion: reduce)") { finish_serving() }
}

task serve {
  run while @phase == :serving

  var last_frame = await Window.next_frame()
  while @seconds < total_seconds {
    now = await Window.next_frame()

    // A hidden tab gets no frames, so a long gap counts as a short one.
    @seconds += min(now - last_frame, 250.0) / 1000.0
    last_frame = now
  }

  finish_serving()
}

pub fn finish_serving() {
  if @phase != :serving { return }
  @round.finish_serving()
  @seconds = total_seconds
  if @job is :dish(_) { save_score(@round) }
}

pub fn unroll() {
  if @is_in_day { return }
  @round.unroll()
  catch_up()
}

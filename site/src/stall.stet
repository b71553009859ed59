// The game's state, and every way that the player can change it.
import router
import storage
import widgets/toasts
import ./bench { Bench }
import ./job { Job }
import ./layout { Layout, StripCount }
import ./link { code_of, order_from }
import ./notebook { Notebook, notebook_from }
import ./passer_by
import ./round { Round }
import ./serving { total_seconds }
import ./slice { ThreeSlices, Upright, cut_all }

live saved =
  storage.slot("notebook", Notebook(), from_text: notebook_from, on.outside_change: catch_up())

pub live notebook = @saved.value

pub var round = round_for(linked_job() else @notebook.job())

// How many strips of the order's recipe are outlined on the bread.
var hints_given: StripCount = 0

// How far the serving has got.
pub var seconds = 0.0

pub live job = @round.job
pub live phase = @round.phase
pub live verdict = @round.verdict()
pub live plates = @round.plates()
pub live order = @job.order()
pub live upright: Upright = @order?.upright else 0
live recipe: Layout = @order?.recipe else []
pub live wanted_slices: ThreeSlices = cut_all(@recipe)
pub live hints = @recipe.first_items(@hints_given).list()
pub live has_more_hints = @hints_given < @recipe.size
pub live layout = @round.bench.layout
pub live made_slices: ThreeSlices = cut_all(@layout)

fn round_for(chosen: Job) -> Round { Round(chosen, @notebook.draft_for(chosen)) }

// Takes up what another tab has made of this chapati, since saving this copy or undoing a step of
// it would erase that. A chapati that's rolled waits until it's unrolled.
fn catch_up() {
  if @phase != :laying or not @notebook.has_draft_for(@job) { return }
  if @notebook.draft_for(@job) != @round.bench.settled_layout() { @round = round_for(@job) }
}

pub fn work(change: fn(edit Bench)) {
  if @phase != :laying { return }
  @round.work(change)
  if not @round.bench.is_dragging() { save_draft(@job, @layout) }
}

fn save_draft(current: Job, draft: Layout) {
  if @notebook.draft_for(current) != draft { @saved.change(it => it.keep_draft(current, draft)) }
}

fn save_open_job(current: Job) { @saved.change(it => it.open_at = current.name()) }

fn save_score(served: Round) { @saved.change(it => it.record(served)) }

fn linked_job() -> Job? { :off_menu(try order_from(try router.query("order"))) }

task explain_bad_link {
  if router.query("order") is none or linked_job() is not none { return }
  toasts.show("That link doesn't hold an order that can be rolled.", kind: :warning)
}

pub fn take_job(chosen: Job) {
  if chosen == @job { unroll() } else { (@round, @hints_given) = (round_for(chosen), 0) }
  if chosen is :off_menu(wanted) {
    router.replace("?order={code_of(wanted.recipe)}")
  } else {
    router.replace("?")
    save_open_job(chosen)
  }
}

pub fn call_passer_by() {
  take_job(:off_menu(passer_by.order(Random.below(1_000_000_000))))
}

pub fn give_hint() { @hints_given = min(@hints_given + 1, @recipe.size) }

pub fn roll() {
  if @phase != :laying or @layout.is_empty() { return }
  @round.roll()
  @seconds = 0.0
  save_draft(@job, @layout)
  if Window.matches_media("(prefers-reduced-motion: reduce)") { finish_serving() }
}

task serve {
  run while @phase == :serving

  var last_frame = await Window.next_frame()
  while @seconds < total_seconds {
    now = await Window.next_frame()

    // A hidden tab gets no frames, so a long gap counts as a short one.
    @seconds += min(now - last_frame, 250.0) / 1000.0
    last_frame = now
  }

  finish_serving()
}

pub fn finish_serving() {
  if @phase != :serving { return }
  @round.finish_serving()
  @seconds = total_seconds
  if @job is :dish(_) { save_score(@round) }
}

pub fn unroll() {
  @round.unroll()
  catch_up()
}

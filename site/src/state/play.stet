// What the cook can do at any job. What differs between free play and a day is left to their files.
import ../bench { Bench, Lifting, Pointer }
import ../job { Job }
import ../passer_by
import ./clock
import ./day_play
import ./free_play
import ./moves { Move }
import ./stall

live aids = if stall.is_in_day { day_play.aids } else { free_play.aids }

pub live shows_sketch = @aids.shows_sketch
pub live hints = stall.recipe.first_items(@aids.hints).list()
pub live has_more_hints = @aids.hints < stall.recipe.size

fn make(move: Move, job: Job) {
  if job is :in_day(_) { day_play.make(move, job) } else { free_play.make(move, job) }
}

pub fn take_job(chosen: Job) { make(:choose, chosen) }

pub fn call_passer_by() {
  take_job(:off_menu(passer_by.order(Random.below(1_000_000_000))))
}

pub fn work(change: fn(edit Bench)) {
  if stall.phase != :laying { return }
  stall.change_round(round => round.work(change))
  if not stall.round.bench.is_dragging() { make(:keep_draft, stall.job) }
}

pub fn lift(pointer: Pointer, how: Lifting) {
  if stall.round.bench.is_held_by(pointer) { work(bench => bench.lift(pointer, how)) }
}

pub fn give_hint() { make(:take_hint, stall.job) }

pub fn show_sketch(is_shown: Bool) { make(:show_sketch(is_shown), stall.job) }

pub fn roll() {
  if stall.phase != :laying or stall.layout.is_empty() { return }
  make(:roll, stall.job)

  // A day may refuse the roll.
  if stall.phase != :serving { return }
  clock.rewind()
  if Window.matches_media("(prefers-reduced-motion: reduce)") { finish_serving() }
}

task serve {
  run while stall.phase == :serving

  await clock.run_to_end()
  finish_serving()
}

pub fn finish_serving() {
  if stall.phase != :serving { return }
  stall.change_round(round => round.finish_serving())
  clock.skip_to_end()
  make(:hear_verdict, stall.job)
}

pub fn unroll() { make(:unroll, stall.job) }

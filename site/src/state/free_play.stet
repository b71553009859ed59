// Play outside a day: a dish from the menu, a link, a passer-by or Cook's own. Chapatis and stars
// go in the notebook.
import ../job { Job }
import ./address
import ./moves { Aids, Move }
import ./saves
import ./stall

// Help costs nothing here, and isn't saved.
internal var aids = Aids { hints: 0, shows_sketch: true }

internal fn make(move: Move, job: Job) {
  proved require job is not :in_day(_)

  match move {
    :choose => go_to(job)
    :keep_draft => saves.save_draft(stall.saved, job, stall.layout)
    :take_hint => @aids.hints = min(@aids.hints + 1, stall.recipe.size)
    :show_sketch(is_shown) => @aids.shows_sketch = is_shown
    :roll => {
      stall.change_round(round => round.roll())

      // Rolling ends a drag, which hasn't been saved yet.
      saves.save_draft(stall.saved, job, stall.layout)
    }
    :hear_verdict => if job is :dish(_) { saves.save_score(stall.saved, stall.round) }
    :unroll => unroll()
  }
}

fn go_to(job: Job) {
  if job == stall.job {
    unroll()
  } else {
    stall.take_up(job)
    @aids.hints = 0
  }

  address.show(job)

  // An order that's off the menu is found again by its address.
  if job is not :off_menu(_) { saves.save_open_job(stall.saved, job) }
}

// Another tab may have changed the chapati while this one had it rolled.
fn unroll() {
  stall.change_round(round => round.unroll())
  stall.catch_up()
}

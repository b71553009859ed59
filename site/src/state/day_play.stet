// Play in a day. Each move changes the saved day at once, and the board follows that.
import ../day { Day }
import ../job { Job }
import ../layout { Layout }
import ./address
import ./moves { Aids, Move }
import ./saves
import ./stall

internal live aids = Aids { hints: stall.day.current.hints, shows_sketch: stall.day.shows_sketch }

// The last roll that the bowls hadn't enough for.
var refused: (Job, Layout)? = none

pub live refusal = if @refused == (stall.job, stall.layout) {
  stall.day.shortage(stall.layout)
} else {
  none
}

internal fn make(move: Move, job: Job) {
  match move {
    :choose => {
      if job != stall.job { stall.take_up(job) }
      saves.save_open_job(stall.saved, job)
    }
    :keep_draft => keep_draft(stall.layout)
    :take_hint => change(day => day.take_hint())
    :show_sketch(is_shown) => change(day => day.show_sketch(is_shown))
    :roll => sell()

    // The sale was made as the roll began, and it's final.
    :hear_verdict | :unroll => {}
  }
}

pub fn change(make_change: pure fn(edit Day)) {
  saves.change_day(stall.saved, make_change)
  stall.catch_up()
}

fn keep_draft(draft: Layout) {
  if stall.day.current.layout != draft { change(day => day.keep_draft(draft)) }
}

fn sell() {
  if stall.day.shortage(stall.layout) is not none {
    @refused = (stall.job, stall.layout)
    return
  }

  stall.change_round(round => round.roll())
  rolled = copy stall.round
  change(day => day.sell(rolled))
}

task keep_day_in_address {
  run while stall.is_in_day

  address.show(stall.job)
}

// The round that's on the board, and all that the views read from it. play.stet has the ways to
// change it.
import ../job { Job, day_name }
import ../layout { Layout }
import ../round { Round }
import ../slice { ThreeSlices, Upright, cut_all }
import ./address
import ./clock
import ./saves

internal live saved = saves.slots(on.outside_change: catch_up())

pub live notebook = @saved.notebook.value
pub live ledger = @saved.ledger.value
pub live day = @saved.day.value

pub var round = saves.round_for(@saved, opening_job())

pub live job = @round.job
pub live is_in_day = @job is :in_day(_)
pub live is_closed = @is_in_day and @day.is_closed()
pub live phase = @round.phase
pub live verdict = @round.verdict()
pub live plates = @round.plates()
pub live order = @job.order()
pub live upright: Upright = @order?.upright else 0
pub live recipe: Layout = @order?.recipe else []
pub live wanted_slices: ThreeSlices = cut_all(@recipe)
pub live layout = @round.bench.layout
pub live made_slices: ThreeSlices = cut_all(@layout)

fn opening_job() -> Job {
  if address.linked_job() is some(linked) { return linked }
  is_at_day = address.asks_for_day() or @notebook.open_at == day_name
  if is_at_day { @day.job() } else { @notebook.job() }
}

internal fn change_round(change: fn(edit Round)) { change(edit @round) }

// Puts what's saved of a job on the board. If that's already served, it has had its show.
internal fn take_up(chosen: Job) {
  @round = saves.round_for(@saved, chosen)
  clock.skip_to_end()
}

// Brings the board into line with what's saved. Saving this tab's own copy, or undoing a step of
// it, would erase what another tab has done.
internal fn catch_up() {
  if not saves.is_at(@saved, @round) { take_up(@job) }
}

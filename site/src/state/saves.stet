// All that the browser keeps, and the only four ways to change it.
import storage
import ../day { Day }
import ../job { Job }
import ../layout { Layout }
import ../ledger { Ledger, ledger_from }
import ../notebook { Notebook, notebook_from }
import ../round { Round }

// `on.outside_change` is called when another tab has saved the notebook or the day.
pub helper slots(on.outside_change) {
  pub live notebook = storage.slot(
    "notebook",
    Notebook(),
    from_text: notebook_from,
    on.outside_change: on.outside_change(),
  )

  pub live ledger = storage.slot("ledger", Ledger(), from_text: ledger_from)

  // The working day is kept apart from the notebook, so that neither can spoil the other.
  pub live day =
    storage.slot("day", Day(@ledger.value.day_reached), on.outside_change: on.outside_change())
}

// The round that a tab takes up when it comes to this job.
pub fn round_for(saved: slots, job: Job) -> Round {
  if job is :in_day(_) { saved.day.value.round() } else { saved.notebook.value.round_for(job) }
}

// Whether a tab that has this round is up to date.
pub fn is_at(saved: slots, round: Round) -> Bool {
  if round.job is :in_day(_) {
    saved.day.value.is_at(round)
  } else {
    saved.notebook.value.is_at(round)
  }
}

pub fn save_draft(saved: slots, job: Job, draft: Layout) {
  proved require job is not :in_day(_)

  if saved.notebook.value.draft_for(job) == draft { return }
  saved.notebook.change(it => it.keep_draft(job, draft))
}

pub fn save_open_job(saved: slots, job: Job) {
  saved.notebook.change(it => it.open_at = job.name())
}

pub fn save_score(saved: slots, served: Round) { saved.notebook.change(it => it.record(served)) }

// A change is only made to the day that this tab has seen. If another tab has got there first, it
// could fall on a customer that the player didn't mean.
pub fn change_day(saved: slots, change: pure fn(edit Day)) {
  seen = copy saved.day.value
  saved.day.change(it => if it == seen { change(edit it) })
  now = copy saved.day.value
  if now.is_closed() { saved.ledger.change(it => it.record(now)) }
}

// What's kept between visits: the best match for each dish, and the chapati that was left for it.
must not panic

import json { Json }
import ./job { Job, job_named }
import ./layout { Layout }
import ./likeness { Percent }
import ./link { order_from }
import ./menu { Dish }
import ./order { Order, Stars, stars_for }
import ./round { Round }

// There's no end to the orders that are off the menu, so only this many of their chapatis are kept.
const most_off_menu = 60

// Dishes are kept by name, so that the menu can change without making a notebook unreadable.
pub type Notebook {
  pub open_at: Text = "",
  best: Map<Text, Percent> = Map(),
  drafts: Map<Text, Layout> = Map(),
}
  // Nothing but a round that's been served can change a score.
  claim every method except [record] { identical(@best, old @best) }
  claim every method except [keep_draft] { identical(@drafts, old @drafts) }

pub Notebook is Json

pub fn Notebook.new() -> Notebook { Notebook {} }

// Reads what was saved, leaving out any score or chapati that breaks a rule.
pub fn notebook_from(text: Str) -> Notebook? {
  if json.try_decode<Notebook>(text) is some(whole) { return whole }
  saved = json.parse(text) catch _ { return none }
  Notebook {
    open_at: saved.at("open_at").as_text() else "",
    best: readable_entries<Percent>(saved.at("best")),
    drafts: readable_entries<Layout>(saved.at("drafts")),
  }
}

fn readable_entries<T: Json + Owned>(object: json.Node) -> Map<Text, T> {
  var entries = Map<Text, T>()
  for member in object.as_object() else return entries {
    entries[member.name] = member.value.decode<T>() catch _ { continue }
  }

  entries
}

pub fn Notebook.job(self) -> Job { job_named(@open_at) else :dish(Dish.all[0]) }

pub fn Notebook.has_draft_for(self, job: Job) -> Bool { @drafts.has(job.name()) }

pub fn Notebook.draft_for(self, job: Job) -> Layout { @drafts.get(job.name()) else [] }

// The round that a tab takes up when it comes to this job.
pub fn Notebook.round_for(self, job: Job) -> Round { Round(job, @draft_for(job)) }

// Whether a tab that has this round is up to date. A chapati that's rolled waits until it's
// unrolled, and one that the notebook has lost stays on the board.
pub fn Notebook.is_at(self, round: Round) -> Bool {
  round.phase != :laying
    or not @has_draft_for(round.job)
    or @draft_for(round.job) == round.bench.settled_layout()
}

// What the chapatis that are off the menu are saved under, from the one that was left longest ago.
// An old save may have some whose orders are too deep to open, and those mustn't crowd out the
// rest.
fn Notebook.off_menu_names(self) -> List<Text> {
  @drafts.keys().filter(name => job_named(name) is none and order_from(name) is not none)
}

// The orders off the menu that have a chapati to go back to, with the latest first.
pub fn Notebook.earlier_orders(self) -> List<Order> {
  @off_menu_names().reversed().filter_map(name => order_from(name))
}

pub fn Notebook.keep_draft(edit self, job: Job, draft: Layout) {
  proved require job is not :in_day(_)
  claim @draft_for(job) == draft

  // No other chapati is changed or lost, unless it's the oldest of a full set off the menu.
  spec earlier = old @off_menu_names()
  claim every name, kept in old @drafts {
    name == job.name()
      or @drafts.get(name) == kept
      or (job_named(name) is none and earlier.size >= most_off_menu and name == earlier[0])
  }

  saved_as = job.name()
  if job is :off_menu(_) and not @drafts.has(saved_as) {
    names = @off_menu_names()
    if names.size >= most_off_menu { @drafts.retain((name, _) => name != names[0]) }
  }

  // It's taken out first so that it goes to the end, as the latest.
  @drafts.retain((name, _) => name != saved_as)
  @drafts[saved_as] = draft
}

pub fn Notebook.best_for(self, dish: Dish) -> Percent? { @best.get(dish.name) }

pub fn Notebook.stars(self, dish: Dish) -> Stars { stars_for(@best_for(dish) else 0) }

pub fn Notebook.total_stars(self) -> Int { Dish.all.sum(dish => Int(@stars(dish))) }

pub fn Notebook.record(edit self, round: Round) {
  // A dish only gets its own customer's score for the roll that's on the plates.
  claim every dish: Dish {
    if round.phase == :served and round.job == :dish(dish) {
      earned = dish.order().judge(round.bench.layout).percent()
      @best_for(dish) == max(earned, old @best_for(dish) else 0)
    } else {
      @best_for(dish) == old @best_for(dish)
    }
  }

  // A worse roll never takes away what was earned.
  claim every other: Dish { (@best_for(other) else 0) >= (old @best_for(other) else 0) }

  :dish(dish) = round.job else return
  percent = round.verdict()?.percent() else return
  @best[dish.name] = max(percent, @best_for(dish) else 0)
}

// The next dish round the menu that has stars left to earn, apart from this one.
pub fn Notebook.next_after(self, dish: Dish) -> Dish? {
  others = Dish.all[Int(dish) + 1..] + Dish.all[..Int(dish)]
  others.first_where(other => @stars(other) < 3)
}

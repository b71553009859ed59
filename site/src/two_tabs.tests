// Plays the page in two tabs at once, mostly beside a plain model of what each shows and saves.
import json
import random
import test_tabs { BrowserTab, css, open_tab, wait }
import ./bench { Bench }
import ./job { Job }
import ./layout { Layout }
import ./menu { Dish }
import ./notebook { Notebook }
import ./player { chapati, choose, drag, lay_smile, point_to, roll, scores, store_notebook }

with test_tabs

type Side = left | right
type Choice = smile | bananas | own
type Step = lay_egg | take_off | undo | roll | skip | unroll | choose(Choice) | reload | wait

table dish_of(choice: Choice) -> Dish? {
  :smile   => :smile
  :bananas => :bananas
  :own     => none
}

fn job_of(choice: Choice) -> Job {
  if dish_of(choice) is some(dish) { :dish(dish) } else { :own }
}

data Cook { choice: Choice, bench: Bench, is_rolled: Bool = false, is_served: Bool = false }

// There's one chapati for each order, whichever tab works on it.
data Model {
  cooks: List<Cook> = [],
  open_at: Choice = :smile,
  drafts: List<Layout>,
  best: Map<Dish, Int> = Map(),
}

fn Model.cook_for(self, choice: Choice) -> Cook {
  Cook { choice, bench: Bench(@drafts[Int(choice)]) }
}

fn Cook.scores(self) -> List<Int> {
  dish = dish_of(@choice) else return []
  if @is_served {
    dish.order().judge(@bench.layout).slices.map(it => Int(it.percent))
  } else {
    []
  }
}

fn Model.serve(edit self, side: Side) {
  edit cook = @cooks[Int(side)]
  if not cook.is_rolled or cook.is_served { return }
  cook.is_served = true
  dish = dish_of(cook.choice) else return
  @best[dish] = max(@best.get(dish) else 0, cook.scores().min() else 0)
}

fn Model.follow(edit self, side: Side, step: Step) {
  var cook = copy @cooks[Int(side)]
  match step {
    :lay_egg | :take_off | :undo => {
      if cook.is_rolled { return }
      if step == :lay_egg { cook.bench.lay(:egg) }
      if step == :undo { cook.bench.undo() }
      if step == :take_off {
        cook.bench.pick_next()
        cook.bench.remove_picked()
      }

      @drafts[Int(cook.choice)] = cook.bench.layout
    }
    :roll => {
      if cook.bench.layout.is_empty() { return }
      cook.bench.put_down()
      cook.is_rolled = true
    }
    :unroll => if cook.is_served { (cook.is_rolled, cook.is_served) = (false, false) }
    :choose(choice) => {
      if choice != cook.choice { cook = @cook_for(choice) }
      (cook.is_rolled, cook.is_served, @open_at) = (false, false, choice)
    }
    :reload => cook = @cook_for(@open_at)
    :skip => return @serve(side)
    :wait => {
      for any_side in Side.all { @serve(any_side) }
      return
    }
  }

  @cooks[Int(side)] = cook
}

// A flat chapati is always the saved one, and one that's changed elsewhere has nothing to undo.
fn Model.catch_up(edit self) {
  for side in Side.all {
    cook = @cooks[Int(side)]
    if not cook.is_rolled and cook.bench.layout != @drafts[Int(cook.choice)] {
      @cooks[Int(side)] = @cook_for(cook.choice)
    }
  }
}

// What the board should say. All the strips in these tests are straight and whole.
fn Cook.board(self) -> Text {
  if @is_rolled { return "The roll, in three slices" }
  strips = @bench.layout.map(strip => {
    x = strip.top_x
    "{strip.filling.name}, {strip.width} wide, crossing A at {x}, B at {x}, C at {x}"
  })

  if strips.is_empty() { "A bare chapati" } else { "A chapati with {strips.join("; ")}" }
}

fn perform(tab: BrowserTab, step: Step) {
  match step {
    :lay_egg => tab.press("e")
    :take_off => for key in ["n", "delete"] { tab.press(key) }
    :undo => tab.press("ctrl+z")
    :roll => tab.press("r")
    :skip => if tab.is_visible("Skip") { tab.click("Skip") }
    :unroll => if tab.is_visible("Unroll") { tab.click("Unroll") }
    :choose(choice) => choose(tab, job_of(choice).title())
    :reload => tab.reload()
    :wait => wait(7s)
  }
}

fn play(steps: [(Side, Step)]) -> Model {
  // Each dish starts with a chapati that's close to it, and so scores differently for the other.
  drafts: List<Layout> = [
    Dish.smile.order().recipe[..2].list(),
    Dish.bananas.order().recipe,
    Dish.smile.order().recipe,
  ]
  var model = Model { drafts }, notebook = Notebook()
  for choice in Choice.all { notebook.keep_draft(job_of(choice), drafts[Int(choice)]) }
  tabs = Side.all.map(_ => open_tab("/"))
  store_notebook(tabs[0], notebook)
  for tab in tabs {
    tab.reload()
    tab.set_frame_rate(4)
    model.cooks.push(model.cook_for(:smile))
  }

  for (side, step) in steps {
    perform(tabs[Int(side)], step)
    model.follow(side, step)
    model.catch_up()
    for i, tab in tabs {
      expect chapati(tab) == model.cooks[i].board()
      due = model.cooks[i].scores()
      expect scores(tab) == List.filled_by(due.size, k => "{Char('A' + u8(k))} {due[k]}%")
      expect tab.texts(css(".verdict strong"))
        == if due.min() is some(least) { ["{least}% match"] } else { [] }
    }

    saved = json.decode<Notebook>(tabs[0].stored(:local, "notebook") else "")
    for dish in Dish.all { expect saved.best_for(dish) == model.best.get(dish) }
    expect Choice.all.map(choice => saved.draft_for(job_of(choice))) == model.drafts
  }

  model
}

const every_step: List<Step> = [
  :lay_egg, :take_off, :undo, :roll, :skip, :unroll, :reload, :wait,
  :choose(:smile), :choose(:bananas), :choose(:own),
]

test "whatever is done in the middle of a roll, each tab shows and saves only its own verdict" {
  set_time_limit(180s)
  step = every_step[each(0..every_step.size)]
  _ = play([
    (:left, :roll),
    (:right, :choose(:bananas)),
    (:right, :roll),
    (:left, step),
    (:left, :wait),
  ])
}

test "whatever one tab does next, the other's work on the same chapati is built on and not lost" {
  set_time_limit(180s)
  step = every_step[each(0..every_step.size)]
  _ = play([
    (:left, :lay_egg), (:right, :lay_egg), (:left, step),
    (:left, :roll), (:right, :take_off), (:left, :skip), (:left, step), (:left, :lay_egg),
  ])
}

// Opening the tabs is slow, so this takes a few long walks in place of many short ones.
test "two tabs show and save what the model does, all through a long, aimless session" {
  set_time_limit(180s)
  var rng = random.new(each(1, 2, 3))
  choices: List<Step> = every_step + [:roll, :roll, :roll, :skip, :skip, :unroll]
  model = play(List.filled_by(80, _ => (Side.all[rng.below(2)], choices[rng.below(choices.size)])))
  expect not model.best.is_empty()
}

test "a roll that's given up scores nothing, and one that's changed is judged afresh" {
  set_time_limit(180s)
  model = play([
    (:left, :roll), (:left, :choose(:smile)), (:left, :wait),
    (:left, :roll), (:left, :choose(:bananas)), (:left, :wait),
    (:left, :roll), (:left, :reload), (:left, :wait),
    (:left, :lay_egg), (:left, :roll), (:right, :roll), (:left, :wait),
    (:left, :unroll), (:left, :take_off), (:left, :roll), (:left, :skip),
    (:right, :choose(:own)), (:right, :roll), (:right, :skip),
  ])
  expect model.best.keys() == [:bananas, :smile] and model.best.get(:smile) == 66
}

test "two tabs both keep their work" {
  (one, other) = (open_tab("/"), open_tab("/"))
  choose(other, "Bananas")
  lay_smile(one)
  other.click("Lay egg")
  roll(one)
  other.click("Wider")
  other.reload()
  expect other.texts(css(".total")) == ["★ 3 / 36"]
  expect chapati(other) == "A chapati with egg, 48 wide, crossing A at 110, B at 110, C at 110"
}

test "a click in a tab that was left open doesn't erase what was laid in another" {
  (one, other) = (open_tab("/"), open_tab("/"))
  lay_smile(one)
  before = chapati(one)
  drag(other, (500, 70), (500, 70))
  one.reload()
  expect chapati(one) == before
}

test "a drag and its Undo outlast another tab's save of a different chapati" {
  (one, other) = (open_tab("/"), open_tab("/"))
  one.click("Lay egg")
  before = chapati(one)
  point_to(one, 110, 70)
  one.pointer_down()
  point_to(one, 200, 70)
  choose(other, "Bananas")
  other.press("t")
  point_to(one, 300, 70)
  one.pointer_up()
  expect chapati(one) == "A chapati with egg, 44 wide, crossing A at 300, B at 300, C at 300"
  one.click("Undo")
  expect chapati(one) == before
}

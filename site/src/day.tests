import random
import ./menu { Dish }
import ./queue { spots_on }
import ./strip { Strip, straight }

// Rolls the layout for the waiting customer, and sells it if it can be sold.
pub fn roll_and_sell(edit day: Day, layout: Layout) {
  var round = Round(day.job(), layout)
  round.roll()
  day.sell(round)
}

fn Day.bowls(self) -> List<Int> { Filling.all.map(filling => @stock(filling)) }

test "every day can be finished from its opening stock, with three stars for all five" {
  number: DayNumber = each(1, 2, 3, 4, 5, 8, 32, 1000, Int.max_value() - 1)
  var day = Day(number)
  for spot in spots_on(number) {
    roll_and_sell(edit day, spot.order().recipe)
    expect day.current.sale?.stars == 3
    day.call_next()
  }

  expect day.is_closed() and day.takings() == 20_000 and day.on_offer() == number + 1
}

test "the first filling that's short is named, and the last gram can be used" {
  too_much = Filling.all.flat_map(filling => List.filled(4, straight(filling, 160, 300)))
  day = Day(1)
  expect day.shortage(too_much.reversed()) == Shortage { filling: :egg, needed: 640, left: 197 }
  expect day.shortage(too_much[4..].reversed())?.filling == :tomato
  expect day.shortage(too_much[8..].list())?.filling == :cabbage
  expect day.shortage(List.filled(2, straight(:tomato, 120, 300))) is none
}

test "a roll is only sold to the customer that it was rolled for, and only once it's rolled" {
  recipe = Dish.smile.order().recipe
  var day = Day(1)
  day.sell(Round(day.job(), recipe))
  for job in [Job.dish(:smile), :own, Day(2).job(), :in_day(Spot { day: 1, place: 1 })] {
    var round = Round(job, recipe)
    round.roll()
    day.sell(round)
  }

  expect day == Day(1)
}

type Step =
  | hint
  | show
  | hide
  | lay
  | roll_recipe
  | roll_part
  | roll_heap(Filling)
  | next
  | send_away
  | reopen

// A day's rules, as a till would keep them, with running totals.
data Till {
  number: DayNumber,
  bowls: List<Int>,
  takings: Int = 0,
  gone: Int = 0,
  hints: Int = 0,
  has_tip: Bool = true,
  has_paid: Bool = false,
}

fn weigh(layout: [Strip], filling: Filling) -> Int {
  layout
    .filter(it => it.filling == filling)
    .sum(it => { (it.width * (it.bottom_y - it.top_y) + 199) / 200 })
}

fn open_till(number: DayNumber) -> Till {
  strips = spots_on(number).flat_map(spot => spot.order().recipe)
  var bowls = Filling.all.map(filling => (weigh(strips, filling) * 11 + 9) / 10)
  for _ in 1..number {
    bowls = Filling.all.map(filling => max(bowls[Int(filling)] - 3, weigh(strips, filling)))
  }

  Till { number, bowls }
}

fn layout_for(step: Step, recipe: Layout) -> Layout {
  match step {
    :roll_part => recipe[1..].list()
    :roll_heap(filling) => [straight(filling, 150, 300)]
    else => recipe
  }
}

fn Till.follow(edit self, step: Step) {
  if @gone == 5 {
    if step == :reopen {
      self = open_till(if @takings >= 10_000 { @number + 1 } else { @number })
    }

    return
  }

  if step == if @has_paid { Step.next } else { Step.send_away } {
    (@gone, @hints, @has_tip, @has_paid) = (@gone + 1, 0, true, false)
    return
  }

  if @has_paid { return }
  order = Spot { day: @number, place: @gone }.order()
  if step == :hint { @hints = min(@hints + 1, order.recipe.size) }
  if step is :hint | :show { @has_tip = false }
  if step is not :roll_recipe | :roll_part | :roll_heap(_) { return }
  layout = layout_for(step, order.recipe)
  bowls = Filling.all.map(filling => @bowls[Int(filling)] - weigh(layout, filling))
  if bowls.any(grams => grams < 0) { return }
  stars = order.judge(layout).stars()
  @takings += max(1000 * stars - 500 * @hints, 0) + if @has_tip and stars > 1 { 1000 } else { 0 }
  (@bowls, @has_paid) = (bowls, true)
}

test "the books agree with a till, and read back, whatever is done" {
  set_time_limit(120s)
  (seed, first_day) = each((1, 1), (2, 1), (3, 1), (4, 8), (5, 32))
  var rng = random.new(seed)
  steps: List<Step> = [
    :hint, :show, :hide, :lay, :roll_part, :roll_heap(:egg), :roll_heap(:tomato), :reopen,
    :send_away, :roll_recipe, :roll_recipe, :roll_recipe, :roll_recipe, :roll_recipe, :next, :next,
    :next,
  ]
  var day = Day(first_day), till = open_till(first_day)
  for _ in 0..300 {
    step = steps[rng.below(steps.size)]
    layout = layout_for(step, day.spot().order().recipe)
    match step {
      :hint => day.take_hint()
      :show | :hide => day.show_sketch(step == :show)
      :lay => day.keep_draft(layout)
      :next => day.call_next()
      :send_away => day.send_away()
      :reopen => day.reopen()
      else => roll_and_sell(edit day, layout)
    }

    till.follow(step)
    expect (day.number, day.past.size, day.takings()) == (till.number, till.gone, till.takings)
    expect day.bowls() == till.bowls
    expect json.try_decode<Day>(json.encode(day)) == day
  }

  expect day.number > first_day
}

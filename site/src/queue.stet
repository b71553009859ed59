// Who comes to the stall on each day, which depends on nothing but the day's number.
must not panic

import random
import ./menu { Dish }
import ./order { Order }
import ./passer_by

pub const customers_a_day = 5

const first_day: List<Dish> = [:smile, :lights, :melon, :wink, :sunrise]

// After the first day, the menu is shuffled and dealt out over each three days.
const days_a_deal = 3
const dishes_a_day = 4

pub type DayNumber = Int where it >= 1
pub type Place = Int where 0 <= it < customers_a_day

// One customer's place in one day's queue.
pub data Spot { day: DayNumber, place: Place }

fn dishes_on(day: DayNumber) -> List<Dish> {
  if day == 1 { return first_day }
  var deck = Dish.all.list(), rng = random.new((day - 2) / days_a_deal)
  rng.shuffle(edit deck)
  first = (day - 2) % days_a_deal * dishes_a_day
  hand = deck[first..first + dishes_a_day]
  Dish.all.filter(dish => hand.has(dish))
}

// This is none for a passer-by, who comes once the dishes have all been ordered.
pub fn Spot.dish(self) -> Dish? { dishes_on(@day).get(@place) }

pub fn Spot.order(self) -> Order { @dish()?.order() else passer_by.order(@day) }

pub fn spots_on(day: DayNumber) -> List<Spot> {
  List.filled_by(customers_a_day, place => Spot { day, place })
}

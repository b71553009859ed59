// Who comes to the stall on each day, which depends on nothing but the day's number.
must not panic

import random
import ./menu { Dish }
import ./order { Order }
import ./passer_by
import ./stock { RollGrams, grams_in, with_a_tenth }
import ./strip { Filling }

pub const customers_a_day = 5

const first_day: List<Dish> = [:smile, :lights, :melon, :wink, :sunrise]

// After the first day, the menu is shuffled and dealt out over each three days.
const days_a_deal = 3
const dishes_a_day = 4

// How many grams less the supplier brings of each filling, for every day after the first.
const daily_cut = 3

pub type DayNumber = Int where it >= 1
pub type Place = Int where 0 <= it < customers_a_day

// One customer's place in one day's queue.
pub data Spot { day: DayNumber, place: Place }

fn dishes_on(day: DayNumber) -> List<Dish> {
  if day == 1 { return first_day }
  var deck = Dish.all.list(), rng = random.new((day - 2) / days_a_deal)
  rng.shuffle(edit deck)
  first = (day - 2) % days_a_deal * dishes_a_day
  hand = deck[first..first + dishes_a_day]
  Dish.all.filter(dish => hand.has(dish))
}

// This is none for a passer-by, who comes once the dishes have all been ordered.
pub fn Spot.dish(self) -> Dish? { dishes_on(@day).get(@place) }

pub fn Spot.order(self) -> Order { @dish()?.order() else passer_by.order(@day) }

pub fn spots_on(day: DayNumber) -> List<Spot> {
  List.filled_by(customers_a_day, place => Spot { day, place })
}

// What each of a day's recipes needs, in the order of the queue.
pub fn needs_on(day: DayNumber, filling: Filling) -> List<RollGrams> {
  claim result.size == 5
  claim every place in 0..5 {
    result[place] == grams_in(Spot { day, place }.order().recipe, filling)
  }

  List.filled_by(customers_a_day, place => grams_in(Spot { day, place }.order().recipe, filling))
}

// What a bowl would open with if the supplier cut nothing.
pub fn full_stock(day: DayNumber, filling: Filling) -> Int {
  claim 10 * (result - 1) < 11 * needs_on(day, filling).sum() <= 10 * result

  with_a_tenth(u16(needs_on(day, filling).sum()))
}

// The cut stops at what the recipes need, so that every day can still be finished.
pub fn opening_stock(day: DayNumber, filling: Filling) -> Int {
  claim result == max(full_stock(day, filling) - 3 * (day - 1), needs_on(day, filling).sum())

  // However late the day, there's enough for all five orders, and the first day loses nothing.
  claim result >= needs_on(day, filling).sum()
  claim if day == 1 { result == full_stock(day, filling) }

  cut = (day - 1).saturating_mul(daily_cut)
  max(full_stock(day, filling) - cut, needs_on(day, filling).sum())
}

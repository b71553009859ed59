// What fillings weigh, and how much of each a day begins with.
must not panic

import ./layout { Layout, most_strips }
import ./queue { DayNumber, Spot, customers_a_day }
import ./strip { Filling, Strip, widest }

// A strip of full length weighs a gram for each step of its width.
const square_steps_per_gram = 200

// How many grams less the supplier brings of each filling, for every day after the first.
const daily_cut = 3

pub type StripGrams = Int where 1 <= it <= widest
pub type RollGrams = Int where 0 <= it <= most_strips * widest

pub fn weight_of(strip: Strip) -> StripGrams {
  claim 200 * (result - 1) < strip.width * (strip.bottom_y - strip.top_y) <= 200 * result

  (strip.width * strip.height()).ceil_div(square_steps_per_gram)
}

// How much of one filling is on a chapati. Each strip is rounded up by itself.
pub fn grams_in(layout: Layout, filling: Filling) -> RollGrams {
  claim result
    == layout.filter(strip => strip.filling == filling).sum(strip => Int(weight_of(strip)))

  layout.sum(strip => if strip.filling == filling { Int(weight_of(strip)) } else { 0 })
}

// What's put in a bowl when the recipes need this much.
fn with_a_tenth(needed: u16) -> Int {
  claim 10 * (result - 1) < 11 * needed <= 10 * result

  Int(needed) + Int(needed).ceil_div(10)
}

// What each of a day's recipes needs, in the order of the queue.
pub fn needs_on(day: DayNumber, filling: Filling) -> List<RollGrams> {
  claim result.size == 5
  claim every place in 0..5 {
    result[place] == grams_in(Spot { day, place }.order().recipe, filling)
  }

  List.filled_by(customers_a_day, place => grams_in(Spot { day, place }.order().recipe, filling))
}

// What a bowl would open with if the supplier cut nothing.
pub fn full_stock(day: DayNumber, filling: Filling) -> Int {
  claim 10 * (result - 1) < 11 * needs_on(day, filling).sum() <= 10 * result

  with_a_tenth(u16(needs_on(day, filling).sum()))
}

// The cut stops at what the recipes need, so that every day can still be finished.
pub fn opening_stock(day: DayNumber, filling: Filling) -> Int {
  claim result == max(full_stock(day, filling) - 3 * (day - 1), needs_on(day, filling).sum())

  // However late the day, there's enough for all five orders, and the first day loses nothing.
  claim result >= needs_on(day, filling).sum()
  claim if day == 1 { result == full_stock(day, filling) }

  cut = (day - 1).saturating_mul(daily_cut)
  max(full_stock(day, filling) - cut, needs_on(day, filling).sum())
}

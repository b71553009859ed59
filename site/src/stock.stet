// What fillings weigh, and how much of each a day begins with.
must not panic

import ./layout { Layout, most_strips }
import ./strip { Filling, Strip, widest }

// A strip of full length weighs a gram for each step of its width.
const square_steps_per_gram = 200

pub type StripGrams = Int where 1 <= it <= widest
pub type RollGrams = Int where 0 <= it <= most_strips * widest

pub fn weight_of(strip: Strip) -> StripGrams {
  claim 200 * (result - 1) < strip.width * (strip.bottom_y - strip.top_y) <= 200 * result

  (strip.width * strip.height()).ceil_div(square_steps_per_gram)
}

// How much of one filling is on a chapati. Each strip is rounded up by itself.
pub fn grams_in(layout: Layout, filling: Filling) -> RollGrams {
  claim result
    == layout.filter(strip => strip.filling == filling).sum(strip => Int(weight_of(strip)))

  layout.sum(strip => if strip.filling == filling { Int(weight_of(strip)) } else { 0 })
}

// What's put in a bowl when the recipes need this much.
pub fn with_a_tenth(needed: u16) -> Int {
  claim 10 * (result - 1) < 11 * needed <= 10 * result

  Int(needed) + Int(needed).ceil_div(10)
}

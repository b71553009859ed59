// One customer's visit in a day: their chapati, the help that the cook took, and what they paid.
must not panic

import json { Json }
import ./layout { Layout, StripCount }
import ./likeness { Turn }
import ./order { Stars }
import ./stock { RollGrams, grams_in }
import ./strip { Filling }

// Money is in shillings.
pub const star_price = 1000
pub const hint_cost = 500
pub const full_tip = 1000

pub const most_pay = 3 * star_price + full_tip

pub type Pay = Int where 0 <= it <= most_pay

// `turn` is how slice B lay on its plate.
pub data Sale { stars: Stars, turn: Turn }

pub Sale is Json

// There's no sale while the customer waits, or if they were sent away.
pub data Visit { layout: Layout, hints: StripCount, saw_sketch: Bool, sale: Sale? }

pub Visit is Json

pub fn Visit.new() -> Visit {
  Visit { layout: [], hints: 0, saw_sketch: false, sale: none }
}

pub fn Visit.is_by_feel(self) -> Bool { @hints == 0 and not @saw_sketch }

pub fn Visit.tip(self) -> Pay {
  claim result
    == if @sale?.stars is some(2 | 3) and @hints == 0 and not @saw_sketch { 1000 } else { 0 }

  if @sale is some(sale) and sale.stars >= 2 and @is_by_feel() { full_tip } else { 0 }
}

// The price and the tip together.
pub fn Visit.pay(self) -> Pay {
  spec stars = @sale?.stars else 0
  claim result == max(1000 * stars - 500 * @hints, 0) + @tip()

  // Nobody pays for no roll, and no help ever earns more than the stars' own price.
  claim if @sale is none { result == 0 }
  claim if @hints > 0 or @saw_sketch { result <= 1000 * stars }

  sale = @sale else return 0
  max(star_price * sale.stars - hint_cost * @hints, 0) + @tip()
}

pub fn Visit.grams_used(self, filling: Filling) -> RollGrams {
  if @sale is none { 0 } else { grams_in(@layout, filling) }
}

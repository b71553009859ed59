// Orders that aren't on the menu, made by laying strips at random.
must not panic

import random
import ./layout { Knife, Layout, end_of, is_spread_out, spread_out_is_shallow, start_of }
import ./order { Order }
import ./strip { Filling, first_y, fresh, last_y }

pub fn order(seed: Int) -> Order {
  claim every knife: Knife { result.recipe.any(strip => knife.crosses(strip)) }

  var rng = random.new(seed), recipe: Layout = []
  var x = rng.between(20, 110)
  for laid in 0..rng.between(3, 5) {
    invariant recipe.size == laid
      and if laid > 0 { recipe[0].top_y == first_y and recipe[0].bottom_y == last_y }

    // Each strip moves x on by at least 44, and strays less than 54 from its own stretch of bread.
    // So two that were laid three apart never meet, and no pile is four deep.
    invariant 20 + 44 * laid <= x <= 110 + 124 * laid
    invariant every i, earlier in recipe {
      if i < 2 { end_of(earlier) <= min(x + 34 - 44 * (laid - 1 - i), 400) }
    }

    invariant is_spread_out(recipe)

    filling = Filling.all[rng.below(Filling.all.size)]
    width = filling.usual_width + 2 * rng.below(16)
    var strip = fresh(filling, x + width / 2).with_width(width)

    // The first strip stays whole, so that no slice is bare.
    match if recipe.is_empty() { 0 } else { rng.below(6) } {
      1 => strip = strip.turned(rng.between(20, 35))
      2 => strip = strip.turned(-rng.between(20, 35))
      3 => strip = strip.trimmed_to(if rng.chance(0.5) { :top } else { :bottom }, 75)
      else => {}
    }

    prove start_of(strip) >= min(x - 54, 400)
    prove if laid < 2 { end_of(strip) <= x + width + 54 }
    recipe.push(strip)
    x += width + rng.between(20, 50)
  }

  proof spread_out_is_shallow(recipe)
  Order { recipe }
}

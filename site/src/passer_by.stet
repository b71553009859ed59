// Orders that aren't on the menu, made by laying strips at random.
must not panic

import random
import ./layout { Knife, Layout }
import ./order { Order }
import ./strip { Filling, first_y, fresh, last_y }

pub fn order(seed: Int) -> Order {
  claim every knife: Knife { result.recipe.any(strip => knife.crosses(strip)) }

  var rng = random.new(seed), recipe: Layout = []
  var x = rng.between(20, 110)
  for laid in 0..rng.between(3, 5) {
    invariant recipe.size == laid
      and if laid > 0 { recipe[0].top_y == first_y and recipe[0].bottom_y == last_y }

    filling = Filling.all[rng.below(Filling.all.size)]
    width = filling.usual_width + 2 * rng.below(16)
    var strip = fresh(filling, x + width / 2).with_width(width)

    // The first strip stays whole, so that no slice is bare.
    match if recipe.is_empty() { 0 } else { rng.below(6) } {
      1 => strip = strip.turned(rng.between(20, 35))
      2 => strip = strip.turned(-rng.between(20, 35))
      3 => strip = strip.trimmed_to(if rng.chance(0.5) { :top } else { :bottom }, 75)
      else => {}
    }

    recipe.push(strip)
    x += width + rng.between(20, 50)
  }

  Order { recipe }
}

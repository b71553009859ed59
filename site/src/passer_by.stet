// Orders that aren't on the menu, made by laying strips at random.
must not panic

import random
import ./layout { Knife, Layout, end_of, is_spread_out, spread_out_is_shallow, start_of }
import ./order { Order }
import ./strip { Filling, first_y, fresh, last_y }

// These four numbers are only for the proof that no pile is four deep.
//
// A strip's own stretch of bread starts at x, and is as long as the strip is wide. A turn moves its
// ends by up to 35, and `start_of` and `end_of` allow a quarter of its width more, which is
// under 19.
const most_stray = 54

// x then moves on by the strip's width, which is at least 24, and by a gap.
const least_gap = 20
const least_stride = 24 + least_gap

// A late strip that meets the flap is pushed back from its stretch, but never as far as this step,
// and the first two strips have ended by then.
const dividing_step = 400

pub fn order(seed: Int) -> Order {
  claim every knife: Knife { result.recipe.any(strip => knife.crosses(strip)) }

  var rng = random.new(seed), recipe: Layout = []
  var x = rng.between(20, 110)
  for laid in 0..rng.between(3, 5) {
    invariant recipe.size == laid
      and if laid > 0 { recipe[0].top_y == first_y and recipe[0].bottom_y == last_y }

    // A gap and two strides make up for both strips' straying, so a strip is clear of the one
    // that's laid three after it. There are at most five, so that only matters for the first two.
    invariant 20 + least_stride * laid <= x <= 110 + 124 * laid
    invariant every i, earlier in recipe {
      behind = least_gap + least_stride * (laid - 1 - i)
      if i < 2 {
        end_of(earlier) <= min(x - behind + most_stray, dividing_step)
      }
    }

    invariant is_spread_out(recipe)

    filling = Filling.all[rng.below(Filling.all.size)]
    width = filling.usual_width + 2 * rng.below(16)
    var strip = fresh(filling, x + width / 2).with_width(width)

    // The first strip stays whole, so that no slice is bare.
    match if recipe.is_empty() { 0 } else { rng.below(6) } {
      1 => strip = strip.turned(rng.between(20, 35))
      2 => strip = strip.turned(-rng.between(20, 35))
      3 => strip = strip.trimmed_to(if rng.chance(0.5) { :top } else { :bottom }, 75)
      else => {}
    }

    prove start_of(strip) >= min(x - most_stray, dividing_step)
    prove if laid < 2 { end_of(strip) <= x + width + most_stray }
    recipe.push(strip)
    x += width + rng.between(20, 50)
  }

  proof spread_out_is_shallow(recipe)
  Order { recipe }
}

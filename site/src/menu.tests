import ./layout { Knife }
import ./slice { cut }

fn stars(dish: Dish, layout: Layout) -> Int { dish.order().judge(layout).stars() }

test "each recipe earns three stars, and bare bread earns none" (dish: Dish) {
  expect stars(dish, recipe(dish)) == 3
  expect stars(dish, []) == 0
}

test "a hand that's a step or two out on every strip still earns three stars" (dish: Dish) {
  var shaky = recipe(dish)
  for i, strip in recipe(dish) {
    shaky[i] = strip.moved(if i % 2 == 0 { 1 } else { -1 }, 0)
  }

  expect stars(dish, shaky) == 3
}

test "every strip of a recipe is needed for three stars" (dish: Dish) {
  for left_out in 0..recipe(dish).size {
    var layout = recipe(dish)
    _ = layout.remove(left_out)
    expect stars(dish, layout) < 3
  }
}

test "a picture that changes along the roll can't be made of straight, whole strips" (dish: Dish) {
  changes = cut(recipe(dish), :a) != cut(recipe(dish), :c)
  plain: Layout = recipe(dish).map(strip => {
    straight(strip.filling, strip.width, strip.middle_at(Knife.b.y))
  })

  expect (stars(dish, plain) < 3) == changes
}

test "no dish passes for another" (dish: Dish, other: Dish) {
  if other != dish { expect stars(dish, recipe(other)) <= 1 }
}

// Straight strips of one filling and width, with their middles at these steps.
fn row(filling: Filling, width: Width, middles: [Along]) -> List<Strip> {
  middles.map(x => straight(filling, width, x))
}

fn has_no_three_star_slice(dish: Dish, layout: Layout) -> Bool {
  dish.order().judge(layout).slices.all(slice => slice.percent < 92)
}

test "one band doesn't pass for four toes" {
  expect has_no_three_star_slice(:paw, [straight(:tomato, 60, 150), straight(:tomato, 110, 258)])
}

test "one bar doesn't pass for two eyes" {
  expect has_no_three_star_slice(:smile, [straight(:cabbage, 76, 159), straight(:tomato, 80, 254)])
}

test "eleven dots don't pass for two rinds" {
  dotted: Layout = row(:tomato, 72, [88])
    + row(:egg, 12, [208, 228, 248, 268, 288])
    + row(:cabbage, 12, [425, 446, 467, 488, 509, 530])
  expect has_no_three_star_slice(:melon, dotted)
}

test "a split pad and three toes don't pass for a paw, though they're five pieces" {
  expect has_no_three_star_slice(:paw, row(:tomato, 30, [135, 165, 219, 253, 287]))
}

test "a paw that's a few steps out earns three stars" {
  expect stars(:paw, row(:tomato, 60, [152]) + row(:tomato, 24, [213, 241, 268, 295])) == 3
}

test "a smile that's three steps out, and laid in another order, earns three stars" {
  layout: Layout = [
    straight(:tomato, 24, 278), straight(:cabbage, 76, 162), straight(:tomato, 24, 225),
  ]
  expect stars(:smile, layout) == 3
}

test "a smile that comes out turned earns three stars" {
  verdict = Dish.smile.order().judge(row(:cabbage, 76, [174]) + row(:tomato, 24, [244, 292]))
  expect verdict.stars() == 3
  expect verdict.slices.map(slice => slice.turn) == [306, 306, 306]
}

fn percents(dish: Dish, layout: Layout) -> List<Int> {
  dish.order().judge(layout).slices.map(slice => Int(slice.percent))
}

// The dish's own layout, with the strip whose middle is at x made this wide.
fn resized(dish: Dish, x: Along, width: Width) -> Layout {
  recipe(dish).map(strip => if strip.top_x == x { strip.with_width(width) } else { strip })
}

test "a lopsided smile doesn't earn three stars" {
  layout: Layout = [
    straight(:cabbage, 76, 159), straight(:tomato, 12, 275), straight(:tomato, 48, 228),
  ]
  expect percents(:smile, layout) == [91, 91, 91]
}

test "an eye may be one and a half times too big or too small, and no more" {
  (width, percent) = each((36, 98), (38, 91), (16, 98), (14, 91))
  expect percents(:smile, resized(:smile, 275, width)) == [percent, percent, percent]
}

test "a fat ray isn't carried by the other seven" {
  expect percents(:sun, resized(:sun, 386, 40)) == [91, 91, 91]
}

test "a sun whose strips are all a little wide and late earns three stars" {
  layout: Layout = recipe(:sun).map(strip => strip.moved(2, 0).with_width(strip.width + 4))
  expect percents(:sun, layout) == [96, 96, 96]
}

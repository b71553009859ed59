import ./layout { Knife }
import ./slice { cut }
import ./strip { fresh }

fn stars(dish: Dish, layout: Layout) -> Int { dish.order().judge(layout).stars() }

test "each recipe earns three stars, and bare bread earns none" (dish: Dish) {
  expect stars(dish, recipe(dish)) == 3
  expect stars(dish, []) == 0
}

test "a hand that's a step or two out on every strip still earns three stars" (dish: Dish) {
  var shaky = recipe(dish)
  for i, strip in recipe(dish) {
    shaky[i] = strip.moved(if i % 2 == 0 { 1 } else { -1 }, 0)
  }

  expect stars(dish, shaky) == 3
}

test "every strip of a recipe is needed for three stars" (dish: Dish) {
  for left_out in 0..recipe(dish).size {
    var layout = recipe(dish)
    _ = layout.remove(left_out)
    expect stars(dish, layout) < 3
  }
}

test "a picture that changes along the roll can't be made of straight, whole strips" (dish: Dish) {
  changes = cut(recipe(dish), :a) != cut(recipe(dish), :c)
  plain: Layout = recipe(dish).map(strip => {
    fresh(strip.filling, strip.middle_at(Knife.b.y)).with_width(strip.width)
  })

  expect (stars(dish, plain) < 3) == changes
}

test "no dish passes for another" (dish: Dish, other: Dish) {
  if other != dish { expect stars(dish, recipe(other)) <= 1 }
}

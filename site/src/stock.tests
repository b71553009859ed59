import ./menu { Dish }
import ./strip { fitted, fresh }

test "a strip weighs its width times its height over 200, rounded up" {
  expect Dish.wink.order().recipe.map(strip => Int(weight_of(strip))) == [64, 24, 16, 9]
  expect weight_of(fitted(:egg, 12, (100, 10), (100, 34))) == 2
}

test "a slant adds no weight, and a strip that misses every knife still counts" {
  expect weight_of(fresh(:tomato, 300).turned(80)) == 24
  expect grams_in([fitted(:egg, 100, (300, 50), (300, 100))], :egg) == 25
}

test "each strip is rounded up by itself, and only counts for its own filling" {
  scrap = fitted(:egg, 12, (100, 10), (100, 34))
  layout: Layout = [scrap, fresh(:tomato, 300), scrap]
  expect Filling.all.map(filling => Int(grams_in(layout, filling))) == [4, 24, 0]
}

expect [0, 1, 10, 11, 470].map(grams => with_a_tenth(u16(grams))) == [0, 2, 11, 13, 517]

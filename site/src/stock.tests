import ./menu { Dish }
import ./strip { fitted, fresh }

test "a strip weighs its width times its height over 200, rounded up" {
  expect Dish.wink.order().recipe.map(strip => Int(weight_of(strip))) == [64, 24, 16, 9]
  expect weight_of(fitted(:egg, 12, (100, 10), (100, 34))) == 2
}

test "a slant adds no weight, and a strip that misses every knife still counts" {
  expect weight_of(fresh(:tomato, 300).turned(80)) == 24
  expect grams_in([fitted(:egg, 100, (300, 50), (300, 100))], :egg) == 25
}

test "each strip is rounded up by itself, and only counts for its own filling" {
  scrap = fitted(:egg, 12, (100, 10), (100, 34))
  layout: Layout = [scrap, fresh(:tomato, 300), scrap]
  expect Filling.all.map(filling => Int(grams_in(layout, filling))) == [4, 24, 0]
}

expect [0, 1, 10, 11, 470].map(grams => with_a_tenth(u16(grams))) == [0, 2, 11, 13, 517]

fn bowls(day: DayNumber) -> List<Int> { Filling.all.map(filling => opening_stock(day, filling)) }

fn needs(day: DayNumber) -> List<Int> { Filling.all.map(filling => needs_on(day, filling).sum()) }

test "day 1's bowls open with a tenth to spare" { expect bowls(1) == [197, 240, 517] }

test "each bowl opens with 3 g less for every day after the first" {
  expect [2, 3, 4, 5].map(day => bowls(day))
    == [[289, 310, 270], [296, 278, 335], [533, 456, 178], [232, 290, 252]]
}

test "the cut stops at what the recipes need, bowl by bowl" {
  // The whole cut would leave 164 g of egg on day 8, and -16 g of cabbage on day 32.
  expect bowls(8) == [168, 252, 247] and needs(8) == [168, 248, 243]
  expect bowls(32) == [366, 314, 70]
  expect bowls(15) != needs(15)
  for day in 16..=400 { expect bowls(day) == needs(day) }
  expect bowls(Int.max_value()) == needs(Int.max_value())
}

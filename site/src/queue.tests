import ./link { code_of }

fn dishes(day: DayNumber) -> List<Dish> { spots_on(day).filter_map(spot => spot.dish()) }

test "day 1 is five set dishes, and its bowls open with a tenth to spare" {
  expect dishes(1).map(dish => dish.title)
    == ["Big smile", "Traffic lights", "Watermelon", "The wink", "Dawn to dusk"]
  expect Filling.all.map(filling => opening_stock(1, filling)) == [197, 240, 517]
}

fn bowls(day: DayNumber) -> List<Int> { Filling.all.map(filling => opening_stock(day, filling)) }

fn needs(day: DayNumber) -> List<Int> { Filling.all.map(filling => needs_on(day, filling).sum()) }

test "each bowl opens with 3 g less for every day after the first" {
  expect [2, 3, 4, 5].map(day => bowls(day))
    == [[289, 310, 270], [296, 278, 335], [533, 456, 178], [232, 290, 252]]
}

test "the cut stops at what the recipes need, bowl by bowl" {
  // The whole cut would leave 164 g of egg on day 8, and -16 g of cabbage on day 32.
  expect bowls(8) == [168, 252, 247] and needs(8) == [168, 248, 243]
  expect bowls(32) == [366, 314, 70]
  expect bowls(15) != needs(15)
  for day in 16..=400 { expect bowls(day) == needs(day) }
  expect bowls(Int.max_value()) == needs(Int.max_value())
}

test "a later day has four different dishes in menu order, and then a passer-by" (day: DayNumber) {
  if day == 1 { return }
  spots = spots_on(day)
  expect spots.map(spot => spot.dish() is none) == [false, false, false, false, true]
  for i in 1..4 { expect Int(dishes(day)[i - 1]) < Int(dishes(day)[i]) }
  for spot in spots[..4] { expect spot.order() == spot.dish()?.order() }
}

test "days 2 to 4 cover all twelve dishes, and so do each three days after them" {
  first = 2 + 3 * each(0..20)
  all = dishes(first) + dishes(first + 1) + dishes(first + 2)
  expect all.sorted_by(dish => Int(dish)) == Dish.all.list()
}

// A saved day holds only its number, so its orders must never change.
test "day 2 has the same orders everywhere" {
  expect dishes(2) == [:smile, :wink, :butterfly, :bloom]
  expect code_of(Spot { day: 2, place: 4 }.order().recipe)
    == "e66-62-10-62-210_e64-197-10-139-210_c40-263-10-263-210_c32-348-10-348-210_t36-424-10-424-210"
}

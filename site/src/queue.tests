import ./link { code_of }

fn dishes(day: DayNumber) -> List<Dish> { spots_on(day).filter_map(spot => spot.dish()) }

test "day 1 is five set dishes" {
  expect dishes(1).map(dish => dish.title)
    == ["Big smile", "Traffic lights", "Watermelon", "The wink", "Dawn to dusk"]
}

test "a later day has four different dishes in menu order, and then a passer-by" (day: DayNumber) {
  if day == 1 { return }
  spots = spots_on(day)
  expect spots.map(spot => spot.dish() is none) == [false, false, false, false, true]
  for i in 1..4 { expect Int(dishes(day)[i - 1]) < Int(dishes(day)[i]) }
  for spot in spots[..4] { expect spot.order() == spot.dish()?.order() }
}

test "days 2 to 4 cover all twelve dishes, and so do each three days after them" {
  first = 2 + 3 * each(0..20)
  all = dishes(first) + dishes(first + 1) + dishes(first + 2)
  expect all.sorted_by(dish => Int(dish)) == Dish.all.list()
}

// A saved day holds only its number, so its orders must never change.
test "day 2 has the same orders everywhere" {
  expect dishes(2) == [:smile, :wink, :butterfly, :bloom]
  expect code_of(Spot { day: 2, place: 4 }.order().recipe)
    == "e66-62-10-62-210_e64-197-10-139-210_c40-263-10-263-210_c32-348-10-348-210_t36-424-10-424-210"
}

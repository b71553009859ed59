import ./menu { Dish }
import ./passer_by

// The order that a good link holds.
pub fn linked(code: Str) -> Order { order_from(code) else panic("it can't be rolled") }

test "every dish's recipe can be sent" (dish: Dish) {
  expect order_from(code_of(dish.order().recipe)) == Order { recipe: dish.order().recipe }
}

test "every passer-by's order can be sent" (seed: Int) {
  order = passer_by.order(seed)
  expect order_from(code_of(order.recipe)) == order
}

test "a code that can't be rolled, or isn't one, is refused" {
  good = "t24-100-10-130-210"
  expect order_from(good)?.recipe[0].bottom_x == 130
  for code in [
    "",
    "é",
    "t24-100-10-130",
    "x24-100-10-130-210",
    "t24-600-10-600-210",  // It's on the flap.
    "t24-100-10-301-210",  // It's turned too far.
    "t24-100-50-100-100",  // No knife crosses it.
    "t24-9223372036854775807-10-0-210",
    "{good}_",
    List.filled(13, good).join("_"),
  ] {
    expect order_from(code) is none
  }
}

test "no text makes the reader panic" (code: Text) { _ = order_from(code) }

// A straight strip of full length, with its middle x steps along the bread.
pub fn straight(filling: Filling, width: Int, x: Int) -> Strip {
  fresh(filling, x).with_width(width)
}

const upright = fresh(:tomato, 100)

test "a strip stops at the bread's edges and short of the flap" {
  expect upright.moved(30, 0).top_x == 130
  expect upright.moved(-500, 0).top_x == 18
  expect upright.moved(900, 0).top_x == 598
  expect upright.moved(0, 50) == upright
  expect upright.trimmed_to(:bottom, 60).moved(0, 500).top_y == 160
}

test "a turned strip covers more of the knife's line" {
  // This is a 3-4-5 triangle, so 24 steps become 30.
  slanted = upright.with_end_at(:bottom, 250, 210)
  expect (upright.reach(), slanted.reach()) == (12, 15)
  expect (slanted.middle_at(10), slanted.middle_at(110)) == (100, 175)
}

test "pulling one end leaves the other where it was, and stops at 45 degrees" {
  strip = fresh(:egg, 300)
  expect strip.with_end_at(:top, 0, 110) == Strip { ..strip, top_x: 200, top_y: 110 }
  expect strip.with_end_at(:bottom, 600, 60) == Strip { ..strip, bottom_x: 350, bottom_y: 60 }
}

test "an end can't be pulled past the other" {
  expect upright.with_end_at(:top, 100, 999) == Strip { ..upright, top_y: 186 }
  expect upright.with_end_at(:bottom, 100, -999) == Strip { ..upright, bottom_y: 34 }
}

test "turning keeps the middle still, however far it goes" (amount: Int) {
  expect fresh(:egg, 300).turned(amount).middle_at(110) == 300
}

test "trimming a slanted strip keeps its slant" {
  slanted = fresh(:egg, 300).turned(50)
  expect (slanted.top_x, slanted.bottom_x) == (350, 250)
  expect slanted.trimmed_to(:top, 110) == Strip { ..slanted, top_x: 300, top_y: 110 }
}

test "a strip that fits is left as it is" (width: u8, top: (u8, u8), bottom: (u8, u8)) {
  strip = fitted(:egg, width, (Int(top.0) * 3, Int(top.1)), (Int(bottom.0) * 3, Int(bottom.1)))
  expect strip.with_width(strip.width) == strip
}

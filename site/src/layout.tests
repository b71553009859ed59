import ./scatter { Scatter }
import ./strip { fresh }

test "each knife meets the strips that reach it, where they lie" {
  trimmed = fresh(:tomato, 100).trimmed_to(:bottom, 110)
  slanted = fresh(:cabbage, 200).with_end_at(:bottom, 350, 210)
  layout: Layout = [trimmed, slanted]

  tomato = Crossing { strip: 0, filling: :tomato, from: 88, to: 112 }
  cabbage = Crossing { strip: 1, filling: :cabbage, from: 204, to: 240 }
  expect crossings(layout, :a) == [tomato, cabbage]
  expect crossings(layout, :b) == [tomato, Crossing { ..cabbage, from: 257, to: 293 }]
  expect crossings(layout, :c) == [Crossing { ..cabbage, from: 309, to: 345 }]
}

test "a strip that lies between two knives is in no slice" (knife: Knife) {
  expect crossings([fresh(:egg, 100).trimmed_to(:top, 41).trimmed_to(:bottom, 109)], knife) == []
}

// How far each end of the crossing is outside the strip's true edge, by trigonometry.
fn overhangs(strip: Strip, knife: Knife) -> (F64, F64) {
  slant = F64(strip.bottom_x - strip.top_x).atan2(F64(strip.bottom_y - strip.top_y))
  middle = F64(strip.top_x) + F64(knife.y - strip.top_y) * slant.tan()
  half = F64(strip.width) / 2.0 / slant.cos()
  crossing = crossing_of(0, strip, knife)
  (middle - half - F64(crossing.from), F64(crossing.to) - middle - half)
}

test "a crossing ends where the strip's edges do, but for rounding" (
  scatter: Scatter,
  knife: Knife,
) {
  strip = scatter.strip()
  if not knife.crosses(strip) { return }
  (left, right) = overhangs(strip, knife)
  shortfall = 1.0 + F64(strip.width) / 2.0 / F64(strip.height())
  expect -shortfall < left < 1.0 and -shortfall - 1.0 < right < 0.001
}

test "rounding takes a few steps off a strip that's short and wide" {
  // Its length is 24.7 steps, which counts as 24.
  stub = Strip { filling: :egg, width: 160, top_x: 300, top_y: 110, bottom_x: 306, bottom_y: 134 }
  (left, right) = overhangs(stub, :b)
  expect left.is_near(-2.46, 0.01) and right.is_near(-2.46, 0.01)
}

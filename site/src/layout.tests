import ./strip { fresh }

test "each knife meets the strips that reach it, where they lie" {
  trimmed = fresh(:tomato, 100).trimmed_to(:bottom, 110)
  slanted = fresh(:cabbage, 200).with_end_at(:bottom, 350, 210)
  layout: Layout = [trimmed, slanted]

  tomato = Crossing { strip: 0, filling: :tomato, from: 88, to: 112 }
  cabbage = Crossing { strip: 1, filling: :cabbage, from: 204, to: 240 }
  expect crossings(layout, :a) == [tomato, cabbage]
  expect crossings(layout, :b) == [tomato, Crossing { ..cabbage, from: 257, to: 293 }]
  expect crossings(layout, :c) == [Crossing { ..cabbage, from: 309, to: 345 }]
}

test "a strip that lies between two knives is in no slice" (knife: Knife) {
  expect crossings([fresh(:egg, 100).trimmed_to(:top, 41).trimmed_to(:bottom, 109)], knife) == []
}

import ./strip { fresh }

test "one bad slice decides the stars" {
  whole = fresh(:tomato, 200)
  verdict = Order { recipe: [whole] }.judge([whole.trimmed_to(:bottom, 150)])
  expect verdict.slices.map(slice => slice.percent) == [100, 100, 0]
  expect (verdict.weakest(), verdict.percent(), verdict.stars()) == (Knife.c, 0, 0)
}

expect [54, 55, 77, 78, 91, 92].map(percent => stars_for(percent)) == [0, 1, 1, 2, 2, 3]

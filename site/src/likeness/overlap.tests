import ../strip { fresh }

test "a missing eye costs a third, and a stray egg a quarter" {
  one_eye = dotted([(:tomato, 50, 30), (:cabbage, 180, 25)])
  expect compare(one_eye, face(0)).percent == 66

  with_egg = Picture { marks: face(0).marks + dotted([(:egg, 0, 40)]).marks }
  expect compare(with_egg, face(0)).percent == 75
}

test "a piece that's two thirds of the limit away loses four ninths of its marks" {
  expect compare(dotted([(:egg, 0, 36)]), dotted([(:egg, 0, 30)])).percent == 55

  // At a radius of 30 steps, 12 degrees is 6.3 steps.
  expect percent_at(dotted([(:egg, 354, 30)]), dotted([(:egg, 6, 30)]), 0) == 52
}

test "the wrong filling in the right place scores nothing" {
  expect compare(dotted([(:egg, 0, 30)]), dotted([(:cabbage, 0, 30)])).percent == 0
}

test "bare bread matches bare bread, and nothing else" {
  expect compare(rolled([]), rolled([])).percent == 100
  expect compare(rolled([fresh(:egg, 100)]), rolled([])).percent == 0
}

import ../strip { fresh }

test "a picture matches in full however it's turned" {
  turn = each(0, 1, 90, 181, 359)
  expect compare(face(0), face(turn)) == Likeness { percent: 100, turn }
}

test "a mirror image isn't a rotation" {
  clockwise = dotted([(:egg, 0, 30), (:tomato, 120, 30), (:cabbage, 240, 30)])
  mirrored = dotted([(:egg, 0, 30), (:tomato, 240, 30), (:cabbage, 120, 30)])
  expect compare(mirrored, clockwise).percent == 33
}

test "a different layout that rolls into the same picture is a good match" {
  wanted = rolled([fresh(:tomato, 300), fresh(:cabbage, 380)])
  made = rolled([fresh(:tomato, 330), fresh(:cabbage, 413)])
  expect percent_at(made, wanted, 0) < 20
  expect compare(made, wanted).percent >= 95
}

test "a turn at which the pieces pair off beats a closer one at which they don't" {
  // At this radius, seven degrees is just over six steps.
  (made, wanted) = (clock(-8, 50), clock(0, 50))
  expect survey(made, wanted).closest == Likeness { percent: 95, turn: 1 }
  expect compare(made, wanted) == Likeness { percent: 94, turn: 2 }
}

test "a slice that pairs off at no turn is still turned to where it looks best" {
  three_eyes = Picture { marks: face(0).marks + dotted([(:tomato, 50, 30)]).marks }
  expect compare(three_eyes, face(100)) == Likeness { percent: 91, turn: 100 }
}

test "a turn at which the sizes suit beats a closer one at which they don't" {
  // The first egg is a little out in both, but the long one is an hour early.
  (made, wanted) = (clock(0, 53).with_length(4, 20), clock(0, 53).with_length(5, 20))
  expect survey(made, wanted).closest == Likeness { percent: 100, turn: 0 }
  expect compare(made, wanted) == Likeness { percent: 98, turn: 30 }
}

test "a misfit is found even if the pieces are only in place at another turn than the one shown" {
  (made, wanted) = (clock(-8, 50).with_length(3, 20), clock(0, 50))
  expect partners_by_place(made, wanted, 1) is none
  expect compare(made, wanted)
    == Likeness { percent: 91, turn: 1, misfit: Misfit { filling: :egg, is_too_big: true } }
}

test "stars pay, hints cost, and two or three stars by feel earn a tip" {
  for (stars, hints, saw_sketch, tip, pay) in [
    (3, 0, false, 1000, 4000),
    (3, 0, true, 0, 3000),
    (3, 1, false, 0, 2500),
    (3, 9, false, 0, 0),
    (2, 0, false, 1000, 3000),
    (2, 0, true, 0, 2000),
    (1, 0, false, 0, 1000),
    (1, 1, false, 0, 500),
    (1, 3, false, 0, 0),
    (0, 0, false, 0, 0),
  ] {
    visit = Visit { layout: [], hints, saw_sketch, sale: Sale { stars, turn: 0 } }
    expect visit.tip() == tip and visit.pay() == pay
  }
}

test "a customer who's sold nothing pays and uses nothing" (visit: Visit, filling: Filling) {
  unsold = Visit { ..visit, sale: none }
  expect unsold.pay() == 0 and unsold.tip() == 0 and unsold.grams_used(filling) == 0
}

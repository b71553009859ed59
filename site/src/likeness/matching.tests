test "a piece gives up its first choice to one that has no other" {
  expect find_matching([[0, 1], [0], [2, 1]]) == [1, 0, 2]
}

test "three pieces can't share two partners" {
  expect find_matching([[0, 1], [1, 0], [0, 1]]) is none
}

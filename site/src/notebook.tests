test "the next customer is one who isn't yet delighted, going round the menu" {
  var notebook = Notebook {}
  notebook.record(:smile, 100)
  notebook.record(:bananas, 80)
  expect notebook.next_after(:watch) == Dish.bananas
  expect notebook.next_after(:bananas) == Dish.lights
  expect notebook.total_stars() == 5

  for dish in Dish.all { notebook.record(dish, 92) }
  expect notebook.next_after(:smile) is none
  expect notebook.total_stars() == 36
}

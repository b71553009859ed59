import ./passer_by
import ./strip { fresh }

// A notebook that already has these scores.
pub fn with_best(scores: [(Dish, Percent)]) -> Notebook {
  Notebook { best: Map.of(scores, ((dish, percent)) => (Text(dish.name), percent)) }
}

test "the next customer is one who isn't yet delighted, going round the menu" {
  var notebook = with_best([(:smile, 100), (:bananas, 80)])
  expect notebook.next_after(:watch) == Dish.bananas
  expect notebook.next_after(:bananas) == Dish.lights
  expect notebook.total_stars() == 5

  notebook = with_best(Dish.all.map(dish => (dish, 92)))
  expect notebook.next_after(:smile) is none
  expect notebook.total_stars() == 36
}

test "only the latest chapati that's off the menu is kept" {
  jobs: List<Job> = [
    :dish(:wink), :own, :off_menu(passer_by.order(1)), :off_menu(passer_by.order(2)),
  ]
  var notebook = Notebook {}
  for job in jobs { notebook.keep_draft(job, [fresh(:egg, 100)]) }
  expect jobs.map(job => notebook.draft_for(job).size) == [1, 1, 0, 1]
}

import ./strip { fresh }

// A notebook that already has these scores.
pub fn with_best(scores: [(Dish, Percent)]) -> Notebook {
  Notebook { best: Map.of(scores, ((dish, percent)) => (Text(dish.name), percent)) }
}

test "the next customer is one who isn't yet delighted, going round the menu" {
  var notebook = with_best([(:smile, 100), (:bananas, 80)])
  expect notebook.next_after(:watch) == Dish.bananas
  expect notebook.next_after(:bananas) == Dish.lights
  expect notebook.total_stars() == 5

  notebook = with_best(Dish.all.map(dish => (dish, 92)))
  expect notebook.next_after(:smile) is none
  expect notebook.total_stars() == 36
}

type Place = Int where 0 <= it < 66

fn job_at(place: Place) -> Job {
  match place {
    0 => :own
    1..=2 => :dish(Dish.all[place])
    else => :off_menu(Order { recipe: [fresh(:tomato, 100 + place)] })
  }
}

test "every chapati is kept, until sixty others have been worked on off the menu" (
  visits: List<Place>,
) {
  // The notebook starts one short of full, and the model lists the latest work first.
  var notebook = Notebook(), latest = List<(Int, Layout)>()
  for i, place in List.filled_by(62, place => place) + visits.map(place => Int(place)) {
    draft: Layout = [fresh(:egg, 100 + i)]
    notebook.keep_draft(job_at(place), draft)
    latest = [(place, draft)] + latest.filter(((other, _)) => other != place)
  }

  notebook = json.decode<Notebook>(json.encode(notebook))
  var off_menu = 0
  for (place, draft) in latest {
    if job_at(place) is :off_menu(_) { off_menu += 1 }
    is_forgotten = job_at(place) is :off_menu(_) and off_menu > 60
    expect notebook.draft_for(job_at(place)) == if is_forgotten { [] } else { draft }
  }

  off_menu_jobs = latest.map(((place, _)) => job_at(place)).filter(job => job is :off_menu(_))
  expect notebook.earlier_orders().map(order => Job.off_menu(order))
    == off_menu_jobs.first_items(60)
}

test "an old save's order that's too deep to open doesn't take one of the sixty places" {
  var notebook = Notebook()
  for place in 3..62 { notebook.keep_draft(job_at(place), [fresh(:egg, 100)]) }
  notebook.drafts[List.filled(6, "t160-86-10-86-210").join("_")] = [fresh(:egg, 100)]
  notebook.keep_draft(job_at(62), [fresh(:egg, 100)])
  expect notebook.earlier_orders().size == 60 and notebook.has_draft_for(job_at(3))
}

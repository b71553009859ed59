// Strips that cross, laid in other orders than their recipe's.
import test_tabs { css }
import ./day { Day }
import ./job { Job }
import ./link { linked }
import ./player { roll, scores, served, verdict }
import ./scatter { crossed_order, shuffled }
import ./strip { straight }
import ./workday { lay, open_day, store_day }

const three_tomatoes = "t26-44-10-44-210_t28-85-10-125-210_t28-191-10-121-210"

test "three tomatoes, two of which cross, get three stars in every order" {
  order = linked(three_tomatoes)
  places = each([0, 1, 2], [0, 2, 1], [1, 0, 2], [1, 2, 0], [2, 0, 1], [2, 1, 0])
  expect order.judge(places.map(place => order.recipe[place])).stars() == 3
}

test "two eggs that cross get three stars when they're laid from last to first" {
  order = linked("c30-52-10-52-210_c30-116-10-116-210_e48-226-10-160-210_e50-234-10-300-210")
  expect order.judge(order.recipe.reversed()).stars() == 3
}

test "the page shows three stars for like strips that cross the other way up" with test_tabs {
  layout = linked("t26-44-10-44-210_t28-191-10-121-210_t28-85-10-125-210").recipe
  tab = served(:off_menu(linked(three_tomatoes)), layout)
  expect scores(tab) == ["A 100%", "B 100%", "C 98%"]
  expect tab.attribute(css(".verdict .stars"), "aria-label") == "3 of 3 stars"
}

test "a day's passer-by pays in full for like strips that cross the other way up" with test_tabs {
  var day = Day(74)
  for _ in 0..4 { day.send_away() }
  tab = open_day()
  store_day(tab, day)
  code =
    "t22-291-10-291-210_c36-261-10-205-210_t24-178-10-178-210_t54-88-10-156-210_t22-52-10-52-210"
  lay(tab, linked(code).recipe)
  roll(tab)
  expect tab.attribute(css(".verdict .stars"), "aria-label") == "3 of 3 stars"
  expect verdict(tab)[2] == "Paid 4,000 shillings, including a tip of 1,000."
}

test "where different fillings cross, the one on top counts" {
  order = linked("t26-72-10-72-210_c40-100-10-166-210_t28-230-10-166-210")
  judged = order.judge(each([0, 2, 1], [2, 0, 1]).map(place => order.recipe[place]))
  expect (judged.percent(), judged.stars()) == (73, 1)
}

test "a passer-by's exact strips get three stars in any order, if only like fillings cross" (
  seed: u32,
  shuffle: Int,
) {
  set_time_limit(120s)
  order = crossed_order(seed)
  expect order.judge(shuffled(order.recipe, shuffle)).stars() == 3
}

test "a sandwich of egg, tomato and egg has to be laid in that order" with test_tabs {
  (egg, tomato) = (straight(:egg, 44, 200), straight(:tomato, 44, 200))
  sandwich = Job.off_menu(linked("e44-200-10-200-210_t44-200-10-200-210_e44-200-10-200-210"))
  expect scores(served(sandwich, [egg, tomato, egg])) == ["A 100%", "B 100%", "C 100%"]

  tab = served(sandwich, [egg, egg, tomato])
  expect scores(tab) == ["A 41%", "B 41%", "C 41%"]
  expect verdict(tab)[1] == "Eh! That's somebody else's. Compare slice A with the dotted lines."
}

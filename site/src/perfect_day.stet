// The proof that every day can be finished, which plays one by the same steps as the page.
must not panic

import ./day { Day }
import ./queue { DayNumber, customers_a_day }
import ./round { Round }
import ./stock { grams_in, needs_on, opening_stock }
import ./strip { Filling }
import ./visit { Visit }

// What the recipes of a day's first few customers need.
spec fn needed_by_first(count: Int, number: DayNumber, filling: Filling) -> Int {
  needs_on(number, filling).first_items(count).sum()
}

// Lays the waiting customer's own recipe by feel, rolls it, and calls the next.
fn serve_recipe(edit day: Day) {
  proved require day.is_waiting() and day.current == Visit()
  proved require every filling: Filling {
    day.stock(filling)
      == opening_stock(day.number, filling) - needed_by_first(day.past.size, day.number, filling)
  }

  claim day.number == old day.number
    and every place, visit in old day.past { day.past[place] == visit }
  claim day.past.size == old day.past.size + 1 and day.current == Visit()
  claim day.past[old day.past.size].sale?.stars == 3 and day.takings() == old day.takings() + 4000
  claim every filling: Filling {
    day.stock(filling)
      == opening_stock(day.number, filling) - needed_by_first(day.past.size, day.number, filling)
  }

  spot = day.spot()
  order = spot.order()
  prove every filling: Filling {
    needed_by_first(spot.place + 1, spot.day, filling)
      == needed_by_first(spot.place, spot.day, filling) + grams_in(order.recipe, filling)
  }

  // A bowl may have nothing to spare, but the recipes so far need no more than all five do.
  prove every filling: Filling {
    needed_by_first(spot.place + 1, spot.day, filling) <= needs_on(spot.day, filling).sum()
  }

  prove every filling: Filling { grams_in(order.recipe, filling) <= day.stock(filling) }
  var round = Round(day.job(), order.recipe)
  round.roll()
  day.sell(round)
  day.call_next()
}

// Every day can be finished from its opening stock, with three stars for all five customers.
pub fn played_perfectly(number: DayNumber) -> Day {
  claim terminates
  claim result.number == number and result.is_closed() and result.takings() == 20_000
  claim every visit in result.past { visit.sale?.stars == 3 }

  var day = Day(number)
  for served in 0..customers_a_day {
    invariant day.number == number and day.past.size == served and day.current == Visit()
    invariant day.takings() == 4000 * served and every visit in day.past { visit.sale?.stars == 3 }

    // Only the recipes so far have come out of the bowls, which leaves enough for the rest.
    invariant every filling: Filling {
      day.stock(filling)
        == opening_stock(number, filling) - needed_by_first(served, number, filling)
    }

    serve_recipe(edit day)
  }

  day
}

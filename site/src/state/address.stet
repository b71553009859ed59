// The page's address, which may hold a link's order or ask for the day.
import router
import widgets/toasts
import ../job { Job, day_name }
import ../link { code_of, order_from }

internal fn linked_job() -> Job? { :off_menu(try order_from(try router.query("order"))) }

internal fn asks_for_day() -> Bool { router.query(day_name) is not none }

// With its job in its address, a tab is reloaded there whatever another tab has opened since. A
// dish or Cook's own isn't put there, and is found from the notebook.
internal fn show(job: Job) {
  match job {
    :off_menu(order) => router.replace("?order={code_of(order.recipe)}")
    :in_day(_) => router.replace("?day")
    :dish(_) | :own => router.replace("?")
  }
}

// This is settled as the page opens, since showing the day takes the link out of the address.
var has_bad_link = router.query("order") is not none and linked_job() is none

task explain_bad_link {
  if @has_bad_link {
    toasts.show("That link doesn't hold an order that can be rolled.", kind: :warning)
  }
}

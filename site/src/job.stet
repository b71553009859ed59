// What the cook is working on.
import ./customers { Customer, customer_for, lesson_for, stranger }
import ./link { code_of }
import ./menu { Dish }
import ./order { Order }
import ./queue { Spot }

// An order that's off the menu comes from a link or a passer-by. The cook's own roll has no order.
// A day's customer is a job apart, even for a dish, so that the notebook can't take one for the
// other.
pub type Job = dish(Dish) | off_menu(Order) | own | in_day(Spot)

pub fn Job.order(self) -> Order? {
  match self {
    :dish(dish) => dish.order()
    :off_menu(order) => order
    :own => none
    :in_day(spot) => spot.order()
  }
}

fn Job.ordered_dish(self) -> Dish? {
  match self {
    :dish(dish) => dish
    :in_day(spot) => spot.dish()
    else => none
  }
}

pub const day_name = "day"

// What the notebook calls the job, and saves its chapati under. A day keeps its own chapati.
pub fn Job.name(self) -> Text {
  match self {
    :dish(dish) => dish.name
    :off_menu(order) => code_of(order.recipe)
    :own => "own"
    :in_day(_) => day_name
  }
}

// This is none for an order that's off the menu, whose name is its link's code.
pub fn job_named(name: Str) -> Job? {
  if name == "own" { :own } else { :dish(try Dish.from_name(name)) }
}

pub fn Job.title(self) -> Str {
  if @ordered_dish() is some(dish) { return dish.title }
  if self == :own { "Cook's own" } else { "Off the menu" }
}

pub fn Job.customer(self) -> Customer {
  if @ordered_dish() is some(dish) { customer_for(dish) } else { stranger }
}

// What the slate says about how to go about it.
pub fn Job.lesson(self) -> Str {
  if @ordered_dish() is some(dish) { return lesson_for(dish) }
  if self == :own {
    return "Strips can lie on one another, and the one on top ends up further in."
  }

  "Follow the spiral outward, and lay each filling as you meet it."
}

// What the cook is working on.
import ./customers { Customer, customer_for, passer_by, tip_for }
import ./link { code_of }
import ./menu { Dish }
import ./order { Order }

// An order that's off the menu comes from a link or a passer-by. The cook's own roll has no order.
pub type Job = dish(Dish) | off_menu(Order) | own

pub fn Job.order(self) -> Order? {
  match self {
    :dish(dish) => dish.order()
    :off_menu(order) => order
    :own => none
  }
}

// What the job's chapati is saved under.
pub fn Job.name(self) -> Text {
  match self {
    :dish(dish) => dish.name
    :off_menu(order) => code_of(order.recipe)
    :own => "own"
  }
}

// This is none for an order that's off the menu, whose name is its link's code.
pub fn job_named(name: Str) -> Job? {
  if name == "own" { :own } else { :dish(try Dish.from_name(name)) }
}

pub fn Job.title(self) -> Str {
  match self {
    :dish(dish) => dish.title
    :off_menu(_) => "Off the menu"
    :own => "Cook's own"
  }
}

pub fn Job.customer(self) -> Customer {
  if self is :dish(dish) { customer_for(dish) } else { passer_by }
}

pub fn Job.tip(self) -> Str {
  match self {
    :dish(dish) => tip_for(dish)
    :off_menu(_) => "Follow the spiral outward, and lay each filling as you meet it."
    :own => "Strips can lie on one another, and the one on top ends up further in."
  }
}

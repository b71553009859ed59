// The stall's twelve pictures, from the easiest to the hardest.
import ./layout { Layout, is_spread_out, spread_out_is_shallow }
import ./order { Order }
import ./slice { Upright }
import ./strip { Across, Along, Filling, Strip, Width, first_y, last_y }

pub table Dish | title: Str       | upright: Upright {
  smile        | "Big smile"      | 60
  bananas      | "Bananas"        | 0
  lights       | "Traffic lights" | 0
  melon        | "Watermelon"     | 60
  wink         | "The wink"       | 0
  sunrise      | "Dawn to dusk"   | 0
  paw          | "Lion's paw"     | 100
  cheeky       | "Cheeky face"    | 60
  sun          | "Equator sun"    | 0
  butterfly    | "Butterfly"      | 0
  bloom        | "Hibiscus"       | 60
  watch        | "A real Rolex"   | 0
}

pub fn Dish.order(self) -> Order {
  prove is_spread_out(recipe(self)) by { cases self }
  proof spread_out_is_shallow(recipe(self))
  Order { recipe: recipe(self), upright: @upright }
}

inline fn straight(filling: Filling, width: Width, x: Along) -> Strip {
  slanted(filling, width, x, x)
}

inline fn slanted(filling: Filling, width: Width, top_x: Along, bottom_x: Along) -> Strip {
  Strip { filling, width, top_x, top_y: first_y, bottom_x, bottom_y: last_y }
}

inline fn trimmed(
  filling: Filling,
  width: Width,
  top: (Along, Across),
  bottom: (Along, Across),
) -> Strip {
  Strip { filling, width, top_x: top.0, top_y: top.1, bottom_x: bottom.0, bottom_y: bottom.1 }
}

// Each recipe lists its strips from the start of the bread, which is the order to give hints in.
fn recipe(dish: Dish) -> Layout {
  match dish {
    :smile => [straight(:cabbage, 76, 159), straight(:tomato, 24, 228), straight(:tomato, 24, 275)]
    :bananas => [straight(:egg, 44, 83), straight(:egg, 70, 210), straight(:egg, 96, 399)]
    :lights => [straight(:egg, 70, 45), straight(:tomato, 30, 227), straight(:cabbage, 30, 324)]
    :melon => [straight(:tomato, 72, 88), straight(:egg, 100, 247), straight(:cabbage, 130, 479)]
    :wink => [
      straight(:cabbage, 64, 173),
      straight(:tomato, 24, 241),
      trimmed(:tomato, 24, (293, 10), (293, 140)),
      trimmed(:egg, 30, (289, 150), (289, 210)),
    ]
    :sunrise => [
      straight(:cabbage, 60, 90),
      straight(:cabbage, 110, 239),
      slanted(:tomato, 28, 314, 378),
    ]
    :paw => [
      straight(:tomato, 60, 150),
      straight(:tomato, 22, 214),
      straight(:tomato, 22, 240),
      straight(:tomato, 22, 266),
      straight(:tomato, 22, 293),
    ]
    :cheeky => [
      straight(:cabbage, 20, 93),
      straight(:cabbage, 20, 127),
      straight(:egg, 70, 187),
      slanted(:tomato, 28, 345, 417),
    ]
    :sun => [straight(:tomato, 120, 70)]
      + [292, 322, 354, 386, 420, 453, 487, 520].map(x => straight(:egg, 14, x))
    :butterfly => [
      straight(:cabbage, 18, 48),
      straight(:cabbage, 18, 102),
      slanted(:tomato, 42, 190, 220),
      slanted(:egg, 28, 231, 256),
      slanted(:egg, 28, 315, 288),
      slanted(:tomato, 42, 358, 324),
    ]
    :bloom => [
      straight(:egg, 70, 45),
      trimmed(:tomato, 26, (154, 150), (154, 210)),
      trimmed(:tomato, 26, (169, 80), (207, 210)),
      slanted(:tomato, 26, 194, 253),
      trimmed(:tomato, 26, (264, 80), (302, 210)),
      trimmed(:tomato, 26, (340, 150), (340, 210)),
    ]
    :watch => [
      straight(:cabbage, 60, 46),
      slanted(:tomato, 22, 185, 279),
      slanted(:egg, 18, 388, 363),
      slanted(:egg, 18, 457, 410),
      slanted(:egg, 18, 506, 484),
      straight(:egg, 18, 562),
    ]
  }
}

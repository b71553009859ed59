// An order as a short code for a link, such as "t24-100-10-130-210_e44-300-80-300-210".
import ./layout { Layout, is_shallow, most_strips }
import ./order { Order, shows_filling }
import ./strip { Filling, Strip, fitted }

fn strip_code(strip: Strip) -> Text {
  Strip { filling, width, top_x, top_y, bottom_x, bottom_y } = strip
  "{filling.name[..1]}{width}-{top_x}-{top_y}-{bottom_x}-{bottom_y}"
}

pub fn code_of(layout: Layout) -> Text { layout.map(strip_code).join("_") }

fn parse_strip(code: Str) -> Strip? {
  filling = try Filling.all.first_where(filling => code.starts_with(filling.name[..1]))
  numbers = code[1..].split('-').list().filter_map(part => part.to_int())
  [width, top_x, top_y, bottom_x, bottom_y] = numbers else return none
  fitted(filling, width, (top_x, top_y), (bottom_x, bottom_y))
}

// Anyone can edit a link, so this is none unless the code is just that of a layout that can be
// rolled, has something to show and isn't piled too deep.
pub fn order_from(code: Str) -> Order? {
  claim terminates
  claim if result is some(order) { code_of(order.recipe) == code }

  strips = code.split('_').list().filter_map(parse_strip)
  if strips.size > most_strips or code_of(strips) != code { return none }
  if shows_filling(strips) and is_shallow(strips) { Order { recipe: strips } } else { none }
}

// The food's colors, which are the same on the flat bread as in a slice.
import ../strip { Filling }

pub const crumb = "#f8e8c2"
pub const crust = "#c99650"
pub const scorch = "#96551f"

pub data Shades { body: Literal, edge: Literal, light: Literal }

pub table shades_of(filling: Filling) -> Shades {
  :egg     => Shades { body: "#ffc213", edge: "#d98a00", light: "#fff3c4" }
  :tomato  => Shades { body: "#e5372a", edge: "#a81c16", light: "#ff9a72" }
  :cabbage => Shades { body: "#55a834", edge: "#2f7420", light: "#c4e892" }
}

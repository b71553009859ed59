// Strips for tests to generate, of any size and slant, anywhere on the bread.
import ./layout { Layout, most_strips }
import ./strip { Filling, Strip, fitted }

pub data Scatter { filling: Filling, width: u8, top: (u8, u8), bottom: (u8, u8) }

pub fn Scatter.strip(self) -> Strip {
  fitted(@filling, @width, (Int(@top.0) * 3, Int(@top.1)), (Int(@bottom.0) * 3, Int(@bottom.1)))
}

pub fn layout_of(scatters: [Scatter]) -> Layout {
  scatters.first_items(most_strips).map(scatter => scatter.strip())
}

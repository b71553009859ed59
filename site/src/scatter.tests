// Strips for tests to generate, of any size and slant, anywhere on the bread.
import random
import ./layout { Knife, Layout, crossings, most_strips }
import ./order { Order }
import ./passer_by
import ./strip { Filling, Strip, fitted }

pub data Scatter { filling: Filling, width: u8, top: (u8, u8), bottom: (u8, u8) }

pub fn Scatter.strip(self) -> Strip {
  fitted(@filling, @width, (Int(@top.0) * 3, Int(@top.1)), (Int(@bottom.0) * 3, Int(@bottom.1)))
}

pub fn layout_of(scatters: [Scatter]) -> Layout {
  scatters.first_items(most_strips).map(scatter => scatter.strip())
}

// The most steps of a knife's line that two strips share, if they're of the same filling or if not.
pub fn most_shared(layout: Layout, are_alike: Bool) -> Int {
  var most = 0
  for knife in Knife.all {
    met = crossings(layout, knife)
    for i, upper in met {
      for lower in met[..i] {
        if (upper.filling == lower.filling) != are_alike { continue }
        most = max(most, min(upper.to, lower.to) - max(upper.from, lower.from))
      }
    }
  }

  most
}

// The next passer-by with like strips that cross well, and no others that do. Few have.
pub fn crossed_order(seed: u32) -> Order {
  var next = Int(seed)
  loop {
    order = passer_by.order(next)
    if most_shared(order.recipe, true) >= 12 and most_shared(order.recipe, false) == 0 {
      return order
    }

    next += 1
  }
}

pub fn shuffled(take layout: Layout, seed: Int) -> Layout {
  var rng = random.new(seed)
  rng.shuffle(edit layout)
  layout
}

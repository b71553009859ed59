// What the pointer can take hold of on the bread, and what pulling it does to a strip.
import ./layout { Layout }
import ./strip { End, Strip, bread_width }

// A strip that's within this many steps of straight snaps to it, so that trimming doesn't turn it.
const snap_steps = 3

// A pointer can stray far off the board, but `point_at` keeps it well within this many steps.
const farthest = 50_000
pub type Coordinate = Int where -farthest <= it <= farthest
pub type Pull = Int where -2 * farthest <= it <= 2 * farthest

// A place on the board, in steps. It may be off the bread.
pub data Point { x: Coordinate, y: Coordinate }

// A handle's radius, which is larger on a small screen.
pub type HandleSize = Int where 0 < it <= bread_width

pub type Handle = top | bottom | left | right

// The side handles stand clear of the strip, so that a narrow one can still be picked up between
// them.
pub fn Handle.place(self, strip: Strip, size: HandleSize) -> Point {
  middle = Point { x: (strip.top_x + strip.bottom_x) / 2, y: (strip.top_y + strip.bottom_y) / 2 }
  match self {
    :top => Point { x: strip.top_x, y: strip.top_y }
    :bottom => Point { x: strip.bottom_x, y: strip.bottom_y }
    :left => Point { ..middle, x: middle.x - strip.reach() - size }
    :right => Point { ..middle, x: middle.x + strip.reach() + size }
  }
}

// How many steps the point is outside the strip, or 0 if it's on it.
fn distance_to(strip: Strip, point: Point) -> Int {
  y = point.y.clamp(strip.top_y, strip.bottom_y)
  max((point.x - strip.middle_at(y)).abs() - strip.reach(), 0) + (point.y - y).abs()
}

pub fn handle_at(strip: Strip, point: Point, size: HandleSize) -> Handle? {
  is_on_strip = distance_to(strip, point) == 0
  handles: List<Handle> = if is_on_strip { [:top, :bottom] } else { Handle.all.list() }
  nearest = try handles.min_by(handle => distance(handle.place(strip, size), point))
  if 2 * distance(nearest.place(strip, size), point) <= 3 * size { nearest } else { none }
}

fn distance(a: Point, b: Point) -> Int { ((a.x - b.x).pow(2) + (a.y - b.y).pow(2)).isqrt() }

// The top strip under the point, or else the nearest that's within `slack` steps of it.
pub fn strip_at(layout: Layout, point: Point, slack: Int) -> Int? {
  claim if result is some(number) { 0 <= number < layout.size }

  var found: Int? = none, least = slack
  for number, strip in layout {
    if distance_to(strip, point) <= least { (found, least) = (number, distance_to(strip, point)) }
  }

  found
}

// The strip once a handle, or else its body, has been pulled by (dx, dy).
pub fn pulled(strip: Strip, handle: Handle?, dx: Pull, dy: Pull) -> Strip {
  held = handle else return strip.moved(dx, dy)
  match held {
    :top => with_end_near(strip, :top, strip.top_x + dx, strip.top_y + dy)
    :bottom => with_end_near(strip, :bottom, strip.bottom_x + dx, strip.bottom_y + dy)
    :left => strip.with_width(strip.width - 2 * dx)
    :right => strip.with_width(strip.width + 2 * dx)
  }
}

fn with_end_near(strip: Strip, end: End, x: Int, y: Int) -> Strip {
  other_x = if end == :top { strip.bottom_x } else { strip.top_x }
  strip.with_end_at(
    end,
    if other_x - snap_steps <= x <= other_x + snap_steps { other_x } else { x },
    y,
  )
}

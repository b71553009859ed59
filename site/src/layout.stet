// The strips on one chapati, and what a knife meets when it cuts across them.
import ./strip { Across, Along, Filling, Strip, narrowest }

pub const most_strips = 12

pub type StripCount = Int where 0 <= it <= most_strips

// Strips are in the order that they were laid, so a later one lies on top of an earlier one.
pub type Layout = List<Strip> where it.size <= most_strips

// The roll is cut in three places, each of which is a line along the flat bread.
pub table Knife | label: Str | y: Across {
  a             | "A"        | 40
  b             | "B"        | 110
  c             | "C"        | 180
}

// The stretch of a knife's line that one strip covers. `strip` is its position in the layout.
pub data Crossing { strip: Int, filling: Filling, from: Along, to: Along }
  where to - from >= narrowest

pub fn Knife.crosses(self, strip: Strip) -> Bool {
  // The knife only misses a strip that lies wholly to one side of its line.
  claim result == not (strip.bottom_y < @y or strip.top_y > @y)

  strip.top_y <= @y <= strip.bottom_y
}

pub fn crossing_of(number: Int, strip: Strip, knife: Knife) -> Crossing {
  require knife.crosses(strip)
  claim strip.covers(knife.y, result.from, result.to)
  claim result.from == left_edge(strip, knife)
  claim every x: Int { lies_at(strip, knife, x) == (result.from <= x < result.to) }

  middle = strip.middle_at(knife.y)
  reach = strip.reach()
  Crossing { strip: number, filling: strip.filling, from: middle - reach, to: middle + reach }
}

// What the knife meets, from the lowest strip to the one on top.
pub fn crossings(layout: Layout, knife: Knife) -> List<Crossing> {
  claim result.size <= layout.size
  claim every number, strip in layout {
    result.count(crossing => crossing.strip == number) == if knife.crosses(strip) { 1 } else { 0 }
  }

  claim every crossing in result {
    0 <= crossing.strip < layout.size
      and knife.crosses(layout[crossing.strip])
      and crossing == crossing_of(crossing.strip, layout[crossing.strip], knife)
  }

  var found = List<Crossing>()
  for number, strip in layout {
    invariant every other, laid in layout {
      found.count(crossing => crossing.strip == other)
        == if other < number and knife.crosses(laid) { 1 } else { 0 }
    }

    if knife.crosses(strip) { found.push(crossing_of(number, strip, knife)) }
  }

  found
}

// How many strips of an order may lie on one another where a knife crosses them.
pub const deepest_pile = 3

// The strip lies on the step of the knife's line that begins at x. Two that only touch share none.
//
// This and `left_edge` don't call `crossing_of`, since `is_shallow` asks them about every strip,
// and a strip that the knife misses has no Crossing. `crossing_of` claims to agree with them.
pub fn lies_at(strip: Strip, knife: Knife, x: Int) -> Bool {
  knife.crosses(strip) and left_edge(strip, knife) <= x < strip.middle_at(knife.y) + strip.reach()
}

fn left_edge(strip: Strip, knife: Knife) -> Int { strip.middle_at(knife.y) - strip.reach() }

pub fn depth_at(layout: Layout, knife: Knife, x: Int) -> Int {
  layout.count(strip => lies_at(strip, knife, x))
}

// A pile only gets deeper where a strip begins, so those are the only places to look.
pub fn is_shallow(layout: Layout) -> Bool {
  Knife.all.all(knife => {
    layout.all(strip => depth_at(layout, knife, left_edge(strip, knife)) <= deepest_pile)
  })
}

pub proof fn is_shallow_everywhere(layout: Layout, knife: Knife, x: Int) {
  claim if is_shallow(layout) { depth_at(layout, knife, x) <= 3 }

  // All the strips at x have begun by the time that the last of them does.
  pile = layout.filter(strip => lies_at(strip, knife, x))
  last = pile.max_by(strip => left_edge(strip, knife)) else return
  is_no_deeper(layout, knife, x, left_edge(last, knife))
}

proof fn is_no_deeper(layout: Layout, knife: Knife, x: Int, other: Int) {
  require every strip in layout {
    if lies_at(strip, knife, x) { lies_at(strip, knife, other) }
  }

  claim depth_at(layout, knife, x) <= depth_at(layout, knife, other)
}

// However it's slanted, a strip lies between these two steps of the bread. It reaches furthest from
// its middle at 45 degrees, by 0.71 of its width, and three quarters is a round number above that.
pub spec fn start_of(strip: Strip) -> Int { min(strip.top_x, strip.bottom_x) - 3 * strip.width / 4 }
pub spec fn end_of(strip: Strip) -> Int { max(strip.top_x, strip.bottom_x) + 3 * strip.width / 4 }

// Each strip is clear of those that were laid three or more before it, as in the stall's recipes.
pub spec fn is_spread_out(layout: [Strip]) -> Bool {
  every j, later in layout {
    every i in 0..j - 2 { end_of(layout[i]) <= start_of(later) }
  }
}

proof fn spread_out_is_shallow_at(layout: Layout, knife: Knife, x: Int) {
  require is_spread_out(layout)
  claim depth_at(layout, knife, x) <= 3

  // Only the first strip at x and the two after it can be there.
  first = layout.find_where(strip => lies_at(strip, knife, x)) else return
  (before, near, after) =
    (layout[..first], layout[first..].first_items(3), layout[min(first + 3, layout.size)..])
  prove every strip in layout {
    if lies_at(strip, knife, x) { start_of(strip) <= x < end_of(strip) }
  }

  prove before.count(strip => lies_at(strip, knife, x)) == 0
  prove after.count(strip => lies_at(strip, knife, x)) == 0
  prove layout == before + near + after
  count_join(before, near, strip => lies_at(strip, knife, x))
  count_join(before + near, after, strip => lies_at(strip, knife, x))
}

pub proof fn spread_out_is_shallow(layout: Layout) {
  require is_spread_out(layout)
  claim is_shallow(layout)

  prove every knife: Knife {
    every x: Int { depth_at(layout, knife, x) <= 3 }
  } by {
    spread_out_is_shallow_at(layout, knife, x)
  }
}

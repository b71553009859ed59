// The strips on one chapati, and what a knife meets when it cuts across them.
import ./strip { Across, Along, Filling, Strip, narrowest }

pub const most_strips = 12

pub type StripCount = Int where 0 <= it <= most_strips

// Strips are in the order that they were laid, so a later one lies on top of an earlier one.
pub type Layout = List<Strip> where it.size <= most_strips

// The roll is cut in three places, each of which is a line along the flat bread.
pub table Knife | label: Str | y: Across {
  a             | "A"        | 40
  b             | "B"        | 110
  c             | "C"        | 180
}

// The stretch of a knife's line that one strip covers. `strip` is its position in the layout.
pub data Crossing { strip: Int, filling: Filling, from: Along, to: Along }
  where to - from >= narrowest

pub fn Knife.crosses(self, strip: Strip) -> Bool {
  // The knife only misses a strip that lies wholly to one side of its line.
  claim result == not (strip.bottom_y < @y or strip.top_y > @y)

  strip.top_y <= @y <= strip.bottom_y
}

pub fn crossing_of(number: Int, strip: Strip, knife: Knife) -> Crossing {
  require knife.crosses(strip)
  claim strip.covers(knife.y, result.from, result.to)

  middle = strip.middle_at(knife.y)
  reach = strip.reach()
  Crossing { strip: number, filling: strip.filling, from: middle - reach, to: middle + reach }
}

// What the knife meets, from the lowest strip to the one on top.
pub fn crossings(layout: Layout, knife: Knife) -> List<Crossing> {
  claim result.size <= layout.size
  claim every number, strip in layout {
    result.count(crossing => crossing.strip == number) == if knife.crosses(strip) { 1 } else { 0 }
  }

  claim every crossing in result {
    0 <= crossing.strip < layout.size
      and knife.crosses(layout[crossing.strip])
      and crossing == crossing_of(crossing.strip, layout[crossing.strip], knife)
  }

  var found = List<Crossing>()
  for number, strip in layout {
    invariant every other, laid in layout {
      found.count(crossing => crossing.strip == other)
        == if other < number and knife.crosses(laid) { 1 } else { 0 }
    }

    if knife.crosses(strip) { found.push(crossing_of(number, strip, knife)) }
  }

  found
}

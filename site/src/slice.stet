// What the knife shows: the spiral of bread, with a piece of each strip that it crossed.
import ./layout { Crossing, Knife, Layout, crossings, most_strips }
import ./spiral { Angle, Gap, Radius, Rib, degree, full_turn, is_wound, thickest, wind }
import ./strip { Along, Filling, Strip, bread_length, narrowest }

// The bread slopes down from a filling for this many steps on each side.
const drape_steps = 26

// A piece of filling at one step of bread, in the spiral's units.
pub data Band { angle: Angle, inner: Radius, outer: Radius }

// The cut face of one strip. It has a band for each step of bread that the strip covers.
pub data Piece { strip: Int, filling: Filling, from: Along, bands: List<Band> }
  where narrowest < bands.size <= bread_length

pub data Slice { ribs: List<Rib>, pieces: List<Piece> }
  where ribs.size == bread_length + 1 and pieces.size <= most_strips

// How far clockwise a slice is shown.
pub type Upright = Int where 0 <= it < 360

// A piece is never thicker than its filling, and only thinner within half that of an edge.
spec fn is_as_thick_as(filling: Filling, thickness: Int, steps_from_edge: Int) -> Bool {
  thickness <= filling.thickness
    and if 2 * 100 * steps_from_edge >= filling.thickness { thickness == filling.thickness }
}

// How thick a strip is at x. Its edges are rounded, so a narrow one is an oval.
fn thickness_at(crossing: Crossing, x: Int) -> Int {
  claim 0 <= result <= thickest
  claim (result > 0) == (crossing.from < x < crossing.to)
  claim is_as_thick_as(crossing.filling, result, min(x - crossing.from, crossing.to - x))

  if x <= crossing.from or x >= crossing.to { return 0 }
  full = crossing.filling.thickness
  corner = min(full / 2, (crossing.to - crossing.from) * 50)
  from_edge = min(min(x - crossing.from, crossing.to - x) * 100, corner)
  full * (from_edge * (2 * corner - from_edge)).isqrt() / corner
}

// How thick these strips are at x, where they lie on one another.
fn pile_at(strips: [Crossing], x: Int) -> Gap {
  require strips.size <= most_strips

  strips.sum(crossing => thickness_at(crossing, x))
}

// The room under the bread at x, which is the filling there or the air beside one that's near.
fn gap_at(piles: [Gap], x: Int) -> Gap {
  require 0 <= x < piles.size
  claim result >= piles[x]

  var gap = piles[x]
  for near in max(x - drape_steps, 0)..min(x + drape_steps + 1, piles.size) {
    gap = max(gap, piles[near] - 3 * (near - x) * (near - x))
  }

  gap
}

// The pile sits in the middle of its gap, and the strip on top of it is nearest the core.
fn band_at(strips: [Crossing], level: Int, x: Int, rib: Rib) -> Band {
  require 0 <= level < strips.size <= most_strips
  proved require rib.radius - rib.floor >= pile_at(strips, x)
  claim rib.floor <= result.inner and result.outer <= rib.radius
  claim result.angle == rib.angle and result.outer - result.inner == thickness_at(strips[level], x)

  inner = (rib.floor + rib.radius - pile_at(strips, x)) / 2 + pile_at(strips[level + 1..], x)
  Band { angle: rib.angle, inner, outer: inner + thickness_at(strips[level], x) }
}

fn piece_of(strips: [Crossing], level: Int, ribs: [Rib]) -> Piece {
  require 0 <= level < strips.size <= most_strips and ribs.size == bread_length + 1
  proved require every x, rib in ribs { rib.radius - rib.floor >= pile_at(strips, x) }
  spec crossing = strips[level]
  claim result.strip == crossing.strip and result.filling == crossing.filling
  claim result.from == crossing.from and result.bands.size == crossing.to - crossing.from + 1
  claim every i, band in result.bands {
    rib = ribs[result.from + i]
    band.angle == rib.angle
      and rib.floor <= band.inner
      and band.outer <= rib.radius
      and band.outer - band.inner == thickness_at(crossing, result.from + i)
  }

  Crossing { strip, filling, from, to } = strips[level]
  bands = List.filled_by(to - from + 1, i => band_at(strips, level, from + i, ribs[from + i]))
  Piece { strip, filling, from, bands }
}

// Rolls up the layout, and cuts it with one knife.
pub fn cut(layout: Layout, knife: Knife) -> Slice {
  // The bread keeps its length on the way round, and each turn lies outside the one beneath.
  claim is_wound(result.ribs)

  // Every strip that the knife crosses appears exactly once, and nothing else appears.
  claim every number, strip in layout {
    result.pieces.count(piece => piece.strip == number) == if knife.crosses(strip) { 1 } else { 0 }
  }

  claim every piece in result.pieces {
    0 <= piece.strip < layout.size and is_whole(piece, layout[piece.strip], knife)
  }

  // Fillings keep their order: what's earlier along the bread is earlier round the spiral.
  claim every one in result.pieces {
    every other in result.pieces {
      every i, band in one.bands {
        every j, other_band in other.bands {
          (one.from + i < other.from + j) == (band.angle < other_band.angle)
        }
      }
    }
  }

  claim every piece in result.pieces {
    every i, band in piece.bands {
      is_as_thick_as(piece.filling, band.outer - band.inner, min(i, piece.bands.size - 1 - i))
    }
  }

  // The bread is lifted clear of every filling, so none pokes through it or into the turn beneath.
  claim every piece in result.pieces {
    every i, band in piece.bands {
      result.ribs[piece.from + i].floor <= band.inner
        and band.outer <= result.ribs[piece.from + i].radius
    }
  }

  strips = crossings(layout, knife)
  piles = List.filled_by(bread_length + 1, x => pile_at(strips, x))
  ribs = wind(List.filled_by(bread_length + 1, x => gap_at(piles, x)))
  Slice { ribs, pieces: List.filled_by(strips.size, level => piece_of(strips, level, ribs)) }
}

// The piece is of the strip's filling, covers just the bread that the strip does, and can be seen.
spec fn is_whole(piece: Piece, strip: Strip, knife: Knife) -> Bool {
  knife.crosses(strip)
    and piece.filling == strip.filling
    and piece.from == strip.middle_at(knife.y) - strip.reach()
    and piece.bands.size == 2 * strip.reach() + 1
    and strip.covers(knife.y, piece.from, piece.from + piece.bands.size - 1)
    and every i in 1..piece.bands.size - 1 { piece.bands[i].inner < piece.bands[i].outer }
}

// At this step of bread, some piece of the filling reaches from `radius` a little further out.
spec fn Slice.is_filled(self, filling: Filling, step: Int, radius: Int) -> Bool {
  any piece in @pieces {
    piece.filling == filling
      and piece.bands.get(step - piece.from) is some(band)
      and band.inner <= radius < band.outer
  }
}

// The layer takes in one of the piece's bands, and all the rest of it is that same filling.
pub spec fn Slice.is_layer(self, layer: Band, piece: Piece, place: Int) -> Bool {
  require 0 <= place < piece.bands.size

  band = piece.bands[place]
  layer.angle == band.angle
    and layer.inner <= band.inner
    and band.outer <= layer.outer
    and every radius in layer.inner..layer.outer {
      band.inner <= radius < band.outer or @is_filled(piece.filling, piece.from + place, radius)
    }
}

// Strips of one filling that lie right on one another make one layer, which is the same whichever
// was laid first. This is the layer that one of a piece's bands is part of.
pub fn Slice.layer_at(self, piece: Piece, place: Int) -> Band {
  require 0 <= place < piece.bands.size
  claim @is_layer(result, piece, place)

  // The layer grows only by a band that touches it, so bands have to be met in order, going away
  // from this one. Pieces are listed from the bread inward, so one pass forward finds the layer's
  // inner edge, and one pass back finds its outer edge.
  step = piece.from + place
  var layer = piece.bands[place]
  for other in @pieces {
    band = other.bands.get(step - other.from) else continue
    if other.filling == piece.filling and band.inner < layer.inner <= band.outer {
      layer.inner = band.inner
    }
  }

  for other in reverse @pieces {
    band = other.bands.get(step - other.from) else continue
    if other.filling == piece.filling and band.inner <= layer.outer < band.outer {
      layer.outer = band.outer
    }
  }

  layer
}

// The three slices, in the order of the knives.
pub type ThreeSlices = List<Slice> where it.size == Knife.all.size

pub fn cut_all(layout: Layout) -> ThreeSlices {
  claim every knife: Knife { result[Int(knife)] == cut(layout, knife) }

  Knife.all.map(knife => cut(layout, knife))
}

// The steps of bread that end up at the very top of the slice, when it's shown turned by `upright`
// degrees. There's one in each turn.
pub fn Slice.steps_at_top(self, upright: Upright) -> List<Int> {
  turns = @ribs.map(rib => (rib.angle + upright * degree).floor_div(full_turn))
  var steps = List<Int>()
  for x in 1..turns.size {
    if turns[x] != turns[x - 1] { steps.push(x) }
  }

  steps
}

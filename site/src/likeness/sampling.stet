// Turns a slice into the rows of dots that it's judged by.
part of likeness

const steps_between_dots = 4

// Only this many of a piece's dots are looked for in the other picture, which keeps a heavy roll
// quick to judge.
const most_probes = 12

// A point on a slice's face, in tenths of a degree and tenths of a step. The angle doesn't say
// which turn of the spiral it's on, because a customer can't tell.
data Dot { angle: Int, radius: Radius } where 0 <= angle < 3600

// The steps of bread that a piece covers along the knife's line.
type Length = Int where 0 < it < bread_length

// A dot in the middle of a layer, and the step of bread that it lies on.
data PairingDot { step: Int, dot: Dot }

// One piece of filling, as two rows of dots. `overlap_dots` run along its own middle.
// `pairing_dots` run along the middle of its whole layer, and so don't depend on which of two like
// strips is on top.
data Mark {
  filling: Filling,
  from: Along,
  length: Length,
  overlap_dots: List<Dot>,
  pairing_dots: List<PairingDot>,
} where 0 < overlap_dots.size <= bread_length and pairing_dots.size == overlap_dots.size

// All that's judged of a slice. The bread itself isn't.
pub type Picture { marks: List<Mark> } where marks.size <= most_strips

// This many of the items, evenly spaced.
fn spread<T: Copy>(items: [T], count: Int) -> List<T> {
  require 0 < count <= items.size <= bread_length
  claim result.size == count
  claim every i, item in result { identical(item, items[middle_of_run(i, count, items.size)]) }

  List.filled_by(count, i => items[(2 * i + 1) * items.size / (2 * count)])
}

fn dot_in(band: Band) -> Dot {
  claim is_in_band(result, band)

  Dot { angle: (band.angle * 10 / degree).floor_mod(3600), radius: (band.inner + band.outer) / 20 }
}

fn mark_of(piece: Piece, slice: Slice) -> Mark {
  claim traces(result, piece, slice)

  size = piece.bands.size
  places = spread(List.filled_by(size, place => place), size.ceil_div(steps_between_dots))
  overlap_dots = places.map(place => dot_in(piece.bands[place]))
  pairing_dots = places.map(place => {
    PairingDot { step: piece.from + place, dot: dot_in(slice.layer_at(piece, place)) }
  })

  // There's a band at each end, so a piece has one more band than it has steps.
  Mark { filling: piece.filling, from: piece.from, length: size - 1, overlap_dots, pairing_dots }
}

pub fn picture_of(slice: Slice) -> Picture {
  claim result.marks.map(mark => mark.filling) == slice.pieces.map(piece => piece.filling)
  claim result.shows(slice)

  Picture { marks: slice.pieces.map(piece => mark_of(piece, slice)) }
}

fn probes_of<T: Copy + Equal>(points: [T]) -> List<T> {
  require 0 < points.size <= bread_length
  claim result == measured(points)
  claim result.size > 0 and result.all(point => points.has(point))

  spread(points, min(points.size, most_probes))
}

fn Dot.turned(self, degrees: Turn) -> Dot {
  claim every other: Dot {
    squared_distance(result, other, 0) == squared_distance(self, other, degrees)
  }

  Dot { ..self, angle: (@angle + degrees * 10).floor_mod(3600) }
}

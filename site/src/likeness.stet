// How alike two slices look, once one has been turned to suit the other.
import ./slice { Piece, Slice }
import ./spiral { degree }
import ./strip { Filling }

// A fault runs from 0, for a filling that's just where it should be, up to this for one that has
// nothing like it nearby.
const worst_fault = 1000

// That's how it counts from this many tenths of a step away.
const too_far = 90

const steps_between_dots = 4

pub type Percent = Int where 0 <= it <= 100
type Fault = Int where 0 <= it <= worst_fault

// A point on a slice's face, in tenths of a degree and tenths of a step. The angle doesn't say
// which turn of the spiral it's on, because a customer can't tell.
data Dot { angle: Int, radius: Int }

// One piece of filling, as a row of dots along its middle.
data Mark { filling: Filling, dots: List<Dot> } where dots.size > 0

// All that's judged of a slice. The bread itself isn't.
pub type Picture { marks: List<Mark> }

// `turn` is how many degrees clockwise the slice was turned to get this score.
pub data Likeness { percent: Percent, turn: Int }

fn mark_of(piece: Piece) -> Mark {
  count = piece.bands.size.ceil_div(steps_between_dots)
  dots = List.filled_by(count, i => {
    band = piece.bands[(2 * i + 1) * piece.bands.size / (2 * count)]
    Dot {
      angle: (band.angle * 10 / degree).floor_mod(3600),
      radius: (band.inner + band.outer) / 20,
    }
  })

  Mark { filling: piece.filling, dots }
}

pub fn picture_of(slice: Slice) -> Picture { Picture { marks: slice.pieces.map(mark_of) } }

fn fault_between(dot: Dot, other: Dot, turn: Int) -> Fault {
  claim if dot == other and turn == 0 { result == 0 }

  outward = dot.radius - other.radius
  if outward.abs() >= too_far { return worst_fault }

  // A radian is 573 tenths of a degree.
  angle = (dot.angle + turn * 10 - other.angle + 1800).floor_mod(3600) - 1800
  sideways = (dot.radius + other.radius) * angle / (2 * 573)
  min((outward * outward + sideways * sideways) * worst_fault / (too_far * too_far), worst_fault)
}

// How far the dot is from the nearest of its own filling in the other picture.
fn fault_of_dot(dot: Dot, filling: Filling, other: Picture, turn: Int) -> Fault {
  claim if other.marks.all(mark => mark.filling != filling) { result == worst_fault }
  claim every mark in other.marks {
    if turn == 0 and mark.filling == filling and mark.dots.has(dot) { result == 0 }
  }

  var least = worst_fault
  for mark in other.marks {
    if mark.filling != filling { continue }
    for other_dot in mark.dots { least = min(least, fault_between(dot, other_dot, turn)) }
  }

  least
}

fn mean(faults: [Fault]) -> Fault {
  claim if faults.all(fault => fault == 0) { result == 0 }
  claim if faults.size > 0 and faults.all(fault => fault == worst_fault) { result == worst_fault }

  if faults.is_empty() { 0 } else { faults.sum() / faults.size }
}

// How badly `picture`, once turned, is missing from `other`. Each piece counts the same, so that a
// small eye matters as much as a wide smile.
fn fault_of(picture: Picture, other: Picture, turn: Int) -> Fault {
  mean(picture.marks.map(mark => {
    mean(mark.dots.map(dot => fault_of_dot(dot, mark.filling, other, turn)))
  }))
}

// Filling that wasn't ordered is as bad as filling that's missing, so the worse of the two counts.
fn fault_at(made: Picture, wanted: Picture, turn: Int) -> Fault {
  max(fault_of(made, wanted, turn), fault_of(wanted, made, -turn))
}

fn percent_of(fault: Fault) -> Percent { (worst_fault - fault) * 100 / worst_fault }

pub fn percent_at(made: Picture, wanted: Picture, turn: Int) -> Percent {
  percent_of(fault_at(made, wanted, turn))
}

// Tries every whole degree, and gives the best.
pub fn compare(made: Picture, wanted: Picture) -> Likeness {
  claim 0 <= result.turn < 360 and result.percent == percent_at(made, wanted, result.turn)
  claim every turn in 0..360 { result.percent >= percent_at(made, wanted, turn) }

  // The very picture that was ordered is never marked down, and bare bread never passes for one.
  claim if made == wanted { result.percent == 100 }
  claim if made.marks.is_empty() and not wanted.marks.is_empty() { result.percent == 0 }

  var best_turn = 0, least = fault_at(made, wanted, 0)
  for turn in 1..360 {
    fault = fault_at(made, wanted, turn)
    if fault < least { (best_turn, least) = (turn, fault) }
  }

  Likeness { percent: percent_of(least), turn: best_turn }
}

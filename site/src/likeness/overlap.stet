// Step 1 of judging: how well two slices cover the same ground, at one turn.
part of likeness

// A fault runs from 0, for a filling that's just where it should be, up to this for one that has
// nothing like it nearby.
const worst_fault = 1000

// That's how it counts from this many tenths of a step away.
const too_far = 90

type Fault = Int where 0 <= it <= worst_fault

fn fault_between(dot: Dot, other: Dot) -> Fault {
  claim if dot == other { result == 0 }
  claim result == min(squared_distance(dot, other, 0) * 1000 / 8100, 1000)

  outward = (dot.radius - other.radius).abs()
  if outward >= too_far { return worst_fault }

  // A radian is 573 tenths of a degree.
  apart = (dot.angle - other.angle).abs()
  sideways = (dot.radius + other.radius) * min(apart, 3600 - apart) / (2 * 573)
  if sideways >= too_far { return worst_fault }
  min((outward * outward + sideways * sideways) * worst_fault / (too_far * too_far), worst_fault)
}

// How far the dot is from the nearest of its own filling in the other picture.
fn fault_of_dot(dot: Dot, filling: Filling, other: Picture) -> Fault {
  claim if other.marks.all(mark => mark.filling != filling) { result == worst_fault }
  claim every mark in other.marks {
    if mark.filling == filling and mark.overlap_dots.has(dot) { result == 0 }
  }

  claim every mark in other.marks {
    if mark.filling == filling {
      every other_dot in mark.overlap_dots { result <= fault_between(dot, other_dot) }
    }
  }

  claim result == worst_fault or any mark in other.marks {
    mark.filling == filling
      and any other_dot in mark.overlap_dots { result == fault_between(dot, other_dot) }
  }

  var least = worst_fault
  for mark in other.marks {
    if mark.filling != filling { continue }
    for other_dot in mark.overlap_dots { least = min(least, fault_between(dot, other_dot)) }
  }

  least
}

fn mean(faults: [Fault]) -> Fault {
  claim if faults.all(fault => fault == 0) { result == 0 }
  claim if faults.size > 0 and faults.all(fault => fault == worst_fault) { result == worst_fault }

  if faults.is_empty() { 0 } else { faults.sum() / faults.size }
}

// How badly `picture`, once turned, is missing from `other`. Each piece counts the same, so that a
// small eye matters as much as a wide smile.
fn fault_of(picture: Picture, other: Picture, turn: Turn) -> Fault {
  mean(picture.marks.map(mark => {
    mean(
      probes_of(mark.overlap_dots).map(dot => fault_of_dot(dot.turned(turn), mark.filling, other))
    )
  }))
}

// Filling that wasn't ordered is as bad as filling that's missing, so the worse of the two counts.
fn fault_at(made: Picture, wanted: Picture, turn: Turn) -> Fault {
  max(fault_of(made, wanted, turn), fault_of(wanted, made, -turn))
}

fn percent_of(fault: Fault) -> Percent { (worst_fault - fault) * 100 / worst_fault }

// How well the two cover the same ground, whatever pieces each is made of.
fn overlap_at(made: Picture, wanted: Picture, turn: Turn) -> Percent {
  percent_of(fault_at(made, wanted, turn))
}

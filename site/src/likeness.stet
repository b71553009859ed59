// How alike two slices look, once one has been turned to suit the other.
import ./layout { most_strips }
import ./pairing { completes, pair_off }
import ./slice { Band, Piece, Slice }
import ./spiral { Radius, degree }
import ./strip { Along, Filling, bread_length }

part nearness

// A fault runs from 0, for a filling that's just where it should be, up to this for one that has
// nothing like it nearby.
const worst_fault = 1000

// That's how it counts from this many tenths of a step away.
const too_far = 90

// The fault of a dot that's six steps away, which is as far as a piece's partner may be.
const near_enough = 60 * 60 * worst_fault / (too_far * too_far)

// A slice whose pieces don't pair off with the order's scores no more than this, however well they
// cover the same ground. It's just short of three stars.
const most_unpaired_percent = 91

const steps_between_dots = 4

// Only this many of a piece's dots are looked for in the other picture, which keeps a heavy roll
// quick to judge.
const most_probes = 12

pub type Percent = Int where 0 <= it <= 100

// Degrees clockwise. The order is turned back by as much as the slice is turned forward.
pub type Turn = Int where -360 < it < 360
type Fault = Int where 0 <= it <= worst_fault

// A point on a slice's face, in tenths of a degree and tenths of a step. The angle doesn't say
// which turn of the spiral it's on, because a customer can't tell.
data Dot { angle: Int, radius: Radius } where 0 <= angle < 3600

// The steps of bread that a piece covers along the knife's line.
type Length = Int where 0 < it < bread_length

// A dot in the middle of a layer, and the step of bread that it lies on.
data Pin { step: Int, dot: Dot }

// One piece of filling, as a row of dots along its middle. It's paired by `pins`, which run along
// the middle of its whole layer, and so don't depend on which of two like strips is on top.
data Mark { filling: Filling, from: Along, length: Length, dots: List<Dot>, pins: List<Pin> }
  where 0 < dots.size <= bread_length and pins.size == dots.size

// All that's judged of a slice. The bread itself isn't.
pub type Picture { marks: List<Mark> } where marks.size <= most_strips

// A piece that's in its place, but is too big or too small.
pub data Misfit { filling: Filling, is_too_big: Bool }

// `turn` is how many degrees clockwise the slice was turned to get this score. `misfit` is the
// piece to mend, if size alone kept the slice from three stars.
pub data Likeness { percent: Percent, turn: Turn, misfit: Misfit? = none }

// If `size` things are shared into `count` equal runs, this one is in the middle of a run.
spec fn middle_of_run(run: Int, count: Int, size: Int) -> Int {
  require 0 <= run < count <= size
  claim 0 <= result < size

  (2 * run + 1) * size / (2 * count)
}

// The dot is halfway through the band, and at its angle, both rounded down.
spec fn is_in_band(dot: Dot, band: Band) -> Bool {
  100 * dot.angle <= band.angle % 360_000 < 100 * (dot.angle + 1)
    and 20 * dot.radius <= band.inner + band.outer < 20 * (dot.radius + 1)
}

// The mark has the piece's filling, start and length, and a dot and a pin for every four steps,
// evenly spaced from end to end.
spec fn traces(mark: Mark, piece: Piece, slice: Slice) -> Bool {
  mark.filling == piece.filling
    and mark.from == piece.from
    and mark.length == piece.bands.size - 1
    and mark.dots.size == (piece.bands.size + 3) / 4
    and (every i, dot in mark.dots {
      is_in_band(dot, piece.bands[middle_of_run(i, mark.dots.size, piece.bands.size)])
    })
    and every i, pin in mark.pins {
      place = middle_of_run(i, mark.pins.size, piece.bands.size)
      pin.step == piece.from + place and is_in_band(pin.dot, slice.layer_at(piece, place))
    }
}

pub spec fn Picture.shows(self, slice: Slice) -> Bool {
  @marks.size == slice.pieces.size
    and every i, mark in @marks { traces(mark, slice.pieces[i], slice) }
}

// This many of the items, evenly spaced.
fn spread<T: Copy>(items: [T], count: Int) -> List<T> {
  require 0 < count <= items.size <= bread_length
  claim result.size == count
  claim every i, item in result { identical(item, items[middle_of_run(i, count, items.size)]) }

  List.filled_by(count, i => items[(2 * i + 1) * items.size / (2 * count)])
}

fn dot_in(band: Band) -> Dot {
  claim is_in_band(result, band)

  Dot { angle: (band.angle * 10 / degree).floor_mod(3600), radius: (band.inner + band.outer) / 20 }
}

fn mark_of(piece: Piece, slice: Slice) -> Mark {
  claim traces(result, piece, slice)

  size = piece.bands.size
  places = spread(List.filled_by(size, place => place), size.ceil_div(steps_between_dots))
  dots = places.map(place => dot_in(piece.bands[place]))
  pins =
    places.map(place => Pin { step: piece.from + place, dot: dot_in(slice.layer_at(piece, place)) })

  // There's a band at each end, so a piece has one more band than it has steps.
  Mark { filling: piece.filling, from: piece.from, length: size - 1, dots, pins }
}

pub fn picture_of(slice: Slice) -> Picture {
  claim result.marks.map(mark => mark.filling) == slice.pieces.map(piece => piece.filling)
  claim result.shows(slice)

  Picture { marks: slice.pieces.map(piece => mark_of(piece, slice)) }
}

// The square of the distance between two dots, in tenths of a step, once the first is turned. The
// way round is measured along the shorter arc, at their mean radius.
spec fn squared_distance(dot: Dot, other: Dot, turn: Int) -> Int {
  claim result >= 0

  ahead = (dot.angle + 10 * turn - other.angle).floor_mod(3600)
  sideways = (dot.radius + other.radius) * min(ahead, 3600 - ahead) / 1146
  (dot.radius - other.radius) * (dot.radius - other.radius) + sideways * sideways
}

fn Dot.turned(self, degrees: Turn) -> Dot {
  claim every other: Dot {
    squared_distance(result, other, 0) == squared_distance(self, other, degrees)
  }

  Dot { ..self, angle: (@angle + degrees * 10).floor_mod(3600) }
}

fn fault_between(dot: Dot, other: Dot) -> Fault {
  claim if dot == other { result == 0 }
  claim result == min(squared_distance(dot, other, 0) * 1000 / 8100, 1000)

  outward = (dot.radius - other.radius).abs()
  if outward >= too_far { return worst_fault }

  // A radian is 573 tenths of a degree.
  apart = (dot.angle - other.angle).abs()
  sideways = (dot.radius + other.radius) * min(apart, 3600 - apart) / (2 * 573)
  if sideways >= too_far { return worst_fault }
  min((outward * outward + sideways * sideways) * worst_fault / (too_far * too_far), worst_fault)
}

// How far the dot is from the nearest of its own filling in the other picture.
fn fault_of_dot(dot: Dot, filling: Filling, other: Picture) -> Fault {
  claim if other.marks.all(mark => mark.filling != filling) { result == worst_fault }
  claim every mark in other.marks {
    if mark.filling == filling and mark.dots.has(dot) { result == 0 }
  }

  claim every mark in other.marks {
    if mark.filling == filling {
      every other_dot in mark.dots { result <= fault_between(dot, other_dot) }
    }
  }

  claim result == worst_fault or any mark in other.marks {
    mark.filling == filling
      and any other_dot in mark.dots { result == fault_between(dot, other_dot) }
  }

  var least = worst_fault
  for mark in other.marks {
    if mark.filling != filling { continue }
    for other_dot in mark.dots { least = min(least, fault_between(dot, other_dot)) }
  }

  least
}

fn mean(faults: [Fault]) -> Fault {
  claim if faults.all(fault => fault == 0) { result == 0 }
  claim if faults.size > 0 and faults.all(fault => fault == worst_fault) { result == worst_fault }

  if faults.is_empty() { 0 } else { faults.sum() / faults.size }
}

// The points at which a piece is measured: all of them, or twelve that are evenly spaced.
spec fn measured<T>(points: [T]) -> [T] {
  count = min(points.size, 12)
  range_list(0, count).map(run => points[middle_of_run(run, count, points.size)])
}

fn probes_of<T: Copy + Equal>(points: [T]) -> List<T> {
  require 0 < points.size <= bread_length
  claim result == measured(points)
  claim result.size > 0 and result.all(point => points.has(point))

  spread(points, min(points.size, most_probes))
}

// How badly `picture`, once turned, is missing from `other`. Each piece counts the same, so that a
// small eye matters as much as a wide smile.
fn fault_of(picture: Picture, other: Picture, turn: Turn) -> Fault {
  mean(picture.marks.map(mark => {
    mean(probes_of(mark.dots).map(dot => fault_of_dot(dot.turned(turn), mark.filling, other)))
  }))
}

// Filling that wasn't ordered is as bad as filling that's missing, so the worse of the two counts.
fn fault_at(made: Picture, wanted: Picture, turn: Turn) -> Fault {
  max(fault_of(made, wanted, turn), fault_of(wanted, made, -turn))
}

fn percent_of(fault: Fault) -> Percent { (worst_fault - fault) * 100 / worst_fault }

// Faults are whole numbers, so squared distances that are this close may count as the same. At six
// steps, that's less than a hundredth of a step.
const rounding = 8

// Once turned, the dot is within six steps of `partner`, and no nearer to any other piece of that
// filling in `other`, except where that's piled with the partner. Each squared distance may be over
// by `slack`.
spec fn is_on(dot: Dot, partner: Mark, other: Picture, turn: Int, slack: Int) -> Bool {
  any near in partner.pins {
    apart = squared_distance(dot, near.dot, turn)
    apart <= 60 * 60 + slack and every rival in other.marks {
      if rival.filling == partner.filling {
        every far in rival.pins {
          partner.from <= far.step <= partner.from + partner.length
            or apart <= squared_distance(dot, far.dot, turn) + slack
        }
      }
    }
  }
}

spec fn is_mostly_on(mark: Mark, partner: Mark, other: Picture, turn: Int, slack: Int) -> Bool {
  pins = measured(mark.pins)
  mark.filling == partner.filling
    and 2 * pins.count(pin => is_on(pin.dot, partner, other, turn, slack)) > pins.size
}

// README.md's rule for how near a pair must be, in distances alone.
spec fn are_near_enough(
  mark: Mark,
  partner: Mark,
  made: Picture,
  wanted: Picture,
  turn: Int,
  slack: Int,
) -> Bool {
  is_mostly_on(mark, partner, wanted, turn, slack)
    and is_mostly_on(partner, mark, made, -turn, slack)
}

fn dot_lies_on(dot: Dot, partner: Mark, other: Picture, turn: Turn) -> Bool {
  claim if result { is_on(dot, partner, other, turn, rounding) }
  claim if is_on(dot, partner, other, turn, 0) { result }
  claim if partner.pins.any(pin => pin.dot == dot) and turn == 0 { result }

  turned = dot.turned(turn)
  var fault = worst_fault
  for i, near in partner.pins {
    invariant every pin in partner.pins[..i] { fault <= fault_between(turned, pin.dot) }
    invariant fault == worst_fault
      or any pin in partner.pins { fault == fault_between(turned, pin.dot) }

    fault = min(fault, fault_between(turned, near.dot))
  }

  fault <= near_enough and other.marks.all(rival => {
    rival.filling != partner.filling or rival.pins.all(far => {
      partner.from <= far.step <= partner.from + partner.length
        or fault <= fault_between(turned, far.dot)
    })
  })
}

// Whether most of the mark, once turned, is near `partner` and no nearer to another of `other`'s
// marks. Being near isn't enough, since half of a split toe is near the next toe as well.
fn lies_on(mark: Mark, partner: Mark, other: Picture, turn: Turn) -> Bool {
  claim if result { is_mostly_on(mark, partner, other, turn, rounding) }
  claim if is_mostly_on(mark, partner, other, turn, 0) { result }
  claim if mark == partner and turn == 0 { result }

  if mark.filling != partner.filling { return false }
  probes = probes_of(mark.pins)
  var on_partner = 0
  for i, pin in probes {
    invariant on_partner <= probes[..i].count(it => is_on(it.dot, partner, other, turn, rounding))
    invariant on_partner >= probes[..i].count(it => is_on(it.dot, partner, other, turn, 0))
    invariant if mark == partner and turn == 0 { on_partner == i }

    if dot_lies_on(pin.dot, partner, other, turn) { on_partner += 1 }
  }

  2 * on_partner > probes.size
}

// Whether a made piece and an ordered one are of the same filling, and in about the same place.
fn shares_place(mark: Mark, partner: Mark, made: Picture, wanted: Picture, turn: Turn) -> Bool {
  claim if result { are_near_enough(mark, partner, made, wanted, turn, rounding) }
  claim if are_near_enough(mark, partner, made, wanted, turn, 0) { result }
  claim if mark == partner and turn == 0 { result }

  lies_on(mark, partner, wanted, turn) and lies_on(partner, mark, made, -turn)
}

// `partners` gives the first few pieces an ordered piece each, and no two of them the same one.
spec fn are_partners(partners: [Int], made: Picture, wanted: Picture, turn: Turn) -> Bool {
  partners.size <= made.marks.size and every piece, partner in partners {
    0 <= partner < wanted.marks.size
      and are_near_enough(made.marks[piece], wanted.marks[partner], made, wanted, turn, rounding)
      and every earlier in 0..piece { partners[earlier] != partner }
  }
}

// Neither is more than one and a half times as long as the other.
fn are_alike_in_size(mark: Mark, partner: Mark) -> Bool {
  claim result
    == (mark.length - partner.length <= partner.length / 2
      and partner.length - mark.length <= mark.length / 2)

  2 * max(mark.length, partner.length) <= 3 * min(mark.length, partner.length)
}

// Every piece has a partner of its own in the order, of about its size, and none is left over on
// either side.
pub spec fn is_one_for_one(made: Picture, wanted: Picture, turn: Turn) -> Bool {
  made.marks.size == wanted.marks.size and any partners: List<Int> {
    partners.size == made.marks.size
      and are_partners(partners, made, wanted, turn)
      and every piece, mark in made.marks { are_alike_in_size(mark, wanted.marks[partners[piece]]) }
  }
}

fn pairs_off(made: Picture, wanted: Picture, turn: Turn) -> Bool {
  claim if result { is_one_for_one(made, wanted, turn) }
  claim if made == wanted and turn == 0 { result }

  partners = partners_by_place(made, wanted, turn) else return false
  first_misfit(made, wanted, partners) is none
}

// It tells of a piece that's the wrong size, and all that start earlier on the bread are right.
spec fn is_first_misfit(misfit: Misfit, made: Picture, wanted: Picture, partners: [Int]) -> Bool {
  require partners.size == made.marks.size and partners.all(it => 0 <= it < wanted.marks.size)

  any piece, mark in made.marks {
    partner = wanted.marks[partners[piece]]
    not are_alike_in_size(mark, partner)
      and misfit.filling == mark.filling
      and misfit.is_too_big == (mark.length > partner.length)
      and every i, other in made.marks {
        if other.from < mark.from { are_alike_in_size(other, wanted.marks[partners[i]]) }
      }
  }
}

fn first_misfit(made: Picture, wanted: Picture, partners: [Int]) -> Misfit? {
  proved require partners.size == made.marks.size
    and partners.all(it => 0 <= it < wanted.marks.size)
  claim match result {
    some(misfit) => is_first_misfit(misfit, made, wanted, partners)
    none => every i, mark in made.marks { are_alike_in_size(mark, wanted.marks[partners[i]]) }
  }

  misfits = List.filled_by(partners.size, piece => piece).filter(piece => {
    not are_alike_in_size(made.marks[piece], wanted.marks[partners[piece]])
  })

  first = try misfits.min_by(piece => made.marks[piece].from)
  (mark, partner) = (made.marks[first], wanted.marks[partners[first]])
  Misfit { filling: mark.filling, is_too_big: mark.length > partner.length }
}

// Which ordered piece each piece lies on, unless any is left over. Pieces in a pile may lie on more
// than one, and size only chooses among those, so it can only ever cost a slice marks.
fn partners_by_place(made: Picture, wanted: Picture, turn: Turn) -> List<Int>? {
  claim if result is some(partners) {
    partners.size == made.marks.size
      and partners.size == wanted.marks.size
      and are_partners(partners, made, wanted, turn)
  }

  claim if made == wanted and turn == 0 {
    result is some(partners)
      and every i, mark in made.marks { are_alike_in_size(mark, wanted.marks[partners[i]]) }
  }

  if made.marks.size != wanted.marks.size { return none }
  var in_place = List<List<Int>>(), alike = List<List<Int>>()
  for piece, mark in made.marks {
    invariant in_place.size == piece and alike.size == piece

    // Every choice is near enough, so any way of sharing them out will do.
    invariant every i, choices in in_place {
      every partner in choices {
        0 <= partner < wanted.marks.size
          and are_near_enough(made.marks[i], wanted.marks[partner], made, wanted, turn, rounding)
      }
    }

    invariant every i, choices in alike {
      every partner in choices {
        in_place[i].has(partner) and are_alike_in_size(made.marks[i], wanted.marks[partner])
      }
    }

    // In the very picture that was ordered, each piece can be its own partner.
    invariant if made == wanted and turn == 0 {
      every i, choices in alike { choices.has(i) }
    }

    suited = choices_for(mark, made, wanted, turn)
    if suited.is_empty() { return none }
    alike.push(suited.filter(partner => are_alike_in_size(mark, wanted.marks[partner])))
    in_place.push(suited)
  }

  prove if made == wanted and turn == 0 { completes(range_list(0, alike.size), [], alike) }
  if pair_off(alike) is some(partners) { partners } else { pair_off(in_place) }
}

// The ordered pieces that are in the mark's place. The nearest in size comes first, so that a piece
// in a pile isn't taken for a misfit when another is to blame.
fn choices_for(mark: Mark, made: Picture, wanted: Picture, turn: Turn) -> List<Int> {
  claim every partner: Int {
    result.has(partner)
      == (0 <= partner < wanted.marks.size
        and shares_place(mark, wanted.marks[partner], made, wanted, turn))
  }

  List
    .filled_by(wanted.marks.size, partner => partner)
    .filter(partner => shares_place(mark, wanted.marks[partner], made, wanted, turn))
    .sorted_by(partner => (wanted.marks[partner].length - mark.length).abs())
}

// How well the two cover the same ground, whatever pieces each is made of.
fn overlap_at(made: Picture, wanted: Picture, turn: Turn) -> Percent {
  percent_of(fault_at(made, wanted, turn))
}

pub fn percent_at(made: Picture, wanted: Picture, turn: Turn) -> Percent {
  overlap = overlap_at(made, wanted, turn)
  if pairs_off(made, wanted, turn) { overlap } else { min(overlap, most_unpaired_percent) }
}

// What the slice would score if size didn't count.
spec fn percent_by_place(made: Picture, wanted: Picture, turn: Turn) -> Int {
  overlap = overlap_at(made, wanted, turn)
  if partners_by_place(made, wanted, turn) is none { min(overlap, 91) } else { overlap }
}

// If size didn't count, the slice would earn three stars at this turn, and score no more at
// another.
spec fn would_win_at(made: Picture, wanted: Picture, turn: Turn) -> Bool {
  percent = percent_by_place(made, wanted, turn)
  turn >= 0
    and percent >= 92
    and every other in 0..360 { percent >= percent_by_place(made, wanted, other) }
}

// The turn at which they overlap most, and that overlap.
fn best_overlap(made: Picture, wanted: Picture) -> Likeness {
  claim 0 <= result.turn < 360 and result.percent == overlap_at(made, wanted, result.turn)
  claim every turn in 0..360 { result.percent >= overlap_at(made, wanted, turn) }
  claim if made == wanted { result.percent == 100 and result.turn == 0 }

  var best_turn = 0, least = fault_at(made, wanted, 0)
  for turn in 1..360 {
    invariant if made == wanted { least == 0 and best_turn == 0 }

    // Most turns are ruled out by half of the work.
    if fault_of(made, wanted, turn) >= least { continue }
    fault = fault_at(made, wanted, turn)
    if fault < least { (best_turn, least) = (turn, fault) }
  }

  Likeness { percent: percent_of(least), turn: best_turn }
}

// The turn at which the slice would score most if size didn't count, unless that's short of three
// stars too. It needn't be `closest`, where they overlap most.
fn best_turn_by_place(made: Picture, wanted: Picture, closest: Turn) -> Turn? {
  proved require 0 <= closest < 360 and overlap_at(made, wanted, closest) > 91
  proved require every turn in 0..360 {
    overlap_at(made, wanted, closest) >= overlap_at(made, wanted, turn)
  }

  claim match result {
    some(turn) => would_win_at(made, wanted, turn)
    none => every turn in 0..360 { percent_by_place(made, wanted, turn) <= 91 }
  }

  if partners_by_place(made, wanted, closest) is not none { return closest }
  var best_turn: Turn? = none, most = most_unpaired_percent
  for turn in 0..360 {
    invariant every earlier in 0..turn { percent_by_place(made, wanted, earlier) <= most }
    invariant match best_turn {
      some(best) => best >= 0 and most >= 92 and most == percent_by_place(made, wanted, best)
      none => most == 91
    }

    if partners_by_place(made, wanted, turn) is none { continue }
    overlap = overlap_at(made, wanted, turn)
    if overlap > most { (best_turn, most) = (turn, overlap) }
  }

  best_turn
}

// Tries every whole degree, and gives the best.
pub fn compare(made: Picture, wanted: Picture) -> Likeness {
  claim 0 <= result.turn < 360 and result.percent == percent_at(made, wanted, result.turn)
  claim every turn in 0..360 { result.percent >= percent_at(made, wanted, turn) }
  claim if result.percent > most_unpaired_percent { is_one_for_one(made, wanted, result.turn) }

  // Size never adds to a score, and takes nothing from the first 91%.
  claim result.percent <= percent_by_place(made, wanted, result.turn)
  claim every turn in 0..360 {
    result.percent >= min(percent_by_place(made, wanted, turn), 91)
  }

  // A misfit is named just when size alone cost the third star, and it's the first along the bread.
  claim (result.misfit is not none)
    == (result.percent <= 91 and any turn in 0..360 { percent_by_place(made, wanted, turn) >= 92 })

  claim if result.misfit is some(misfit) {
    any turn in 0..360 {
      would_win_at(made, wanted, turn)
        and partners_by_place(made, wanted, turn) is some(partners)
        and is_first_misfit(misfit, made, wanted, partners)
    }
  }

  // The very picture that was ordered is never marked down, and bare bread never passes for one.
  claim if made == wanted { result.percent == 100 }
  claim if made.marks.is_empty() and not wanted.marks.is_empty() { result.percent == 0 }

  closest = best_overlap(made, wanted)
  var best = Likeness { ..closest, percent: percent_at(made, wanted, closest.turn) }
  if best.percent == closest.percent { return best }

  // The pieces may yet pair off at another turn. If they don't, the closest is the one to show.
  for turn in 0..360 {
    invariant best.percent >= most_unpaired_percent

    if not pairs_off(made, wanted, turn) { continue }
    percent = percent_at(made, wanted, turn)
    if percent > best.percent { best = Likeness { percent, turn } }
  }

  if best.percent == most_unpaired_percent
      and best_turn_by_place(made, wanted, closest.turn) is some(turn)
      and partners_by_place(made, wanted, turn) is some(partners) {
    best.misfit = first_misfit(made, wanted, partners)
  }

  best
}

import math { tau }
import ./layout { Knife, Layout }
import ./menu { Dish }
import ./passer_by
import ./scatter { Scatter, crossed_order, layout_of, shuffled }
import ./slice { cut }
import ./strip { fresh, straight }

// A piece that's a layer by itself. Its pins are on bread that no piece covers, so none is piled.
fn unpiled(filling: Filling, dots: List<Dot>) -> Mark {
  Mark { filling, from: 100, length: 12, pins: dots.map(dot => Pin { step: 0, dot }), dots }
}

// A picture of single dots, each at an angle in degrees and a radius in steps.
fn dotted(dots: [(Filling, Int, Int)]) -> Picture {
  marks = dots.map(((filling, angle, radius)) => {
    unpiled(filling, [Dot { angle: angle.floor_mod(360) * 10, radius: radius * 10 }])
  })

  Picture { marks }
}

fn face(turn: Int) -> Picture {
  dotted([(:tomato, turn - 50, 30), (:tomato, turn + 50, 30), (:cabbage, turn + 180, 25)])
}

fn rolled(layout: Layout) -> Picture { picture_of(cut(layout, :b)) }

test "a picture matches in full however it's turned" {
  turn = each(0, 1, 90, 181, 359)
  expect compare(face(0), face(turn)) == Likeness { percent: 100, turn }
}

test "a missing eye costs a third, and a stray egg a quarter" {
  one_eye = dotted([(:tomato, 50, 30), (:cabbage, 180, 25)])
  expect compare(one_eye, face(0)).percent == 66

  with_egg = Picture { marks: face(0).marks + dotted([(:egg, 0, 40)]).marks }
  expect compare(with_egg, face(0)).percent == 75
}

test "a piece that's two thirds of the limit away loses four ninths of its marks" {
  expect compare(dotted([(:egg, 0, 36)]), dotted([(:egg, 0, 30)])).percent == 55

  // At a radius of 30 steps, 12 degrees is 6.3 steps.
  expect percent_at(dotted([(:egg, 354, 30)]), dotted([(:egg, 6, 30)]), 0) == 52
}

test "the wrong filling in the right place scores nothing" {
  expect compare(dotted([(:egg, 0, 30)]), dotted([(:cabbage, 0, 30)])).percent == 0
}

test "a mirror image isn't a rotation" {
  clockwise = dotted([(:egg, 0, 30), (:tomato, 120, 30), (:cabbage, 240, 30)])
  mirrored = dotted([(:egg, 0, 30), (:tomato, 240, 30), (:cabbage, 120, 30)])
  expect compare(mirrored, clockwise).percent == 33
}

test "bare bread matches bare bread, and nothing else" {
  expect compare(rolled([]), rolled([])).percent == 100
  expect compare(rolled([fresh(:egg, 100)]), rolled([])).percent == 0
}

test "a different layout that rolls into the same picture is a good match" {
  wanted = rolled([fresh(:tomato, 300), fresh(:cabbage, 380)])
  made = rolled([fresh(:tomato, 330), fresh(:cabbage, 413)])
  expect percent_at(made, wanted, 0) < 20
  expect compare(made, wanted).percent >= 95
}

// Twelve eggs round a clock's face, so that one of them costs little. The first is at this angle
// and radius, and belongs at 0 and 50.
fn clock(angle: Int, radius: Int) -> Picture {
  dotted(List.filled_by(12, hour => if hour == 0 {
    (Filling.egg, angle, radius)
  } else {
    (Filling.egg, 30 * hour, 50)
  }))
}

test "a piece's partner may be six steps away, but not seven" {
  expect compare(clock(0, 56), clock(0, 50)).percent == 96
  expect best_overlap(clock(0, 57), clock(0, 50)).percent == 95
  expect compare(clock(0, 57), clock(0, 50)).percent == 91
}

test "a turn at which the pieces pair off beats a closer one at which they don't" {
  // At this radius, seven degrees is just over six steps.
  (made, wanted) = (clock(-8, 50), clock(0, 50))
  expect best_overlap(made, wanted) == Likeness { percent: 95, turn: 1 }
  expect compare(made, wanted) == Likeness { percent: 94, turn: 2 }
}

test "a slice that pairs off at no turn is still turned to where it looks best" {
  three_eyes = Picture { marks: face(0).marks + dotted([(:tomato, 50, 30)]).marks }
  expect compare(three_eyes, face(100)) == Likeness { percent: 91, turn: 100 }
}

// The same picture, with one piece this long in place of 12.
fn Picture.with_length(take self, piece: Int, length: Length) -> Picture {
  @marks[piece].length = length
  self
}

test "a turn at which the sizes suit beats a closer one at which they don't" {
  // The first egg is a little out in both, but the long one is an hour early.
  (made, wanted) = (clock(0, 53).with_length(4, 20), clock(0, 53).with_length(5, 20))
  expect best_overlap(made, wanted) == Likeness { percent: 100, turn: 0 }
  expect compare(made, wanted) == Likeness { percent: 98, turn: 30 }
}

test "a misfit is found even if the pieces are only in place at another turn than the one shown" {
  (made, wanted) = (clock(-8, 50).with_length(3, 20), clock(0, 50))
  expect partners_by_place(made, wanted, 1) is none
  expect compare(made, wanted)
    == Likeness { percent: 91, turn: 1, misfit: Misfit { filling: :egg, is_too_big: true } }
}

test "size isn't blamed when a piece is out of place as well" {
  expect compare(clock(0, 57).with_length(3, 20), clock(0, 50)) == Likeness { percent: 91, turn: 0 }
}

test "the misfit that starts earliest is named, or in a tie the one that was laid first" {
  // The long egg is laid before the short one, and its middle is always further along the bread.
  (from, is_too_big) = each((99, true), (100, true), (101, false))
  var made = clock(0, 50).with_length(3, 40)
  made.marks[3].from = from
  expect compare(made, clock(0, 50).with_length(7, 20)).misfit
    == Misfit { filling: :egg, is_too_big }
}

type Slip = Int where -3 <= it <= 3

fn slipped(recipe: Layout, slips: [(Slip, Slip)]) -> Layout {
  var layout = recipe
  for i, strip in recipe {
    (along, wider) = slips[i]
    layout[i] = strip.moved(along, 0).with_width(strip.width + wider)
  }

  layout
}

fn expect_pairing_is_free(layout: Layout, recipe: Layout, knife: Knife) {
  (made, wanted) = (picture_of(cut(layout, knife)), picture_of(cut(recipe, knife)))
  overlap = best_overlap(made, wanted).percent
  percent = compare(made, wanted).percent
  expect if overlap >= 92 { percent >= 92 } else { percent == overlap }
}

test "pairing costs an honest roll nothing, whichever way round it's laid" (
  dish: Dish?,
  seed: Int,
  knife: Knife,
  slips: [(Slip, Slip); 9],
  is_laid_backward: Bool,
) {
  recipe = (dish?.order() else passer_by.order(seed)).recipe
  var layout = slipped(recipe, slips)
  if is_laid_backward { layout.reverse() }
  expect_pairing_is_free(layout, recipe, knife)
}

test "pairing costs an honest roll nothing where like fillings cross, whichever is on top" (
  seed: u32,
  shuffle: Int,
  slips: [(Slip, Slip); 9],
) {
  set_time_limit(120s)
  recipe = crossed_order(seed).recipe
  layout = shuffled(slipped(recipe, slips), shuffle)
  for knife in Knife.all { expect_pairing_is_free(layout, recipe, knife) }
}

test "no strip is the wrong size for being three steps too wide or too narrow" (
  scatter: Scatter,
  wider: Slip,
) {
  strip = scatter.strip()
  for knife in Knife.all.filter(knife => knife.crosses(strip)) {
    made = picture_of(cut([strip.with_width(strip.width + wider)], knife))
    expect are_alike_in_size(made.marks[0], picture_of(cut([strip], knife)).marks[0])
  }
}

test "a piece needs more than half of itself on its partner" {
  // Of this piece's four dots, the first few are where they were ordered and the rest are far off.
  in_place = each(2, 3)
  (made, wanted) = (arc(i => if i < in_place { 50 } else { 70 }), arc(_ => 50))
  expect pairs_off(made, wanted, 0) == (in_place == 3)
  expect pairs_off(wanted, made, 0) == (in_place == 3)
}

// One piece of four dots that are well apart, each at a radius in steps.
fn arc(radius: fn(Int) -> Int) -> Picture {
  dots = List.filled_by(4, i => Dot { angle: 300 * i, radius: 10 * radius(i) })
  Picture { marks: [unpiled(:egg, dots)] }
}

// Where the piece's middle line is on the plate, in steps across and up.
fn middle_line(piece: Piece, turn: Int) -> List<(F64, F64)> {
  piece.bands.map(band => {
    radians = (F64(band.angle) / 1000.0 + F64(turn)) / 360.0 * tau
    radius = F64(band.inner + band.outer) / 200.0
    (radius * radians.sin(), radius * radians.cos())
  })
}

// What share of the line is within this many steps of the other, as a ruler would measure it.
fn share_within(steps: F64, line: [(F64, F64)], other: [(F64, F64)]) -> F64 {
  near = line.count(((x, y)) => other.any(((u, v)) => (x - u).hypot(y - v) <= steps))
  F64(near) / F64(line.size)
}

type Shift = Int where -40 <= it <= 40

test "a ruler agrees about which pieces are near enough" (
  scatter: Scatter,
  along: Shift,
  wider: Shift,
) {
  strip = scatter.strip().trimmed_to(:top, 10).trimmed_to(:bottom, 210)
  made = cut([strip.moved(along, 0).with_width(strip.width + wider)], :b)
  wanted = cut([strip], :b)
  ordered = middle_line(wanted.pieces[0], 0)
  for turn in 0..360 by 9 {
    line = middle_line(made.pieces[0], turn)
    if partners_by_place(picture_of(made), picture_of(wanted), turn) is not none {
      // The dots are only samples, so what lies between them gets a step's grace.
      expect share_within(7.0, line, ordered) > 0.4 and share_within(7.0, ordered, line) > 0.4
    } else {
      expect share_within(4.0, line, ordered) < 0.9 or share_within(4.0, ordered, line) < 0.9
    }
  }
}

test "a piece is paired by the same points, whichever strips of its filling lie on top" (
  scatters: List<Scatter>,
  shuffle: Int,
  knife: Knife,
) {
  eggs = layout_of(scatters.map(scatter => Scatter { ..scatter, filling: :egg }))
  others = picture_of(cut(shuffled(eggs, shuffle), knife)).marks
  for mark in picture_of(cut(eggs, knife)).marks {
    expect others.any(other => other.pins == mark.pins)
  }
}

test "a piece in a pile isn't blamed for another's size, whichever was laid first" {
  (narrow, wide) = (fresh(:tomato, 300), straight(:tomato, 40, 300))
  wanted = rolled([fresh(:egg, 200), narrow, wide])
  pile = each([narrow, wide], [wide, narrow])
  expect compare(rolled([fresh(:egg, 200)] + pile), wanted).percent >= 92

  late_egg = straight(:egg, 20, 420)
  expect compare(rolled(pile + [late_egg.with_width(32)]), rolled([narrow, wide, late_egg])).misfit
    == Misfit { filling: :egg, is_too_big: true }
}

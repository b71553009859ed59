// The pictures that the tests of each step share, and the tests of all four steps together.
import ./layout { Knife, Layout }
import ./menu { Dish }
import ./passer_by
import ./scatter { crossed_order, shuffled }
import ./slice { cut }

// A piece that's a layer by itself. Its dots are on bread that no piece covers, so none is piled.
fn unpiled(filling: Filling, dots: List<Dot>) -> Mark {
  pairing_dots = dots.map(dot => PairingDot { step: 0, dot })
  Mark { filling, from: 100, length: 12, overlap_dots: dots, pairing_dots }
}

// A picture of single dots, each at an angle in degrees and a radius in steps.
fn dotted(dots: [(Filling, Int, Int)]) -> Picture {
  marks = dots.map(((filling, angle, radius)) => {
    unpiled(filling, [Dot { angle: angle.floor_mod(360) * 10, radius: radius * 10 }])
  })

  Picture { marks }
}

fn face(turn: Int) -> Picture {
  dotted([(:tomato, turn - 50, 30), (:tomato, turn + 50, 30), (:cabbage, turn + 180, 25)])
}

fn rolled(layout: Layout) -> Picture { picture_of(cut(layout, :b)) }

// Twelve eggs round a clock's face, so that one of them costs little. The first is at this angle
// and radius, and belongs at 0 and 50.
fn clock(angle: Int, radius: Int) -> Picture {
  dotted(List.filled_by(12, hour => if hour == 0 {
    (Filling.egg, angle, radius)
  } else {
    (Filling.egg, 30 * hour, 50)
  }))
}

// The same picture, with one piece this long in place of 12.
fn Picture.with_length(take self, piece: Int, length: Length) -> Picture {
  @marks[piece].length = length
  self
}

type Slip = Int where -3 <= it <= 3

fn slipped(recipe: Layout, slips: [(Slip, Slip)]) -> Layout {
  var layout = recipe
  for i, strip in recipe {
    (along, wider) = slips[i]
    layout[i] = strip.moved(along, 0).with_width(strip.width + wider)
  }

  layout
}

fn expect_pairing_is_free(layout: Layout, recipe: Layout, knife: Knife) {
  (made, wanted) = (picture_of(cut(layout, knife)), picture_of(cut(recipe, knife)))
  overlap = survey(made, wanted).closest.percent
  percent = compare(made, wanted).percent
  expect if overlap >= 92 { percent >= 92 } else { percent == overlap }
}

test "pairing costs an honest roll nothing, whichever way round it's laid" (
  dish: Dish?,
  seed: Int,
  knife: Knife,
  slips: [(Slip, Slip); 9],
  is_laid_backward: Bool,
) {
  recipe = (dish?.order() else passer_by.order(seed)).recipe
  var layout = slipped(recipe, slips)
  if is_laid_backward { layout.reverse() }
  expect_pairing_is_free(layout, recipe, knife)
}

test "pairing costs an honest roll nothing where like fillings cross, whichever is on top" (
  seed: u32,
  shuffle: Int,
  slips: [(Slip, Slip); 9],
) {
  set_time_limit(120s)
  recipe = crossed_order(seed).recipe
  layout = shuffled(slipped(recipe, slips), shuffle)
  for knife in Knife.all { expect_pairing_is_free(layout, recipe, knife) }
}

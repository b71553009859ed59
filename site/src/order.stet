// What a customer asks for, and what they make of the roll that they get.
must not panic

import ./layout { Knife, Layout, is_shallow }
import ./likeness {
  Likeness, Percent, compare, is_one_for_one, is_true_to_size, pairing_does_no_harm, picture_of,
}
import ./slice { Upright, cut }

// An order has no picture of its own, only a layout that's rolled to get one, so it can't ask for
// anything that a cook couldn't make. `upright` is how many degrees clockwise its slices are shown.
// Its piles are limited, since the bread wouldn't close round a tall one.
pub data Order { recipe: Layout, upright: Upright = 0 }
  where shows_filling(recipe) and is_shallow(recipe)

pub fn shows_filling(layout: Layout) -> Bool {
  layout.any(strip => Knife.all.any(knife => knife.crosses(strip)))
}

pub type Stars = Int where 0 <= it <= 3

pub const percent_for_three_stars = 92

pub table stars_for(percent: Percent) -> Stars {
  0..=54  => 0
  55..=77 => 1
  78..=91 => 2
  else    => 3
}

claim every percent: Percent {
  (stars_for(percent) == 3) == (percent >= percent_for_three_stars)
}

// How each slice matched, in the order of the knives. Only `Order.judge` makes one.
pub type Verdict { pub readonly slices: List<Likeness> } where slices.size == Knife.all.size

pub fn Verdict.of_slice(self, knife: Knife) -> Likeness { @slices[Int(knife)] }

pub fn Verdict.weakest(self) -> Knife {
  claim every knife: Knife { @of_slice(result).percent <= @of_slice(knife).percent }

  var weakest = Knife.a
  if @of_slice(:b).percent < @of_slice(weakest).percent { weakest = :b }
  if @of_slice(:c).percent < @of_slice(weakest).percent { weakest = :c }
  weakest
}

// A roll is only as good as its weakest slice.
pub fn Verdict.percent(self) -> Percent {
  claim @slices.all(slice => slice.percent >= result)
    and @slices.any(slice => slice.percent == result)

  @of_slice(@weakest()).percent
}

pub fn Verdict.stars(self) -> Stars {
  claim (result == 3) == @slices.all(slice => slice.percent >= 92)

  stars_for(@percent())
}

fn Order.likeness(self, layout: Layout, knife: Knife) -> Likeness {
  compare(picture_of(cut(layout, knife)), picture_of(cut(@recipe, knife)))
}

pub fn Order.judge(self, layout: Layout) -> Verdict {
  claim terminates
  claim every knife: Knife {
    result.of_slice(knife)
      == compare(picture_of(cut(layout, knife)), picture_of(cut(@recipe, knife)))
  }

  // A slice only earns three stars if, as it's turned on its plate, every ordered piece has a piece
  // of its own and no piece is left over.
  claim every knife: Knife {
    if stars_for(result.of_slice(knife).percent) == 3 {
      is_one_for_one(
        picture_of(cut(layout, knife)),
        picture_of(cut(@recipe, knife)),
        result.of_slice(knife).turn,
      )
    }
  }

  // It never earns them with a filling in the wrong place, or with a piece that's much longer or
  // shorter than the one that it stands in for.
  claim every knife: Knife {
    if stars_for(result.of_slice(knife).percent) == 3 {
      is_true_to_size(cut(layout, knife), cut(@recipe, knife), result.of_slice(knife).turn)
    }
  } by {
    pairing_does_no_harm(cut(layout, knife), cut(@recipe, knife), result.of_slice(knife).turn)
  }

  // Every order can be filled perfectly.
  claim if identical(layout, @recipe) { result.percent() == 100 and result.stars() == 3 }

  Verdict { slices: [@likeness(layout, :a), @likeness(layout, :b), @likeness(layout, :c)] }
}

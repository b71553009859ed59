// A strip of filling, as it lies on the flat bread.
//
// Distances are whole steps. x runs along the bread, from the end where rolling starts, and y runs
// across it, from the top of the board.
import json { Json }

pub const bread_length = 640
pub const bread_width = 220

// Fillings stay inside these lines, which leaves a bare flap at the far end to seal the roll.
pub const first_x = 6
pub const last_x = 610
pub const first_y = 10
pub const last_y = 210

pub const narrowest = 12
pub const widest = 160
pub const shortest = 24

// A thickness is in hundredths of a step.
pub table Filling | label: Str | thickness: Int | usual_width: Int {
  egg             | "Egg"      | 900            | 44
  tomato          | "Tomato"   | 1900           | 24
  cabbage         | "Cabbage"  | 1200           | 30
}

pub type Along = Int where first_x <= it <= last_x
pub type Across = Int where first_y <= it <= last_y
pub type Width = Int where narrowest <= it <= widest

pub type End = top | bottom

// A strip runs from the middle of its top end to the middle of its bottom end. It can be turned by
// up to 45 degrees, and it never hangs over the bread's edge or lies on the flap.
pub data Strip {
  filling: Filling,
  width: Width,
  top_x: Along,
  top_y: Across,
  bottom_x: Along,
  bottom_y: Across,
}
  where bottom_y - top_y >= shortest
    and top_y - bottom_y <= bottom_x - top_x <= bottom_y - top_y
    and min(top_x, bottom_x) - reach_of(width, bottom_x - top_x, bottom_y - top_y) >= first_x
    and max(top_x, bottom_x) + reach_of(width, bottom_x - top_x, bottom_y - top_y) <= last_x

pub Strip is Json

// How far a strip reaches along the bread on each side of its middle. That grows as it's turned,
// since the knife then crosses it on a slant.
fn reach_of(width: Width, lean: Int, height: Int) -> Int {
  require 0 < height <= bread_width and -height <= lean <= height
  claim narrowest / 2 <= result <= widest and 4 * result <= 3 * width
  claim is_half_chord(result, width, lean, height)

  length = (lean * lean + height * height).isqrt()
  prove height <= length and 2 * length <= 3 * height
  proof rounds_to_half_chord(width * length / height / 2, width, length, lean, height)
  width * length / height / 2
}

// By Pythagoras, a band this wide covers width × √(lean² + height²) / height of a level line.
// `reach` is never more than half of that. It's short by less than a step, plus width / 2 / height
// steps for the root's rounding, and a straight strip reaches just half its width.
spec fn is_half_chord(reach: Int, width: Int, lean: Int, height: Int) -> Bool {
  square = width * width * (lean * lean + height * height)
  (under, over) = (2 * height * reach, 2 * height * (reach + 1) + width)
  reach > 0 and under * under <= square < over * over and if lean == 0 { reach == width / 2 }
}

proof fn squares_keep_order(low: Int, high: Int) {
  require 0 <= low <= high
  claim low * low <= high * high
  claim if low < high { low * low < high * high }
}

proof fn rounds_to_half_chord(reach: Int, width: Width, length: Int, lean: Int, height: Int) {
  require height > 0 and length > 0 and reach > 0 and reach == width * length / height / 2
  require length * length <= lean * lean + height * height < (length + 1) * (length + 1)
  require if lean == 0 { length == height }
  claim is_half_chord(reach, width, lean, height)

  prove 2 * height * reach <= width * length < 2 * height * (reach + 1)

  squares_keep_order(2 * height * reach, width * length)
  squares_keep_order(width * (length + 1), 2 * height * (reach + 1) + width)
  prove width * width * (length * length) <= width * width * (lean * lean + height * height)
  prove width * width * (lean * lean + height * height)
    <= width * width * ((length + 1) * (length + 1))
}

// The straight line from the top end to the bottom end passes y at x, rounded down.
spec fn Strip.passes(self, x: Int, y: Int) -> Bool {
  height = @bottom_y - @top_y
  x * height <= @top_x * (@bottom_y - y) + @bottom_x * (y - @top_y) < (x + 1) * height
}

// The strip covers the level line at y from `from` to `to`. This is said of the strip's own fields,
// so that it shares no arithmetic with the code that it checks.
pub spec fn Strip.covers(self, y: Int, from: Int, to: Int) -> Bool {
  reach = (to - from) / 2
  to == from + 2 * reach
    and @passes(from + reach, y)
    and is_half_chord(reach, @width, @bottom_x - @top_x, @bottom_y - @top_y)
}

pub fn Strip.height(self) -> Int { @bottom_y - @top_y }

// How much further along the bread the bottom end is than the top.
pub fn Strip.lean(self) -> Int { @bottom_x - @top_x }

pub fn Strip.reach(self) -> Int { reach_of(@width, @lean(), @height()) }

// Where the strip's middle line is at y, or would be if the strip went that far.
pub fn Strip.middle_at(self, y: Across) -> Int {
  claim if @top_y <= y <= @bottom_y { min(@top_x, @bottom_x) <= result <= max(@top_x, @bottom_x) }
  claim @passes(result, y)

  @top_x + (@lean() * (y - @top_y)).floor_div(@height())
}

// The nearest strip to the one described that can lie on the bread.
pub fn fitted(filling: Filling, width: Int, top: (Int, Int), bottom: (Int, Int)) -> Strip {
  claim result.filling == filling

  fitted_width = width.clamp(narrowest, widest)
  top_y = top.1.clamp(first_y, last_y - shortest)
  bottom_y = bottom.1.clamp(top_y + shortest, last_y)
  height = bottom_y - top_y
  lean = bottom.0.saturating_sub(top.0).clamp(-height, height)
  reach = reach_of(fitted_width, lean, height)
  top_x = top.0.clamp(first_x + reach - min(lean, 0), last_x - reach - max(lean, 0))
  Strip { filling, width: fitted_width, top_x, top_y, bottom_x: top_x + lean, bottom_y }
}

// A freshly cut strip lies straight across the whole bread.
pub fn fresh(filling: Filling, x: Int) -> Strip {
  fitted(filling, filling.usual_width, (x, first_y), (x, last_y))
}

// Slides the strip, which stops at the bread's edges and keeps its shape.
pub fn Strip.moved(self, dx: Int, dy: Int) -> Strip {
  claim result.width == @width and result.lean() == @lean() and result.height() == @height()

  along = dx.clamp(-bread_length, bread_length)
  across = dy.clamp(first_y - @top_y, last_y - @bottom_y)
  top = (@top_x + along, @top_y + across)
  fitted(@filling, @width, top, (@bottom_x + along, @bottom_y + across))
}

pub fn Strip.with_width(self, width: Int) -> Strip {
  fitted(@filling, width, (@top_x, @top_y), (@bottom_x, @bottom_y))
}

// Pulls one end toward (x, y), which turns and trims the strip at once.
pub fn Strip.with_end_at(self, end: End, x: Int, y: Int) -> Strip {
  match end {
    :top => {
      top_y = y.clamp(first_y, @bottom_y - shortest)
      height = @bottom_y - top_y
      top_x = x.clamp(@bottom_x - height, @bottom_x + height)
      fitted(@filling, @width, (top_x, top_y), (@bottom_x, @bottom_y))
    }
    :bottom => fitted(@filling, @width, (@top_x, @top_y), (x, y))
  }
}

// Turns the strip about its middle, by moving each end sideways. A positive amount is clockwise.
pub fn Strip.turned(self, amount: Int) -> Strip {
  shift = amount.clamp((@lean() - @height()) / 2, (@lean() + @height()) / 2)
  fitted(@filling, @width, (@top_x + shift, @top_y), (@bottom_x - shift, @bottom_y))
}

// Cuts one end back to y, or lets it out to there, along the strip's own line.
pub fn Strip.trimmed_to(self, end: End, y: Int) -> Strip {
  end_y = match end {
    :top => y.clamp(first_y, @bottom_y - shortest)
    :bottom => y.clamp(@top_y + shortest, last_y)
  }

  @with_end_at(end, @middle_at(end_y), end_y)
}

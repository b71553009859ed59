import math { tau }
import ../layout { Knife }
import ../scatter { Scatter, layout_of, shuffled }
import ../slice { cut }

test "a piece's partner may be six steps away, but not seven" {
  expect compare(clock(0, 56), clock(0, 50)).percent == 96
  expect survey(clock(0, 57), clock(0, 50)).closest.percent == 95
  expect compare(clock(0, 57), clock(0, 50)).percent == 91
}

test "a piece needs more than half of itself on its partner" {
  // Of this piece's four dots, the first few are where they were ordered and the rest are far off.
  in_place = each(2, 3)
  (made, wanted) = (arc(i => if i < in_place { 50 } else { 70 }), arc(_ => 50))
  expect pairs_off(made, wanted, 0) == (in_place == 3)
  expect pairs_off(wanted, made, 0) == (in_place == 3)
}

// One piece of four dots that are well apart, each at a radius in steps.
fn arc(radius: fn(Int) -> Int) -> Picture {
  dots = List.filled_by(4, i => Dot { angle: 300 * i, radius: 10 * radius(i) })
  Picture { marks: [unpiled(:egg, dots)] }
}

// Where the piece's middle line is on the plate, in steps across and up.
fn middle_line(piece: Piece, turn: Int) -> List<(F64, F64)> {
  piece.bands.map(band => {
    radians = (F64(band.angle) / 1000.0 + F64(turn)) / 360.0 * tau
    radius = F64(band.inner + band.outer) / 200.0
    (radius * radians.sin(), radius * radians.cos())
  })
}

// What share of the line is within this many steps of the other, as a ruler would measure it.
fn share_within(steps: F64, line: [(F64, F64)], other: [(F64, F64)]) -> F64 {
  near = line.count(((x, y)) => other.any(((u, v)) => (x - u).hypot(y - v) <= steps))
  F64(near) / F64(line.size)
}

type Shift = Int where -40 <= it <= 40

test "a ruler agrees about which pieces are near enough" (
  scatter: Scatter,
  along: Shift,
  wider: Shift,
) {
  strip = scatter.strip().trimmed_to(:top, 10).trimmed_to(:bottom, 210)
  made = cut([strip.moved(along, 0).with_width(strip.width + wider)], :b)
  wanted = cut([strip], :b)
  ordered = middle_line(wanted.pieces[0], 0)
  for turn in 0..360 by 9 {
    line = middle_line(made.pieces[0], turn)
    if partners_by_place(picture_of(made), picture_of(wanted), turn) is not none {
      // The dots are only samples, so what lies between them gets a step's grace.
      expect share_within(7.0, line, ordered) > 0.4 and share_within(7.0, ordered, line) > 0.4
    } else {
      expect share_within(4.0, line, ordered) < 0.9 or share_within(4.0, ordered, line) < 0.9
    }
  }
}

test "a piece is paired by the same points, whichever strips of its filling lie on top" (
  scatters: List<Scatter>,
  shuffle: Int,
  knife: Knife,
) {
  eggs = layout_of(scatters.map(scatter => Scatter { ..scatter, filling: :egg }))
  others = picture_of(cut(shuffled(eggs, shuffle), knife)).marks
  for mark in picture_of(cut(eggs, knife)).marks {
    expect others.any(other => other.pairing_dots == mark.pairing_dots)
  }
}

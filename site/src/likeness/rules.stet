// What the claims about judging are stated in. None of this is ever run, and it's kept apart from
// the code that it checks, so that one slip can't change both.
part of likeness

// If `size` things are shared into `count` equal runs, this one is in the middle of a run.
spec fn middle_of_run(run: Int, count: Int, size: Int) -> Int {
  require 0 <= run < count <= size
  claim 0 <= result < size

  (2 * run + 1) * size / (2 * count)
}

// The dot is halfway through the band, and at its angle, both rounded down.
spec fn is_in_band(dot: Dot, band: Band) -> Bool {
  100 * dot.angle <= band.angle % 360_000 < 100 * (dot.angle + 1)
    and 20 * dot.radius <= band.inner + band.outer < 20 * (dot.radius + 1)
}

// The mark has the piece's filling, start and length, and a dot of each kind for every four steps,
// evenly spaced from end to end.
spec fn traces(mark: Mark, piece: Piece, slice: Slice) -> Bool {
  mark.filling == piece.filling
    and mark.from == piece.from
    and mark.length == piece.bands.size - 1
    and mark.overlap_dots.size == (piece.bands.size + 3) / 4
    and (every i, dot in mark.overlap_dots {
      is_in_band(dot, piece.bands[middle_of_run(i, mark.overlap_dots.size, piece.bands.size)])
    })
    and every i, point in mark.pairing_dots {
      place = middle_of_run(i, mark.pairing_dots.size, piece.bands.size)
      point.step == piece.from + place and is_in_band(point.dot, slice.layer_at(piece, place))
    }
}

pub spec fn Picture.shows(self, slice: Slice) -> Bool {
  @marks.size == slice.pieces.size
    and every i, mark in @marks { traces(mark, slice.pieces[i], slice) }
}

// The points at which a piece is measured: all of them, or twelve that are evenly spaced.
spec fn measured<T>(points: [T]) -> [T] {
  count = min(points.size, 12)
  range_list(0, count).map(run => points[middle_of_run(run, count, points.size)])
}

// The square of the distance between two dots, in tenths of a step, once the first is turned. The
// way round is measured along the shorter arc, at their mean radius.
spec fn squared_distance(dot: Dot, other: Dot, turn: Int) -> Int {
  claim result >= 0

  ahead = (dot.angle + 10 * turn - other.angle).floor_mod(3600)
  sideways = (dot.radius + other.radius) * min(ahead, 3600 - ahead) / 1146
  (dot.radius - other.radius) * (dot.radius - other.radius) + sideways * sideways
}

// Faults are whole numbers, so squared distances that are this close may count as the same. At six
// steps, that's less than a hundredth of a step.
const rounding = 8

// Once turned, the dot is within six steps of `partner`, and no nearer to any other piece of that
// filling in `other`, except where that's piled with the partner. Each squared distance may be over
// by `slack`.
spec fn is_on(dot: Dot, partner: Mark, other: Picture, turn: Int, slack: Int) -> Bool {
  any near in partner.pairing_dots {
    apart = squared_distance(dot, near.dot, turn)
    apart <= 60 * 60 + slack and every rival in other.marks {
      if rival.filling == partner.filling {
        every far in rival.pairing_dots {
          partner.from <= far.step <= partner.from + partner.length
            or apart <= squared_distance(dot, far.dot, turn) + slack
        }
      }
    }
  }
}

spec fn is_mostly_on(mark: Mark, partner: Mark, other: Picture, turn: Int, slack: Int) -> Bool {
  points = measured(mark.pairing_dots)
  mark.filling == partner.filling
    and 2 * points.count(point => is_on(point.dot, partner, other, turn, slack)) > points.size
}

// README.md's rule for how near a pair must be, in distances alone.
spec fn are_near_enough(
  mark: Mark,
  partner: Mark,
  made: Picture,
  wanted: Picture,
  turn: Int,
  slack: Int,
) -> Bool {
  is_mostly_on(mark, partner, wanted, turn, slack)
    and is_mostly_on(partner, mark, made, -turn, slack)
}

// `partners` gives the first few pieces an ordered piece each, and no two of them the same one.
spec fn are_partners(partners: [Int], made: Picture, wanted: Picture, turn: Turn) -> Bool {
  partners.size <= made.marks.size and every piece, partner in partners {
    0 <= partner < wanted.marks.size
      and are_near_enough(made.marks[piece], wanted.marks[partner], made, wanted, turn, rounding)
      and every earlier in 0..piece { partners[earlier] != partner }
  }
}

// Every piece has a partner of its own in the order, of about its size, and none is left over on
// either side.
pub spec fn is_one_for_one(made: Picture, wanted: Picture, turn: Turn) -> Bool {
  made.marks.size == wanted.marks.size and any partners: List<Int> {
    partners.size == made.marks.size
      and are_partners(partners, made, wanted, turn)
      and every piece, mark in made.marks { are_alike_in_size(mark, wanted.marks[partners[piece]]) }
  }
}

// It tells of a piece that's the wrong size, and all that start earlier on the bread are right.
spec fn is_first_misfit(misfit: Misfit, made: Picture, wanted: Picture, partners: [Int]) -> Bool {
  require partners.size == made.marks.size and partners.all(it => 0 <= it < wanted.marks.size)

  any piece, mark in made.marks {
    partner = wanted.marks[partners[piece]]
    not are_alike_in_size(mark, partner)
      and misfit.filling == mark.filling
      and misfit.is_too_big == (mark.length > partner.length)
      and every i, other in made.marks {
        if other.from < mark.from { are_alike_in_size(other, wanted.marks[partners[i]]) }
      }
  }
}

// What the slice would score if size didn't count.
spec fn percent_by_place(made: Picture, wanted: Picture, turn: Turn) -> Int {
  overlap = overlap_at(made, wanted, turn)
  if partners_by_place(made, wanted, turn) is none { min(overlap, 91) } else { overlap }
}

// If size didn't count, the slice would earn three stars at this turn, and score no more at
// another.
spec fn would_win_at(made: Picture, wanted: Picture, turn: Turn) -> Bool {
  percent = percent_by_place(made, wanted, turn)
  turn >= 0
    and percent >= 92
    and every other in 0..360 { percent >= percent_by_place(made, wanted, other) }
}

// The harm that judging must never do, which is to give three stars to a filling in the wrong
// place or of the wrong size. It's stated of the slices themselves, and shares nothing with how
// they're sampled and scored.
part of likeness

// Once the first band is turned, their middles are within 6.1 steps of each other, both outward and
// round the slice. That allows a tenth of a step and a tenth of a degree for rounding.
spec fn is_beside(band: Band, other: Band, turn: Int) -> Bool {
  (diameter, other_diameter) = (band.inner + band.outer, other.inner + other.outer)
  ahead = (band.angle + turn * degree - other.angle).floor_mod(360 * degree)
  apart = min(ahead, 360 * degree - ahead)
  (diameter - other_diameter).abs() <= 2 * 610
    and (min(diameter, other_diameter) - 20) * (apart - 100) <= 2 * 610 * 57_300
}

// Where like strips are piled, it's their whole layer that counts. `Slice.layer_at` claims that a
// layer holds nothing but the piece and more of its filling.
spec fn touches(piece: Piece, made: Slice, other: Piece, wanted: Slice, turn: Int) -> Bool {
  piece.filling == other.filling and any place in 0..piece.bands.size {
    any other_place in 0..other.bands.size {
      is_beside(made.layer_at(piece, place), wanted.layer_at(other, other_place), turn)
    }
  }
}

// A piece has a band at each end of every step of bread that it covers.
spec fn is_at_most_half_again(piece: Piece, other: Piece) -> Bool {
  2 * (piece.bands.size - 1) <= 3 * (other.bands.size - 1)
}

spec fn stands_in_for(piece: Piece, made: Slice, ordered: Piece, wanted: Slice, turn: Int) -> Bool {
  touches(piece, made, ordered, wanted, turn)
    and is_at_most_half_again(piece, ordered)
    and is_at_most_half_again(ordered, piece)
}

// The slice has as many pieces as were ordered. Each is beside an ordered piece of its own, and
// neither is over one and a half times as long as the other.
pub spec fn is_true_to_size(made: Slice, wanted: Slice, turn: Int) -> Bool {
  made.pieces.size == wanted.pieces.size and any partners: List<Int> {
    partners.size == made.pieces.size and every piece, partner in partners {
      0 <= partner < wanted.pieces.size
        and stands_in_for(made.pieces[piece], made, wanted.pieces[partner], wanted, turn)
        and every earlier in 0..piece { partners[earlier] != partner }
    }
  }
}

proof fn near_dots_are_beside(dot: Dot, near: Dot, band: Band, other: Band, turn: Int) {
  require is_in_band(dot, band) and is_in_band(near, other)
  require squared_distance(dot, near, turn) <= 60 * 60 + rounding
  claim is_beside(band, other, turn)

  ahead = (dot.angle + 10 * turn - near.angle).floor_mod(3600)
  tenths = min(ahead, 3600 - ahead)
  sideways = (dot.radius + near.radius) * tenths / 1146
  prove sideways <= 60 and -60 <= dot.radius - near.radius <= 60
  exact = (band.angle + turn * degree - other.angle).floor_mod(360 * degree)
  prove min(exact, 360 * degree - exact) - 100 <= 100 * tenths
}

proof fn pairs_touch(
  mark: Mark,
  partner: Mark,
  piece: Piece,
  made: Slice,
  ordered: Piece,
  wanted: Slice,
  turn: Int,
) {
  require traces(mark, piece, made) and traces(partner, ordered, wanted)
  require is_mostly_on(mark, partner, picture_of(wanted), turn, rounding)
  claim touches(piece, made, ordered, wanted, turn)

  // More than half of the dots are on the partner, so there's at least one to go by.
  prove any point in measured(mark.pairing_dots) {
    is_on(point.dot, partner, picture_of(wanted), turn, rounding)
  }

  prove every i, point in mark.pairing_dots {
    every j, near in partner.pairing_dots {
      if squared_distance(point.dot, near.dot, turn) <= 60 * 60 + rounding {
        touches(piece, made, ordered, wanted, turn)
      }
    }
  } by {
    layer = made.layer_at(piece, middle_of_run(i, mark.pairing_dots.size, piece.bands.size))
    other =
      wanted.layer_at(ordered, middle_of_run(j, partner.pairing_dots.size, ordered.bands.size))
    near_dots_are_beside(point.dot, near.dot, layer, other, turn)
  }
}

pub proof fn pairing_does_no_harm(made: Slice, wanted: Slice, turn: Turn) {
  claim if is_one_for_one(picture_of(made), picture_of(wanted), turn) {
    is_true_to_size(made, wanted, turn)
  }

  (picture, order) = (picture_of(made), picture_of(wanted))
  prove every i, mark in picture.marks {
    every j, partner in order.marks {
      if is_mostly_on(mark, partner, order, turn, rounding) {
        touches(made.pieces[i], made, wanted.pieces[j], wanted, turn)
      }
    }
  } by {
    pairs_touch(mark, partner, made.pieces[i], made, wanted.pieces[j], wanted, turn)
  }
}

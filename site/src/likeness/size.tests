import ../layout { Knife }
import ../scatter { Scatter }
import ../slice { cut }
import ../strip { fresh, straight }

test "size isn't blamed when a piece is out of place as well" {
  expect compare(clock(0, 57).with_length(3, 20), clock(0, 50)) == Likeness { percent: 91, turn: 0 }
}

test "the misfit that starts earliest is named, or in a tie the one that was laid first" {
  // The long egg is laid before the short one, and its middle is always further along the bread.
  (from, is_too_big) = each((99, true), (100, true), (101, false))
  var made = clock(0, 50).with_length(3, 40)
  made.marks[3].from = from
  expect compare(made, clock(0, 50).with_length(7, 20)).misfit
    == Misfit { filling: :egg, is_too_big }
}

test "no strip is the wrong size for being three steps too wide or too narrow" (
  scatter: Scatter,
  wider: Slip,
) {
  strip = scatter.strip()
  for knife in Knife.all.filter(knife => knife.crosses(strip)) {
    made = picture_of(cut([strip.with_width(strip.width + wider)], knife))
    expect are_alike_in_size(made.marks[0], picture_of(cut([strip], knife)).marks[0])
  }
}

test "a piece in a pile isn't blamed for another's size, whichever was laid first" {
  (narrow, wide) = (fresh(:tomato, 300), straight(:tomato, 40, 300))
  wanted = rolled([fresh(:egg, 200), narrow, wide])
  pile = each([narrow, wide], [wide, narrow])
  expect compare(rolled([fresh(:egg, 200)] + pile), wanted).percent >= 92

  late_egg = straight(:egg, 20, 420)
  expect compare(rolled(pile + [late_egg.with_width(32)]), rolled([narrow, wide, late_egg])).misfit
    == Misfit { filling: :egg, is_too_big: true }
}

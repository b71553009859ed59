import ./scatter { Scatter, layout_of }
import ./spiral { full_turn }
import ./strip { fresh, straight }

// Where the middle of each piece lands, in whole degrees round the spiral.
fn landings(layout: Layout, knife: Knife) -> List<Int> {
  cut(layout, knife).pieces.map(piece => piece.bands[piece.bands.size / 2].angle / 1000)
}

test "a piece is as thick as its filling, and comes to a point at each edge" (filling: Filling) {
  bands = cut([fresh(filling, 300)], :b).pieces[0].bands
  thicknesses = bands.map(band => band.outer - band.inner)
  expect thicknesses.max() == filling.thickness
  expect thicknesses.first() == 0 and thicknesses == thicknesses.reversed()
}

test "a thicker filling early on turns a later one further back" {
  later = fresh(:cabbage, 300)
  alone = landings([later], :b)[0]
  after_egg = landings([straight(:egg, 30, 100), later], :b)[1]
  after_tomato = landings([straight(:tomato, 30, 100), later], :b)[1]
  expect after_tomato + 30 < after_egg and after_egg + 30 < alone
}

test "a straight strip gives the same slice everywhere, and a slanted one travels round" {
  tomato = fresh(:tomato, 200)
  expect cut([tomato], :a) == cut([tomato], :c)

  [a, b, c] = Knife.all.map(knife => landings([tomato.turned(-50)], knife)[0]) else panic("three")
  expect a + 60 < b and b + 60 < c
}

test "a strip laid on another ends up nearer the core" {
  [egg, tomato] = cut([fresh(:egg, 200), fresh(:tomato, 200)], :b).pieces else panic("two pieces")
  expect tomato.bands[12].outer == egg.bands[22].inner
}

test "the tallest pile still rolls, wherever it is" {
  pile: Layout = List.filled(12, straight(:tomato, 160, each(0, 300, 640)))
  slice = cut(pile, :b)
  expect slice.pieces.size == 12
  expect slice.ribs[bread_length].angle > full_turn / 2
}

test "no filling pokes through the bread or into another" (scatters: List<Scatter>, knife: Knife) {
  slice = cut(layout_of(scatters), knife)

  // Pieces are listed from the bread inward, so each has to fit inside the last one at its step.
  var ceilings = slice.ribs.map(rib => rib.radius)
  for piece in slice.pieces {
    for i, band in piece.bands {
      x = piece.from + i
      expect slice.ribs[x].floor <= band.inner and band.outer <= ceilings[x]
      ceilings[x] = band.inner
    }
  }
}

test "a strip that's laid on a step at the top comes out at twelve o'clock" {
  upright = each(0, 60, 300)
  steps = cut([], :b).steps_at_top(upright)
  slice = cut([straight(:egg, 12, steps[3])], :b)
  expect steps.size == 5 + (if upright == 300 { 1 } else { 0 })

  // The strip lifts the bread a little before its own middle, so it lands just short.
  expect 335 < (slice.pieces[0].bands[6].angle / 1000 + upright) % 360 < 360
}

test "like strips make one layer, unless another filling lies between them" {
  (egg, tomato) = (fresh(:egg, 200), fresh(:tomato, 200))
  slice = cut([egg, egg, egg, tomato, egg], :b)
  layers = slice.pieces.map(piece => slice.layer_at(piece, 200 - piece.from))
  expect layers.map(layer => layer.outer - layer.inner) == [2700, 2700, 2700, 1900, 900]
}

// Measures the rolled bread, both the way round and along its true path, which also climbs.
import math { tau }
import ./layout { Knife, Layout }
import ./menu { Dish }
import ./scatter { Scatter, layout_of }
import ./slice { Slice, cut }
import ./spiral { full_turn }
import ./strip { Filling, fresh, straight }

// How many steps each step of bread goes round, and how many it climbs, along the bread's middle.
fn strides(slice: Slice) -> List<(F64, F64)> {
  List.filled_by(640, x => {
    (from, to) = (slice.ribs[x], slice.ribs[x + 1])
    radians = F64(to.angle - from.angle) / 360_000.0 * tau
    (radians * (F64(from.radius) / 100.0 + 2.75), F64(to.radius - from.radius) / 100.0)
  })
}

fn way_round(slice: Slice) -> F64 { strides(slice).sum(((round, _)) => round) }

// How many steps longer the bread's path is than the flat bread was.
fn stretch(slice: Slice) -> F64 {
  strides(slice).sum(((round, climb)) => round.hypot(climb)) - 640.0
}

fn most_stretch(layout: Layout) -> Int {
  Knife.all.map(knife => stretch(cut(layout, knife)).round().to_int_clamped(-640, 9999)).max()
    else 0
}

// Each turn may climb over each filling that's inside it, and down again, but no more than that.
// The bread starts up 26 steps before a filling, and a later turn feels that 70 degrees sooner.
fn most_climb(slice: Slice) -> F64 {
  slice.pieces.sum(piece => {
    foot = slice.ribs[max(piece.from - 26, 0)].angle - 70_000
    turns = (slice.ribs[640].angle - foot) / full_turn + 1
    F64(2 * turns * piece.filling.thickness) / 100.0
  })
}

fn expect_length_is_accounted_for(slice: Slice) {
  expect 640.0 <= way_round(slice) < 641.5
  expect stretch(slice) <= stretch(cut([], :b)) + most_climb(slice)
}

test "any roll keeps its length round, and only stretches to climb its fillings" (
  scatters: List<Scatter>,
  knife: Knife,
) {
  expect_length_is_accounted_for(cut(layout_of(scatters), knife))
}

test "piles of every height keep the bread's length round, alone or before a second pile" {
  first = straight(:tomato, each(12, 160), each(0, 100, 300))
  height = each(2, 6, 12)
  layout: Layout =
    List.filled(height, first) + List.filled(12 - height, fresh(each(Filling.all), 500))
  expect_length_is_accounted_for(cut(layout[..height].list(), :b))
  expect_length_is_accounted_for(cut(layout, :b))
}

// The climb takes nothing from the way round, so it's all stretch. README.md gives these figures.
test "bare bread stretches by 1%, and a dish by 4 to 12%" {
  expect most_stretch([]) == 8
  expect Dish.all.map(dish => most_stretch(dish.order().recipe))
    == [30, 47, 51, 73, 32, 60, 30, 40, 29, 68, 42, 59]
}

test "a pile stretches the bread by more, the taller it is" {
  expect [1, 2, 3, 6, 12].map(height => most_stretch(List.filled(height, fresh(:tomato, 100))))
    == [34, 102, 150, 385, 601]
}

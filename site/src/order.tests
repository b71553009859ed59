import ./link { linked }
import ./menu { Dish }
import ./passer_by
import ./scatter { crossed_order }
import ./strip { Strip, fitted, fresh, straight }

test "one bad slice decides the stars" {
  whole = fresh(:tomato, 200)
  verdict = Order { recipe: [whole] }.judge([whole.trimmed_to(:bottom, 150)])
  expect verdict.slices.map(slice => slice.percent) == [100, 100, 0]
  expect (verdict.weakest(), verdict.percent(), verdict.stars()) == (Knife.c, 0, 0)
}

expect [54, 55, 77, 78, 91, 92].map(percent => stars_for(percent)) == [0, 1, 1, 2, 2, 3]

type Source = dish(Dish) | passer_by(seed: Int) | crossed(seed: u32)

fn Source.order(self) -> Order {
  match self {
    :dish(dish) => dish.order()
    :passer_by(seed) => passer_by.order(seed)
    :crossed(seed) => crossed_order(seed)
  }
}

// Two strips, side by side, that cover the same bread as this one.
fn halves(strip: Strip) -> List<Strip> {
  half = strip.with_width(strip.width / 2)
  [half.moved(-half.reach(), 0), half.moved(half.reach(), 0)]
}

// One strip that covers two straight ones, and the bread between them.
fn joined(left: Strip, right: Strip) -> Strip {
  (from, to) = (left.top_x - left.reach(), right.top_x + right.reach())
  straight(left.filling, to - from, (from + to) / 2)
}

test "two pieces never pass for one, nor one for two" (source: Source, choice: u8) {
  whole = source.order().recipe
  chosen = Int(choice) % whole.size
  split: Layout = whole[..chosen] + halves(whole[chosen]) + whole[chosen + 1..]

  // Each is tried as the order, since a link can ask for either.
  for (recipe, layout) in [(whole, split), (split, whole)] {
    verdict = Order { recipe }.judge(layout)
    for knife in Knife.all.filter(knife => knife.crosses(whole[chosen])) {
      expect verdict.of_slice(knife).percent < 92
    }
  }
}

test "joining two pieces isn't made up for by splitting another" {
  order = each(Dish.paw, Dish.sun).order()
  first = each(0..order.recipe.size - 1)
  split = each(0..order.recipe.size)
  (left, right) = (order.recipe[first], order.recipe[first + 1])
  if left.filling != right.filling or split == first or split == first + 1 { return }

  var layout: Layout = [joined(left, right)]
  for i, strip in order.recipe {
    if i == split {
      layout.extend(halves(strip))
    } else if i != first and i != first + 1 {
      layout.push(strip)
    }
  }

  expect order.likeness(layout, :b).percent < 92
}

test "a ray that's clear of its place isn't carried by the other seven" {
  var layout = Dish.sun.order().recipe
  ray = each(1..=8)
  layout[ray] = layout[ray].moved(each(-15, 15), 0)
  expect Dish.sun.order().likeness(layout, :b).percent < 92
}

test "a slant can make a piece too long, though its strip's width would do" {
  order = linked("c60-100-10-100-210_t24-300-80-300-140")
  (top_x, bottom_x, percent) = each((300, 300, 99), (270, 330, 91))
  tomato = fitted(:tomato, 28, (top_x, 80), (bottom_x, 140))
  verdict = order.judge([straight(:cabbage, 60, 100), tomato])
  expect verdict.slices.map(slice => slice.percent) == [100, percent, 100]
}

test "no piece passes for one that's twice or half as wide" (source: Source, choice: u8) {
  usual = source.order().recipe
  chosen = Int(choice) % usual.size
  var widened = usual
  widened[chosen] = usual[chosen].with_width(2 * usual[chosen].width)
  var halved = usual
  halved[chosen] = usual[chosen].with_width(widened[chosen].width / 2)

  for (recipe, layout) in [(halved, widened), (widened, halved)] {
    verdict = Order { recipe }.judge(layout)
    for knife in Knife.all.filter(knife => knife.crosses(usual[chosen])) {
      expect verdict.of_slice(knife).percent < 92
    }
  }
}

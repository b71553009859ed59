import ./menu { Dish }

const size = 6
const finger = 1

fn at(x: Int, y: Int) -> Point { Point { x, y } }

fn Bench.drag(edit self, from: Point, to: Point) {
  @grab(finger, from, size)
  @drag_to(finger, to)
  @lift(finger, :let_go)
}

fn with_tomato() -> Bench {
  var bench = Bench([])
  bench.lay(:tomato)
  bench
}

test "fresh strips are laid side by side, until the chapati is full" {
  var bench = with_tomato()
  bench.lay(:egg)
  expect bench.layout == [fresh(:tomato, 110), fresh(:egg, 162)]
  for _ in 0..20 { bench.lay(:cabbage) }
  expect bench.layout.size == 12
}

test "the body slides a strip, an end turns and trims it, and a side widens it" {
  var bench = with_tomato()
  bench.drag(at(115, 60), at(215, 70))
  expect bench.layout == [fresh(:tomato, 210)]
  bench.drag(at(228, 110), at(238, 110))
  bench.drag(at(210, 10), at(240, 80))
  expect bench.layout == [Strip { ..fresh(:tomato, 210), width: 44, top_x: 240, top_y: 80 }]
}

test "a slightly crooked trim stays straight" {
  var bench = with_tomato()
  bench.drag(at(110, 210), at(113, 140))
  expect bench.layout == [Strip { ..fresh(:tomato, 110), bottom_y: 140 }]
}

test "the strip on top is the one that's picked, and bare bread picks none" {
  var bench = Bench([fresh(:egg, 100), fresh(:tomato, 100)])
  expect [100, 115, 127, 129].map(x => {
    bench.grab(finger, at(x, 60), size)
    bench.lift(finger, :let_go)
    bench.picked_number() else -1
  }) == [1, 0, 0, -1]
}

test "a canceled drag leaves no trace" {
  var bench = Bench([fresh(:egg, 100)])
  bench.grab(finger, at(100, 60), size)
  bench.drag_to(finger, at(300, 60))
  bench.cancel()
  bench.carry_in(finger, :tomato, at(200, 200))
  bench.cancel()
  expect bench.layout == [fresh(:egg, 100)] and not bench.can_undo()
}

test "removing a strip in the middle of a drag doesn't move another" {
  var bench = Bench([fresh(:egg, 100), fresh(:tomato, 300)])
  bench.grab(finger, at(100, 60), size)
  bench.remove_picked()
  bench.pick_next()
  bench.drag_to(finger, at(400, 60))
  expect bench.layout == [fresh(:tomato, 300)]
}

test "the buttons trim past one knife at a time, and stop at the last" {
  var bench = with_tomato()
  tweaks: List<Tweak> = [:trim_top, :trim_bottom, :trim_top, :trim_bottom, :untrim]
  ends = tweaks.map(tweak => {
    bench.tweak(tweak)
    (bench.layout[0].top_y, bench.layout[0].bottom_y)
  })

  expect ends == [(75, 210), (75, 145), (75, 145), (75, 145), (10, 210)]
}

test "every recipe on the menu can be laid exactly, by dragging" (dish: Dish) {
  var bench = Bench([])
  for wanted in dish.order().recipe {
    bench.carry_in(finger, wanted.filling, at(300, 0))
    bench.lift(finger, :let_go)
    pull(edit bench, :right, (wanted.width - wanted.filling.usual_width) / 2, 0)
    pull(edit bench, :top, 0, wanted.top_y - first_y)
    pull(edit bench, :bottom, wanted.lean(), wanted.bottom_y - last_y)
    body = at(300 + wanted.lean() / 2, wanted.top_y + wanted.height() / 2)
    bench.drag(body, at(body.x + wanted.top_x - 300, body.y))
  }

  expect bench.layout == dish.order().recipe
}

fn pull(edit bench: Bench, handle: Handle, dx: Int, dy: Int) {
  from = handle.place(bench.picked_strip() else panic("nothing is picked"), size)
  bench.drag(from, at(from.x + dx, from.y + dy))
}

type Move =
  | lay(Filling)
  | carry_in(Filling, i16)
  | grab(u8, u8)
  | drag_to(i16, i16)
  | slide(i8)
  | widen(i8)
  | turn(i8)
  | release
  | cancel
  | trim
  | untrim
  | remove
  | clear
  | pick_next
  | undo
  | redo

test "after any moves, Undo leads back to the start and Redo to the end" (moves: List<Move>) {
  start: Layout = [fresh(:egg, 100)]
  var bench = Bench(start)
  for move in moves {
    match move {
      :lay(filling) => bench.lay(filling)
      :carry_in(filling, x) => bench.carry_in(finger, filling, at(x, 0))
      :grab(x, y) => bench.grab(finger, at(x, y), 40)
      :drag_to(x, y) => bench.drag_to(finger, at(x, y))
      :slide(steps) => bench.tweak(:slide(steps))
      :widen(steps) => bench.tweak(:widen(steps))
      :turn(steps) => bench.tweak(:turn(steps))
      :release => bench.release()
      :cancel => bench.cancel()
      :trim => bench.tweak(:trim_top)
      :untrim => bench.tweak(:untrim)
      :remove => bench.remove_picked()
      :clear => bench.clear()
      :pick_next => bench.pick_next()
      :undo => bench.undo()
      :redo => bench.redo()
    }
  }

  bench.release()
  end = copy bench.layout
  var steps = 0
  while bench.can_undo() {
    bench.undo()
    steps += 1
  }

  expect bench.layout == start
  for _ in 0..steps { bench.redo() }
  expect bench.layout == end
}

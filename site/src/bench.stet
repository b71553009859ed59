// The chapati that's being worked on: its strips, the one that's picked, and the steps to undo.
import extra/undo
import ./handles { Handle, HandleSize, Point, Pull, handle_at, pulled, strip_at }
import ./layout { Layout, most_strips }
import ./strip { End, Filling, Strip, first_y, fresh, last_y }

// Lines halfway between the knives, where the buttons trim a strip.
const trim_lines = [75, 145]

// A small change to the picked strip, made by a button or a key.
pub type Tweak =
  | slide(Pull)
  | widen(Pull)
  | turn(Pull)
  | nudge(End, Pull, Pull)
  | trim_top
  | trim_bottom
  | untrim

// Tells a finger or a mouse from the others that are down.
pub type Pointer = Int

// A pointer is either let go, which leaves its strip where it is, or is canceled by the browser.
pub type Lifting = let_go | canceled

// A drag that's under way. It's measured from `start`, where the strip was still `strip`.
data Grip { pointer: Pointer, handle: Handle?, start: Point, strip: Strip, before: Layout }

pub type Bench {
  pub readonly layout: Layout,
  picked: Int? = none,
  grip: Grip? = none,
  history: undo.History<Layout> = undo.History<Layout>.new(),
}
  claim if @picked is some(number) { 0 <= number < @layout.size }

pub fn Bench.new(take layout: Layout) -> Bench { Bench { layout } }

pub fn Bench.picked_number(self) -> Int? { @picked }

pub fn Bench.picked_strip(self) -> Strip? { @layout[try @picked] }

pub fn Bench.is_full(self) -> Bool { @layout.size == most_strips }

pub fn Bench.is_dragging(self) -> Bool { @grip is not none }

pub fn Bench.is_held_by(self, pointer: Pointer) -> Bool { @grip?.pointer == pointer }

// The layout without the drag that's under way, which isn't saved until it ends.
pub fn Bench.settled_layout(self) -> Layout { @grip?.before else @layout }

pub fn Bench.can_undo(self) -> Bool { @history.can_undo() }

pub fn Bench.can_redo(self) -> Bool { @history.can_redo() }

// Lays a fresh strip just past the others, and picks it. A full chapati takes no more.
pub fn Bench.lay(edit self, filling: Filling) {
  far_edge = @layout.map(strip => max(strip.top_x, strip.bottom_x) + strip.reach()).max() else 70
  @release()
  if @is_full() { return }
  @history.record(@layout)
  @layout.push(fresh(filling, far_edge + 40))
  @picked = @layout.size - 1
}

// Lays a fresh strip under the pointer, which goes on dragging it.
pub fn Bench.carry_in(edit self, pointer: Pointer, filling: Filling, point: Point) {
  claim if old @is_dragging() { identical(self, old self) }

  if @is_dragging() or @is_full() { return }
  strip = fresh(filling, point.x)
  start = Point { ..point, x: strip.top_x }
  @grip = Grip { pointer, handle: none, start, strip, before: @layout }
  @layout.push(strip)
  @picked = @layout.size - 1
}

pub fn Bench.handle_under(self, point: Point, handle_size: HandleSize) -> Handle? {
  handle_at(try @picked_strip(), point, handle_size)
}

// Takes hold of what's at the point. On bare bread, that leaves nothing picked.
pub fn Bench.grab(edit self, pointer: Pointer, point: Point, handle_size: HandleSize) {
  claim if old @is_dragging() { identical(self, old self) }

  if @is_dragging() { return }
  handle = @handle_under(point, handle_size)
  if handle is none { @picked = strip_at(@layout, point, handle_size) }
  strip = @picked_strip() else return
  @grip = Grip { pointer, handle, start: point, strip, before: @layout }
}

pub fn Bench.drag_to(edit self, pointer: Pointer, point: Point) {
  claim if not old @is_held_by(pointer) { identical(self, old self) }

  if not @is_held_by(pointer) { return }
  grip = @grip else return
  number = @picked else return
  @layout[number] = pulled(grip.strip, grip.handle, point.x - grip.start.x, point.y - grip.start.y)
}

// A drag lasts until its own pointer is lifted, and no longer.
pub fn Bench.lift(edit self, pointer: Pointer, how: Lifting) {
  claim if old @is_held_by(pointer) { not @is_dragging() } else { identical(self, old self) }

  if not @is_held_by(pointer) { return }
  match how {
    :let_go => @release()
    :canceled => @cancel()
  }
}

// Ends a drag, which is then one step to undo.
fn Bench.release(edit self) {
  grip = @grip.take() else return
  if grip.before != @layout { @history.record(grip.before) }
}

// Ends a drag as if it had never begun.
pub fn Bench.cancel(edit self) {
  grip = @grip.take() else return
  if grip.before.size != @layout.size { @picked = none }
  @layout = grip.before
}

pub fn tweaked(strip: Strip, tweak: Tweak) -> Strip {
  match tweak {
    :slide(steps) => strip.moved(steps, 0)
    :widen(steps) => strip.with_width(strip.width + steps)
    :turn(steps) => strip.turned(steps)
    :nudge(:top, dx, dy) => strip.with_end_at(:top, strip.top_x + dx, strip.top_y + dy)
    :nudge(:bottom, dx, dy) => strip.with_end_at(:bottom, strip.bottom_x + dx, strip.bottom_y + dy)
    :trim_top => {
      y = trim_lines.first_where(y => strip.top_y < y < strip.bottom_y) else return strip
      strip.trimmed_to(:top, y)
    }
    :trim_bottom => {
      y = trim_lines.last_where(y => strip.top_y < y < strip.bottom_y) else return strip
      strip.trimmed_to(:bottom, y)
    }
    :untrim => strip.trimmed_to(:top, first_y).trimmed_to(:bottom, last_y)
  }
}

pub fn Bench.tweak(edit self, tweak: Tweak) {
  @release()
  number = @picked else return
  @history.change(edit @layout, layout => layout[number] = tweaked(layout[number], tweak))
}

pub fn Bench.remove_picked(edit self) {
  @release()
  number = @picked.take() else return
  @history.change(edit @layout, layout => { _ = layout.remove(number) })
}

pub fn Bench.clear(edit self) {
  @put_down()
  @history.change(edit @layout, layout => layout.clear())
}

// Picks the next strip that was laid, and after the last one the first.
pub fn Bench.pick_next(edit self) {
  @release()
  if not @layout.is_empty() { @picked = ((@picked else -1) + 1) % @layout.size }
}

pub fn Bench.put_down(edit self) {
  @release()
  @picked = none
}

pub fn Bench.undo(edit self) {
  @release()
  size = @layout.size
  @history.undo(edit @layout)
  if @layout.size != size { @picked = none }
}

pub fn Bench.redo(edit self) {
  @release()
  size = @layout.size
  @history.redo(edit @layout)
  if @layout.size != size { @picked = none }
}

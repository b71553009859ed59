// The board with the chapati on it, and the pointer's dealings with it.
import browser
import ./art/board_art { board_length, board_width, point_at }
import ./art/plate_art
import ./art/roll_art
import ./canvas { Canvas }
import ./handles { HandleSize, Point, strip_at }
import ./layout { Knife }
import ./result { Scores }
import ./round { Plates }
import ./serving { stage_at }
import ./state/clock
import ./state/day_play
import ./state/play
import ./state/stall
import ./strip { Strip }

type Cursor = plain | body | end | side
type Sharpness = Int where 1 <= it <= 3

var room = room_for_board()
var pixels_per_step: Sharpness = sharpness()

// A handle's radius in steps, which has to be more on a small board to be big enough to touch.
live handle_size: HandleSize = (7200 / max(@room, 1)).clamp(6, 14)

// The board has the window's width, but for a phone held sideways, where the order is beside it.
fn room_for_board() -> Int {
  (width, height) = Window.size()
  if height < 500 and width > height { width / 3 * 2 } else { width }
}

// Enough pixels to each step for the board to be sharp on this screen.
fn sharpness() -> Sharpness {
  pixels = F64(Window.size().0) * window.device_pixel_ratio
  (pixels / F64(board_length)).ceil().to_int_clamped(1, 3)
}

task follow_window {
  loop {
    await Window.wait_for(["resize"])
    @room = room_for_board()
    @pixels_per_step = sharpness()
  }
}

fn describe_strip(strip: Strip) -> Text {
  knives = Knife.all.filter(knife => knife.crosses(strip))
  places = knives.map(knife => "{knife.label} at {strip.middle_at(knife.y)}")
  crossed = if places.is_empty() { "no knife" } else { places.join(", ") }
  "{strip.filling.name}, {strip.width} wide, crossing {crossed}"
}

// Says what's on the board, for someone who can't see it.
fn description() -> Text {
  if stall.phase != :laying { return "The roll, in three slices" }
  strips = stall.layout.map(describe_strip).join("; ")
  chapati = if strips.is_empty() { "A bare chapati" } else { "A chapati with {strips}" }
  chapati + play.hints.map(hint => ". Hint: {describe_strip(hint)}").join("")
}

fn paint(pen: CanvasRenderingContext2D) {
  board_art.frame(pen)
  if stall.plates is some(plates) { paint_serving(pen, plates) } else { paint_flat(pen) }
}

fn paint_serving(pen: CanvasRenderingContext2D, plates: Plates) {
  stage = stage_at(clock.seconds)
  roll_art.draw_roll(pen, stall.layout, plates[Int(Knife.b)].made, stage)
  plate_art.draw_plates(pen, plates, stall.upright, stage)
}

fn paint_flat(pen: CanvasRenderingContext2D) {
  board_art.draw_chapati(pen, stall.layout)
  for strip in play.hints { board_art.draw_hint(pen, strip) }
  board_art.draw_knife_lines(pen, @handle_size + 7)
  for knife in Knife.all {
    steps = stall.made_slices[Int(knife)].steps_at_top(stall.upright)
    board_art.draw_top_marks(pen, knife, steps, @handle_size)
  }

  if stall.round.bench.picked_strip() is some(strip) {
    board_art.draw_handles(pen, strip, @handle_size)
  }
}

fn cursor_at(point: Point) -> Cursor {
  if stall.phase != :laying { return :plain }
  match stall.round.bench.handle_under(point, @handle_size) {
    some(:top | :bottom) => :end
    some(:left | :right) => :side
    none => if strip_at(stall.layout, point, @handle_size) is none { :plain } else { :body }
  }
}

pub view Board() {
  var cursor = Cursor.plain

  live food = (stall.layout, stall.round.bench.picked_number(), stall.order, play.hints)

  fn press(event: PointerEvent) {
    if event.button != 0 { return }
    size: HandleSize = @handle_size
    play.work(bench => bench.grab(event.id, point_at(event.x, event.y, event.width), size))
  }

  fn move(event: PointerEvent) {
    point = point_at(event.x, event.y, event.width)
    if stall.round.bench.is_dragging() {
      play.work(bench => bench.drag_to(event.id, point))
    } else {
      @cursor = cursor_at(point)
    }
  }

  <div class="board">
    <Canvas
      id="board"
      class="over-{@cursor.name}"
      pixels={(board_length * @pixels_per_step, board_width * @pixels_per_step)}
      aria-label={description()}
      subject={(@food, stall.phase, clock.seconds, @handle_size)}
      on.paint={paint(value)}
      on.pointerdown={press(event)}
      on.pointermove={move(event)}
    />
    if stall.layout.is_empty() and play.hints.is_empty() {
      <p class="invitation">
        <strong>"Drag a filling here from a bowl"</strong>
        <span>"The bread is rolled from left to right, and then cut along A, B and C."</span>
      </p>
    }
    if stall.phase == :laying and day_play.refusal is some(short) {
      <p class="refusal" role="alert">
        "Not enough {short.filling.name}: this needs {short.needed.with_commas()} g, "
        "and there's {short.left.with_commas()} g."
      </p>
    } else if stall.phase == :laying and stall.round.bench.is_full() {
      <p class="full">"That's all a chapati will hold."</p>
    }
    if stall.verdict is some(verdict) { <Scores verdict={verdict}/> }
  </div>
}

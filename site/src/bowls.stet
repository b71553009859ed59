// The three bowls of filling. A strip is laid by pressing one, or by dragging from it to the bread.
import browser
import page
import ./art/board_art { point_at }
import ./art/bread_art
import ./art/colors { shades_of }
import ./bench { Pointer }
import ./canvas { Canvas }
import ./state/play
import ./state/stall
import ./strip { Filling, bread_length, bread_width }

table thickness_word(filling: Filling) -> Str {
  :egg     => "thin"
  :cabbage => "medium"
  :tomato  => "thick"
}

// `level` is how full the bowl is, from 0 to 1.
fn paint(pen: CanvasRenderingContext2D, filling: Filling, level: F64) {
  pen.scale(3, 3)
  pen.fill_style = shades_of(filling).body
  pen.fill_rect(0, 0, 44, 44)
  pen.translate(16, -6)
  bread_art.draw_texture(pen, filling, 30.0, 50.0)

  pen.translate(-16, 6)
  pen.fill_style = "#d5dcdf"
  pen.fill_rect(0, 0, 44, 44.0 * (1.0 - level))
}

// Outside a day, a bowl is always full.
pub view BowlContents(filling: Filling) {
  live grams: Int? = if stall.is_in_day {
    stall.day.would_leave(stall.layout, filling)
  } else {
    none
  }

  live opening = stall.day.opened_with(filling)
  live level = match @grams {
    none => 1.0
    some(left) => if left > 0 { F64(left) / F64(@opening) } else { 0.0 }
  }

  <Canvas
    pixels={(132, 132)}
    aria-hidden="true"
    subject={(filling, @level)}
    on.paint={paint(value, filling, @level)}
  />
  <span>
    {filling.label}
    if @grams is some(grams) {
      <small id="bowl-{filling.name}" class="grams" class.is-short={grams < 0}>
        if grams < 0 { "{grams.abs().with_commas()} g short" } else { "{grams.with_commas()} g" }
      </small>
    } else {
      <small id="bowl-{filling.name}">{thickness_word(filling)}</small>
    }
  </span>
}

// How far a press on a bowl has got.
type Press = at_bowl | on_bread

pub view Bowl(filling: Filling) {
  // The pointers that are down on this bowl. One that came down in the middle of a drag isn't among
  // them, and so does nothing.
  var presses = Map<Pointer, Press>()

  // A press ends in a click, which mustn't lay a strip unless the press was just a tap.
  var ignores_click = false

  fn press(event: PointerEvent) {
    if event.button == 0 and not stall.round.bench.is_dragging() { @presses[event.id] = :at_bowl }
  }

  fn carry(event: PointerEvent) {
    stage = @presses.get(event.id) else return
    board = page.rect("#board") else return
    point = point_at(event.client_x - board.x, event.client_y - board.y, board.width)
    if stage == :on_bread {
      play.work(bench => bench.drag_to(event.id, point))
    } else if 0 <= point.x <= bread_length and 0 <= point.y <= bread_width {
      @presses[event.id] = :on_bread
      play.work(bench => bench.carry_in(event.id, filling, point))
    }
  }

  fn let_go(event: PointerEvent) {
    @ignores_click =
      @presses.swap_remove(event.id) != Press.at_bowl or stall.round.bench.is_dragging()
  }

  // A click that comes from the keyboard has a count of 0, and follows no press.
  fn lay(event: PointerEvent) {
    if event.click_count == 0 or not @ignores_click { play.work(bench => bench.lay(filling)) }
  }

  <button
    class="plain bowl"
    aria-label="Lay {filling.name}"
    aria-describedby="bowl-{filling.name}"
    disabled={stall.round.bench.is_full() and @presses.is_empty()}
    on.pointerdown={press(event)}
    on.pointermove={carry(event)}
    on.pointerup={let_go(event)}
    on.pointercancel={let_go(event)}
    on.click={lay(event)}
  >
    <BowlContents filling={filling}/>
  </button>
}

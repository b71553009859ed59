// The three bowls of filling. A strip is laid by pressing one, or by dragging from it to the bread.
import browser
import page
import ./art/board_art { point_at }
import ./art/bread_art
import ./art/colors { shades_of }
import ./canvas { Canvas }
import ./stall
import ./strip { Filling, bread_length, bread_width }

table thickness_word(filling: Filling) -> Str {
  :egg     => "thin"
  :cabbage => "medium"
  :tomato  => "thick"
}

// `level` is how full the bowl is, from 0 to 1.
fn paint(pen: CanvasRenderingContext2D, filling: Filling, level: F64) {
  pen.scale(3, 3)
  pen.fill_style = shades_of(filling).body
  pen.fill_rect(0, 0, 44, 44)
  pen.translate(16, -6)
  bread_art.draw_texture(pen, filling, 30.0, 50.0)

  pen.translate(-16, 6)
  pen.fill_style = "#d5dcdf"
  pen.fill_rect(0, 0, 44, 44.0 * (1.0 - level))
}

// Outside a day, a bowl is always full.
pub view BowlContents(filling: Filling) {
  live grams: Int? = if stall.is_in_day {
    stall.day.would_leave(stall.layout, filling)
  } else {
    none
  }

  live opening = stall.day.opened_with(filling)
  live level = match @grams {
    none => 1.0
    some(left) => if left > 0 { F64(left) / F64(@opening) } else { 0.0 }
  }

  <Canvas
    pixels={(132, 132)}
    aria-hidden="true"
    subject={(filling, @level)}
    on.paint={paint(value, filling, @level)}
  />
  <span>
    {filling.label}
    if @grams is some(grams) {
      <small id="bowl-{filling.name}" class="grams" class.is-short={grams < 0}>
        if grams < 0 { "{grams.abs().with_commas()} g short" } else { "{grams.with_commas()} g" }
      </small>
    } else {
      <small id="bowl-{filling.name}">{thickness_word(filling)}</small>
    }
  </span>
}

pub view Bowl(filling: Filling) {
  var is_pressed = false

  // Whether this press has put a strip on the bread, so that its click mustn't lay another.
  var has_carried = false

  fn carry(event: PointerEvent) {
    if not @is_pressed { return }
    board = page.rect("#board") else return
    point = point_at(event.client_x - board.x, event.client_y - board.y, board.width)
    if @has_carried {
      stall.work(bench => bench.drag_to(point))
    } else if 0 <= point.x <= bread_length and 0 <= point.y <= bread_width {
      @has_carried = true
      stall.work(bench => bench.carry_in(filling, point))
    }
  }

  fn let_go(is_canceled: Bool) {
    if @is_pressed and @has_carried {
      stall.work(bench => if is_canceled { bench.cancel() } else { bench.release() })
    }

    @is_pressed = false
  }

  // A click that comes from the keyboard has a count of 0, and follows no press.
  fn lay(event: PointerEvent) {
    if event.click_count == 0 or not @has_carried { stall.work(bench => bench.lay(filling)) }
  }

  <button
    class="plain bowl"
    aria-label="Lay {filling.name}"
    aria-describedby="bowl-{filling.name}"
    disabled={stall.round.bench.is_full() and not @is_pressed}
    on.pointerdown={(@is_pressed, @has_carried) = (event.button == 0, false)}
    on.pointermove={carry(event)}
    on.pointerup={let_go(false)}
    on.pointercancel={let_go(true)}
    on.click={lay(event)}
  >
    <BowlContents filling={filling}/>
  </button>
}

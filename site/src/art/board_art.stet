// Draws the board while strips are being laid: the bread, and the guides and handles over it.
import browser
import ../handles { Handle, HandleSize, Point }
import ../layout { Knife, Layout }
import ../strip { Strip, bread_length, bread_width }
import ./bread_art { cast_shadow, draw_bread, draw_strip, trace_strip }
import ./colors { shades_of }
import ./shapes { fill_oval }

// The board is the bread with a margin round it, in steps.
pub const margin_x = 40
pub const margin_y = 16
pub const board_length = bread_length + 2 * margin_x
pub const board_width = bread_width + 2 * margin_y

pub const ink = "#4a2410"
pub const chalk = "#fff7e6"

// Sets the pen to draw in steps, from the bread's corner.
pub fn frame(pen: CanvasRenderingContext2D) {
  scale = F64(pen.canvas.width) / F64(board_length)
  pen.scale(scale, scale)
  pen.translate(margin_x, margin_y)
  pen.text_align = :center
  pen.text_baseline = :middle
}

// The place on the bread that's under a pixel of a board that's shown `width` pixels wide.
pub fn point_at(x: F64, y: F64, width: F64) -> Point {
  scale = F64(board_length) / width
  Point {
    x: (x * scale).round().to_int_clamped(-9999, 9999) - margin_x,
    y: (y * scale).round().to_int_clamped(-9999, 9999) - margin_y,
  }
}

pub fn set_font(pen: CanvasRenderingContext2D, size: Int) {
  pen.font = "700 {size}px ui-rounded, system-ui, sans-serif"
}

pub fn draw_chapati(pen: CanvasRenderingContext2D, layout: Layout) {
  draw_bread(pen)
  for strip in layout { draw_strip(pen, strip) }
}

pub fn draw_knife_lines(pen: CanvasRenderingContext2D, label_size: Int) {
  pen.save()
  set_font(pen, label_size)
  pen.fill_style = chalk
  pen.stroke_style = "rgb(74 36 16 / 0.55)"
  pen.line_width = 0.8
  pen.set_line_dash([5, 4])
  for knife in Knife.all {
    pen.fill_text(knife.label, -margin_x / 2 - 2, knife.y)
    pen.begin_path()
    pen.move_to(-6, knife.y)
    pen.line_to(bread_length + 6, knife.y)
    pen.stroke()
  }

  pen.restore()
}

pub fn draw_handles(pen: CanvasRenderingContext2D, strip: Strip, size: HandleSize) {
  pen.save()
  trace_strip(pen, strip)
  pen.stroke_style = "white"
  pen.line_width = 1.8
  pen.stroke()
  pen.restore()

  for handle in Handle.all {
    place = handle.place(strip, size)
    pen.save()
    pen.translate(place.x, place.y)
    pen.scale(F64(size) / 6.0, F64(size) / 6.0)
    draw_handle(pen, handle)
    pen.restore()
  }
}

// An end's handle has a dot, and a side's has an arrow that points outward.
fn draw_handle(pen: CanvasRenderingContext2D, handle: Handle) {
  pen.save()
  cast_shadow(pen, 1.0)
  pen.fill_style = "white"
  fill_oval(pen, 0.0, 0.0, 5.6, 5.6)
  pen.restore()

  pen.fill_style = ink
  if handle is :top | :bottom { return fill_oval(pen, 0.0, 0.0, 2.2, 2.2) }
  outward = if handle == :left { -1.0 } else { 1.0 }
  pen.begin_path()
  pen.move_to(3.2 * outward, 0)
  pen.line_to(-1.8 * outward, -3)
  pen.line_to(-1.8 * outward, 3)
  pen.fill()
}

// Marks the places on a knife's line that will be at the top of its slice.
pub fn draw_top_marks(pen: CanvasRenderingContext2D, knife: Knife, steps: [Int], size: Int) {
  half = F64(size) * 0.6
  pen.fill_style = "rgb(74 36 16 / 0.75)"
  for x in steps {
    pen.begin_path()
    pen.move_to(x, F64(knife.y) - 1.7 * half)
    pen.line_to(F64(x) + half, knife.y)
    pen.line_to(F64(x) - half, knife.y)
    pen.fill()
  }
}

// Outlines where a strip of the order's own recipe lies.
pub fn draw_hint(pen: CanvasRenderingContext2D, strip: Strip) {
  shades = shades_of(strip.filling)
  pen.save()
  trace_strip(pen, strip)
  pen.stroke_style = shades.edge
  pen.line_width = 1.5
  pen.set_line_dash([4, 3])
  pen.stroke()
  pen.global_alpha = 0.25
  pen.fill_style = shades.body
  pen.fill()
  pen.restore()
}

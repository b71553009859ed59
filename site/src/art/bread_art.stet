// Draws the flat bread and its strips from above, in steps, with the origin at the bread's corner.
import browser
import math { tau }
import random
import ../strip { Filling, Strip, bread_length, bread_width }
import ./colors { crust, shades_of }
import ./shapes { fill_oval, trace_box }

const length = F64(bread_length)
const width = F64(bread_width)
const corner = 34.0
const tile = 22.0

// A chapati that's been stretched by hand is an oblong with round corners and a wavering edge.
pub fn trace_bread(pen: CanvasRenderingContext2D) {
  pen.begin_path()
  for i in 0..360 {
    // Each point of the edge is a corner's radius away from a smaller oblong inside the bread.
    angle = F64(i) / 360.0 * tau
    (far_x, far_y) = (length * (0.5 + 0.66 * angle.cos()), width * (0.5 + 0.9 * angle.sin()))
    (x, y) = (far_x.clamp(corner, length - corner), far_y.clamp(corner, width - corner))
    outward = (far_y - y).atan2(far_x - x)
    radius = corner + 3.0 + 1.2 * (x / 31.0 + y / 23.0).sin() + 0.8 * (x / 13.0 - y / 17.0).sin()
    pen.line_to(x + radius * outward.cos(), y + radius * outward.sin())
  }

  pen.close_path()
}

// The marks that the pan leaves. The seed is fixed, so that they stay put between paintings.
pub fn draw_scorch_marks(pen: CanvasRenderingContext2D) {
  var rng = random.new(7)
  for _ in 0..220 {
    (x, y, size) = (rng.float() * length, rng.float() * width, 1.5 + 10.0 * rng.float().powi(3))
    pen.fill_style = "rgb(176 104 30 / {0.04 + 0.07 * rng.float()})"
    for share in [1.0, 0.7, 0.4] { fill_oval(pen, x, y, size * share, size * share * 0.75) }
  }
}

pub fn draw_bread(pen: CanvasRenderingContext2D) {
  pen.save()
  trace_bread(pen)
  cast_shadow(pen, 3.0)
  pen.fill_style = "#f5e0b0"
  pen.fill()
  pen.restore()

  pen.save()
  pen.clip()
  draw_scorch_marks(pen)
  trace_bread(pen)
  pen.global_alpha = 0.35
  pen.stroke_style = crust
  for line_width in [2.0, 7.0] {
    pen.line_width = line_width
    pen.stroke()
  }

  pen.restore()
}

// The shadows are sharp, since blurred ones are too slow to paint during a drag. They're measured
// in the canvas's own pixels, whatever the pen's scale.
pub fn cast_shadow(pen: CanvasRenderingContext2D, steps: F64) {
  pixels = steps * F64(pen.canvas.width) / length
  pen.shadow_color = "rgb(70 30 0 / 0.3)"
  pen.shadow_offset_x = pixels * 0.7
  pen.shadow_offset_y = pixels
}

// Slants the pen to suit the strip, which then runs straight down from the origin, and traces it.
pub fn trace_strip(pen: CanvasRenderingContext2D, strip: Strip) {
  pen.transform(1, 0, F64(strip.lean()) / F64(strip.height()), 1, strip.top_x, strip.top_y)
  reach = F64(strip.reach())
  trace_box(pen, (-reach, 0.0), (reach, F64(strip.height())), 5.0)
}

pub fn draw_strip(pen: CanvasRenderingContext2D, strip: Strip) {
  shades = shades_of(strip.filling)
  pen.save()
  trace_strip(pen, strip)
  pen.fill_style = shades.body

  // A thicker filling casts a longer shadow.
  pen.save()
  cast_shadow(pen, F64(strip.filling.thickness) / 600.0)
  pen.fill()
  pen.restore()

  pen.stroke_style = shades.edge
  pen.line_width = 1.2
  pen.stroke()
  pen.clip()
  draw_texture(pen, strip.filling, F64(strip.reach()), F64(strip.height()))
  pen.restore()
}

// Covers an area that reaches `reach` to each side of the origin, and `height` below it.
pub fn draw_texture(pen: CanvasRenderingContext2D, filling: Filling, reach: F64, height: F64) {
  // The texture is made of tiles that each have their own seed, so it holds still as a strip grows.
  columns = (reach / tile + 0.5).ceil().to_int_clamped(1, 9)
  for row in 0..=(height / tile).to_int_clamped(0, 12) {
    for column in 1 - columns..columns {
      var rng = random.new(row * 100 + column)
      pen.save()
      pen.translate(F64(column) * tile, (F64(row) + 0.5) * tile)
      match filling {
        :egg => draw_egg_tile(pen, edit rng)
        :tomato => draw_tomato_tile(pen, edit rng)
        :cabbage => draw_cabbage_tile(pen, edit rng)
      }

      pen.restore()
    }
  }
}

fn scatter(edit rng: random.Rng) -> F64 { (rng.float() - 0.5) * tile }

fn draw_egg_tile(pen: CanvasRenderingContext2D, edit rng: random.Rng) {
  pen.fill_style = "rgb(255 246 205 / 0.6)"
  fill_oval(pen, scatter(edit rng), scatter(edit rng), 3.0 + 4.0 * rng.float(), 2.5)
  pen.fill_style = "rgb(205 120 0 / 0.3)"
  fill_oval(pen, scatter(edit rng), scatter(edit rng), 2.5, 1.0 + 2.0 * rng.float())
}

fn draw_tomato_tile(pen: CanvasRenderingContext2D, edit rng: random.Rng) {
  pen.rotate(rng.float() * tau)
  pen.fill_style = "#f4603f"
  fill_oval(pen, 0.0, 0.0, 10.0, 10.0)
  for _ in 0..4 {
    pen.rotate(tau / 4.0)
    pen.fill_style = "#c9261c"
    fill_oval(pen, 5.0, 0.0, 3.0, 3.6)
    pen.fill_style = "#ffcf8a"
    fill_oval(pen, 5.0, 0.0, 1.3, 0.7)
  }
}

fn draw_cabbage_tile(pen: CanvasRenderingContext2D, edit rng: random.Rng) {
  pen.line_cap = :round
  pen.line_width = 1.3
  for color in ["#3c8a27", "#8ccb5a", "#c4e892", "#8ccb5a", "#dff3bb"] {
    (x, y) = (scatter(edit rng), scatter(edit rng))
    pen.stroke_style = color
    pen.begin_path()
    pen.move_to(x, y - 9.0)
    pen.quadratic_curve_to(x + scatter(edit rng) / 2.0, y, x + scatter(edit rng) / 3.0, y + 9.0)
    pen.stroke()
  }
}

// Draws a slice, in steps, with its core at the origin. Angles run clockwise from the top.
import browser
import math { tau }
import ../likeness { Percent }
import ../slice { Band, Piece, Slice }
import ../spiral { bread_thickness, full_turn }
import ./colors { crumb, crust, scorch, shades_of }

const air = "#dfbd84"

// The bread thins out over this many steps at its far end.
const taper_steps = 14

// How far the slices reach from their cores, in steps.
pub fn radius_of(slices: [Slice]) -> F64 {
  radii = slices.flat_map(slice => slice.ribs.map(rib => rib.radius))
  F64((radii.max() else 0) + bread_thickness) / 100.0
}

fn place(angle: Int, radius: Int) -> (F64, F64) {
  radians = F64(angle) / F64(full_turn) * tau
  (F64(radius) / 100.0 * radians.sin(), F64(radius) / -100.0 * radians.cos())
}

pub fn line_to(pen: CanvasRenderingContext2D, angle: Int, radius: Int) {
  (x, y) = place(angle, radius)
  pen.line_to(x, y)
}

// The radius that's this many percent of the way from a band's inside to its outside.
fn within(band: Band, percent: Percent) -> Int {
  band.inner + (band.outer - band.inner) * percent / 100
}

fn trace_bands(pen: CanvasRenderingContext2D, bands: [Band]) {
  pen.begin_path()
  for band in bands { line_to(pen, band.angle, band.outer) }
  for band in bands.reversed() { line_to(pen, band.angle, band.inner) }
  pen.close_path()
}

pub fn trace_piece(pen: CanvasRenderingContext2D, piece: Piece) { trace_bands(pen, piece.bands) }

fn bread_bands(slice: Slice) -> List<Band> {
  List.filled_by(slice.ribs.size, x => {
    rib = slice.ribs[x]
    thickness = bread_thickness * min(slice.ribs.size - x + 4, taper_steps) / taper_steps
    Band { angle: rib.angle, inner: rib.radius, outer: rib.radius + thickness }
  })
}

// Fills everything inside the last turn, which casts the slice's shadow.
fn draw_backing(pen: CanvasRenderingContext2D, bread: [Band]) {
  last = bread.last() else return
  pen.save()
  pen.shadow_color = "rgb(50 25 0 / 0.4)"
  pen.shadow_blur = 14
  pen.shadow_offset_y = 6
  pen.fill_style = air
  pen.begin_path()
  for band in bread {
    if band.angle >= last.angle - full_turn { line_to(pen, band.angle, band.outer) }
  }

  pen.fill()
  pen.restore()
}

fn draw_bread(pen: CanvasRenderingContext2D, bread: [Band]) {
  trace_bands(pen, bread)
  pen.fill_style = crumb
  pen.fill()
  pen.stroke_style = crust
  pen.line_width = 0.55
  pen.stroke()

  // The side that lay on the pan is on the outside, with its scorch marks.
  pen.save()
  pen.global_alpha = 0.45
  pen.stroke_style = scorch
  pen.line_width = 0.9
  pen.set_line_dash([3, 17, 7, 26, 1, 9])
  pen.begin_path()
  for band in bread { line_to(pen, band.angle, within(band, 92)) }
  pen.stroke()
  pen.restore()
}

// Strokes a line along the piece, clear of its two tips.
fn draw_grain(pen: CanvasRenderingContext2D, piece: Piece, percent: Percent, dashes: [F64]) {
  pen.set_line_dash(dashes)
  pen.begin_path()
  for band in piece.bands[4..piece.bands.size - 4] {
    line_to(pen, band.angle, within(band, percent))
  }

  pen.stroke()
}

fn draw_piece(pen: CanvasRenderingContext2D, piece: Piece) {
  shades = shades_of(piece.filling)
  pen.save()
  trace_piece(pen, piece)
  pen.fill_style = shades.body
  pen.fill()
  pen.stroke_style = shades.edge
  pen.line_width = 0.8
  pen.stroke()

  pen.clip()
  pen.stroke_style = shades.light
  match piece.filling {
    :egg => {
      pen.line_width = 1.3
      draw_grain(pen, piece, 62, [5.0, 6.0, 1.0, 7.0])
    }
    :tomato => {
      pen.line_width = 1.6
      draw_grain(pen, piece, 42, [0.4, 4.4])
      draw_grain(pen, piece, 68, [0.4, 5.2])
    }
    :cabbage => {
      pen.line_width = 0.8
      draw_grain(pen, piece, 28, [7.0, 4.0])
      draw_grain(pen, piece, 52, [3.0, 3.0, 11.0, 3.0])
      draw_grain(pen, piece, 76, [9.0, 5.0])
    }
  }

  pen.restore()
}

pub fn draw_slice(pen: CanvasRenderingContext2D, slice: Slice) {
  pen.line_join = :round
  pen.line_cap = :round
  bread = bread_bands(slice)
  draw_backing(pen, bread)
  draw_bread(pen, bread)
  for piece in slice.pieces { draw_piece(pen, piece) }
}

// Sets the pen so that a slice of this radius fills a square canvas, turned by `upright` degrees.
pub fn frame(pen: CanvasRenderingContext2D, radius: F64, upright: Int) {
  half = F64(pen.canvas.width) / 2.0
  scale = half * 0.92 / radius
  pen.translate(half, half)
  pen.scale(scale, scale)
  pen.rotate(F64(upright).to_radians())
}

// Draws a slice in chalk. The piece of the `picked` strip has a bright outline.
pub fn draw_sketch(pen: CanvasRenderingContext2D, slice: Slice, picked: Int?) {
  pen.line_join = :round
  pen.line_cap = :round
  pen.stroke_style = "rgb(255 247 230 / 0.6)"
  pen.line_width = 1.3
  pen.begin_path()
  for rib in slice.ribs { line_to(pen, rib.angle, rib.radius + bread_thickness / 2) }
  pen.stroke()

  for piece in slice.pieces {
    trace_piece(pen, piece)
    pen.fill_style = shades_of(piece.filling).body
    pen.fill()
    pen.stroke_style = if picked == piece.strip { "white" } else { shades_of(piece.filling).light }
    pen.line_width = if picked == piece.strip { 1.8 } else { 0.6 }
    pen.stroke()
  }
}

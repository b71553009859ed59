// Draws the chapati from above as it's rolled up and cut.
import browser
import math { tau }
import random
import ../layout { Knife, Layout }
import ../serving { Stage }
import ../slice { Slice }
import ../spiral { Rib, bread_thickness, full_turn }
import ../strip { bread_length, bread_width }
import ./board_art { board_width, draw_chapati, ink, margin_y }
import ./bread_art { cast_shadow }
import ./colors { crust }
import ./shapes { fill_oval, trace_box }

// How far apart two parts of the roll move when they're cut.
const cut_gap = 7.0

// The shadows down the roll's sides: where each starts and ends, in radii, and its color.
const shading: List<(F64, F64, Str)> = [
  (-1.0, -0.82, "rgb(150 85 20 / 0.16)"),
  (-0.55, -0.15, "rgb(255 255 255 / 0.3)"),
  (0.35, 1.0, "rgb(150 85 20 / 0.14)"),
  (0.7, 1.0, "rgb(150 85 20 / 0.18)"),
]

// The roll's mean radius over its last turn, once this many steps of bread are in it.
fn radius_after(ribs: [Rib], steps: Int) -> F64 {
  require 0 <= steps < ribs.size <= bread_length + 1

  last_turn = ribs[..steps + 1].filter(rib => rib.angle > ribs[steps].angle - full_turn)
  F64(last_turn.sum(rib => rib.radius + bread_thickness)) / F64(last_turn.size) / 100.0
}

// Draws the roll between two heights. It has spun by `spin` radians, which moves its scorch marks.
fn draw_part(pen: CanvasRenderingContext2D, top: F64, bottom: F64, radius: F64, spin: F64) {
  pen.save()
  trace_box(pen, (-radius, top), (radius, bottom), min(radius, 6.0))
  pen.save()
  cast_shadow(pen, 2.0 + radius / 8.0)
  pen.fill_style = "#f3d9a0"
  pen.fill()
  pen.restore()

  pen.stroke_style = crust
  pen.stroke()
  pen.clip()
  var rng = random.new(3)
  pen.fill_style = "rgb(160 90 25 / 0.3)"
  for _ in 0..110 {
    (angle, y, size) = (spin + rng.float() * tau, rng.float() * F64(bread_width), rng.float())
    facing = angle.cos()
    spot = 1.0 + 5.0 * size * size
    if facing > 0.05 {
      fill_oval(pen, radius * angle.sin(), y, spot * facing, spot * 0.8)
    }
  }

  for (from, to, color) in shading {
    pen.fill_style = color
    pen.fill_rect(from * radius, top, (to - from) * radius, bottom - top)
  }

  pen.restore()
}

// The knife is drawn through from left to right as `cut` goes from 0 to 1.
fn draw_knife(pen: CanvasRenderingContext2D, y: Int, cut: F64) {
  pen.save()
  pen.translate(-110.0 + 150.0 * cut, y)
  pen.global_alpha = min(1.0, 6.0 * min(cut, 1.0 - cut))
  cast_shadow(pen, 5.0)
  pen.fill_style = "#dfe5e8"
  pen.begin_path()
  pen.move_to(-10, 0)
  pen.quadratic_curve_to(10, -20, 60, -20)
  pen.line_to(160, -20)
  pen.line_to(160, 0)
  pen.fill()
  pen.fill_style = ink
  trace_box(pen, (160.0, -21.0), (225.0, -7.0), 4.0)
  pen.fill()
  pen.restore()
}

// The bread slides left as it's rolled, so that the roll ends up in the middle of the board.
pub fn draw_roll(pen: CanvasRenderingContext2D, layout: Layout, middle: Slice, stage: Stage) {
  steps = (stage.rolled * F64(bread_length)).to_int_clamped(0, bread_length)
  pen.save()
  pen.translate(F64(steps) / 2.0, 0)
  if steps < bread_length {
    pen.save()
    pen.begin_path()
    pen.rect(0, -margin_y, 2 * bread_length, board_width)
    pen.clip()
    pen.translate(-steps, 0)
    draw_chapati(pen, layout)
    pen.restore()
  }

  pen.global_alpha = 1.0 - stage.plated
  spin = F64(middle.ribs[steps].angle) / F64(full_turn) * tau
  draw_parts(pen, stage.cuts, radius_after(middle.ribs, steps), spin)
  for knife in Knife.all { draw_knife(pen, knife.y, stage.cuts[Int(knife)]) }
  pen.restore()
}

// The roll is in one more part for each cut that has begun.
fn draw_parts(pen: CanvasRenderingContext2D, cuts: [F64], radius: F64, spin: F64) {
  require cuts.size == Knife.all.size

  pen.save()
  pen.translate(0, -cuts.sum() * cut_gap / 2.0)
  var top = -2.0
  for knife in Knife.all {
    if cuts[Int(knife)] == 0.0 { break }
    draw_part(pen, top, F64(knife.y), radius, spin)
    pen.translate(0, cuts[Int(knife)] * cut_gap)
    top = F64(knife.y)
  }

  draw_part(pen, top, F64(bread_width) + 2.0, radius, spin)
  pen.restore()
}

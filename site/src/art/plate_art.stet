// Draws the three slices on their enamel plates, with the order outlined over them.
import browser
import ../layout { Knife }
import ../round { Plate, Plates }
import ../serving { Stage }
import ../slice { Slice }
import ../strip { bread_length, bread_width }
import ./board_art { board_length }
import ./bread_art { cast_shadow }
import ./shapes { fill_oval }
import ./slice_art { draw_slice, radius_of, trace_piece }

const plate_radius = 112.0

fn draw_enamel(pen: CanvasRenderingContext2D) {
  pen.save()
  cast_shadow(pen, 4.0)
  pen.fill_style = "#24508f"
  fill_oval(pen, 0.0, 0.0, plate_radius, plate_radius)
  pen.restore()

  for (inset, color) in [(3.0, "#f7f7f2"), (13.0, "#dfe6e8"), (15.0, "#ebf0f0")] {
    pen.fill_style = color
    fill_oval(pen, 0.0, 0.0, plate_radius - inset, plate_radius - inset)
  }
}

fn draw_outlines(pen: CanvasRenderingContext2D, wanted: Slice) {
  pen.stroke_style = "#1b2f6b"
  pen.line_width = 0.9
  pen.set_line_dash([2.0, 2.2])
  for piece in wanted.pieces {
    trace_piece(pen, piece)
    pen.stroke()
  }
}

fn draw_food(pen: CanvasRenderingContext2D, plate: Plate, turned: F64) {
  // The slice takes the shorter way round.
  turn = if plate.turn > 180 { plate.turn - 360 } else { plate.turn }
  pen.save()
  pen.rotate((F64(turn) * turned).to_radians())
  draw_slice(pen, plate.made)
  pen.restore()

  pen.global_alpha = turned
  draw_outlines(pen, plate.wanted)
}

// Each plate grows from where its cut was made.
pub fn draw_plates(pen: CanvasRenderingContext2D, plates: Plates, upright: Int, stage: Stage) {
  if stage.plated == 0.0 { return }
  radius = radius_of(plates.flat_map(plate => [plate.made, plate.wanted]))
  scale = (plate_radius - 9.0) / radius
  for knife in Knife.all {
    across = F64((Int(knife) - 1) * board_length / 3) * stage.plated
    down = F64(knife.y - bread_width / 2) * (1.0 - stage.plated)
    pen.save()
    pen.translate(F64(bread_length / 2) + across, F64(bread_width / 2) + down)
    pen.scale(stage.plated, stage.plated)
    draw_enamel(pen)
    pen.scale(scale, scale)
    pen.rotate(F64(upright).to_radians())
    draw_food(pen, plates[Int(knife)], stage.turned)
    pen.restore()
  }
}

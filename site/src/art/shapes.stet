// Plain shapes. The oval and the box are made of arcs because the simulated browser lacks `ellipse`
// and `round_rect`, and the page's tests would otherwise all have to run in Chromium.
import browser
import math { tau }

pub fn fill_oval(pen: CanvasRenderingContext2D, x: F64, y: F64, across: F64, down: F64) {
  pen.save()
  pen.translate(x, y)
  pen.scale(across, down)
  pen.begin_path()
  pen.arc(0, 0, 1, 0, tau)
  pen.fill()
  pen.restore()
}

// Traces a box with round corners, between two opposite ones.
pub fn trace_box(pen: CanvasRenderingContext2D, from: (F64, F64), to: (F64, F64), corner: F64) {
  (left, top, right, bottom) = (from.0 + corner, from.1 + corner, to.0 - corner, to.1 - corner)
  pen.begin_path()
  for quarter, (x, y) in [(right, bottom), (left, bottom), (left, top), (right, top)] {
    pen.arc(x, y, corner, F64(quarter) * tau / 4.0, F64(quarter + 1) * tau / 4.0)
  }

  pen.close_path()
}

import browser

// A canvas that's wiped and painted again whenever `subject` changes.
pub view Canvas<T: Equal + Copy + Owned>(
  subject: T,
  on.paint: CanvasRenderingContext2D,
  ...canvas,
) {
  var pen: CanvasRenderingContext2D? = none
  live is_ready = @pen is not none

  task repaint {
    restart on subject, @is_ready

    context = @pen else return
    context.reset()
    on.paint(context)
  }

  <canvas role="img" on.mount={@pen = element.get_context("2d")} ...></canvas>
}

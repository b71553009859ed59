import browser

// A canvas that's wiped and painted again whenever `subject` or its size in pixels changes.
pub view Canvas<T: Equal + Copy + Owned>(
  subject: T,
  pixels: (Int, Int),
  on.paint: CanvasRenderingContext2D,
  ...canvas,
) {
  var pen: CanvasRenderingContext2D? = none
  live is_ready = @pen is not none

  task repaint {
    restart on subject, pixels, @is_ready

    // The size is set here and not in the markup, where it could wipe what had just been painted.
    context = @pen else return
    context.canvas.width = pixels.0
    context.canvas.height = pixels.1
    on.paint(context)
  }

  <canvas
    role="img"
    style.aspect-ratio="{pixels.0} / {pixels.1}"
    on.mount={@pen = element.get_context("2d")}
    ...
  ></canvas>
}

// The slate, where the cook sketches how the chapati would slice as it lies now.
import ./art/slice_art { radius_of }
import ./slice_views { SliceSketch, Slices }
import ./stall

pub view Slate() {
  var shows_sketch = true

  // The sketch is drawn to the order's scale, unless it wouldn't fit.
  live order_radius = if stall.order is none { 60.0 } else { radius_of(stall.wanted_slices) }
  live radius = max(@order_radius, radius_of(stall.made_slices) * 0.92)

  <section class="slate" aria-label="Your sketch">
    <header>
      <div>
        <h2>"Your sketch"</h2>
        <p>{stall.job.tip()}</p>
      </div>
      <label><input type="checkbox" role="switch" checked={edit @shows_sketch}/>"Show"</label>
    </header>
    if @shows_sketch {
      <Slices>
        view slice(knife) {
          <SliceSketch
            slice={stall.made_slices[Int(knife)]}
            radius={@radius}
            upright={stall.upright}
            picked={stall.round.bench.picked_number()}
            label="Sketch of slice {knife.label}"
          />
        }
      </Slices>
    } else {
      <p class="by-feel">"Rolling by feel, like a true rolex cook. Only the knife will tell."</p>
    }
  </section>
}

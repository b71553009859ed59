// The slate, where the cook sketches how the chapati would slice as it lies now.
import ./art/slice_art { radius_of }
import ./slice_views { SliceSketch, Slices }
import ./state/play
import ./state/stall
import ./visit { Visit, full_tip }

fn tip_note(visit: Visit) -> Text {
  if visit.hints > 0 { return "No tip from this customer, since you took a hint." }
  if visit.saw_sketch {
    return "No tip from this customer, since you saw the sketch."
  }

  "Roll by feel for a tip of {full_tip.with_commas()}: two or three stars, with no hint and the sketch never shown."
}

pub view Slate() {
  // The sketch is drawn to the order's scale, unless it wouldn't fit.
  live order_radius = if stall.order is none { 60.0 } else { radius_of(stall.wanted_slices) }
  live radius = max(@order_radius, radius_of(stall.made_slices) * 0.92)

  <section class="slate" aria-label="Your sketch">
    <header>
      <div>
        <h2>
          "Your sketch"
          if stall.is_in_day and not stall.day.current.is_by_feel() { " " <small>"No tip"</small> }
        </h2>
        <p>{stall.job.lesson()}</p>
      </div>
      <label>
        <input
          type="checkbox"
          role="switch"
          checked={play.shows_sketch}
          on.change={play.show_sketch(checked)}
        />
        "Show"
      </label>
    </header>
    if play.shows_sketch {
      <Slices>
        view slice(knife) {
          <SliceSketch
            slice={stall.made_slices[Int(knife)]}
            radius={@radius}
            upright={stall.upright}
            picked={stall.round.bench.picked_number()}
            label="Sketch of slice {knife.label}"
          />
        }
      </Slices>
    } else if stall.is_in_day and stall.phase == :served {
      <p class="by-feel">"Sold. A look at the sketch is free now."</p>
    } else if stall.is_in_day {
      <p class="by-feel">{tip_note(stall.day.current)}</p>
    } else {
      <p class="by-feel">"Rolling by feel, like a true rolex cook. Only the knife will tell."</p>
    }
  </section>
}

// The paper ticket, which shows who has ordered what.
import ./art/slice_art { radius_of }
import ./portrait { Portrait }
import ./slice_views { SlicePicture, Slices }
import ./state/stall

pub view Ticket() {
  live customer = stall.job.customer()
  live stars = stall.verdict?.stars()

  <section class="ticket" aria-label="The order">
    <header>
      <Portrait customer={@customer} stars={@stars}/>
      <div>
        <h2>{stall.job.title()} " " <small>"for {@customer.name}"</small></h2>
        <p>"“{@customer.request}”"</p>
      </div>
    </header>
    <Slices>
      view slice(knife) {
        <SlicePicture
          slice={stall.wanted_slices[Int(knife)]}
          radius={radius_of(stall.wanted_slices)}
          upright={stall.upright}
          label="Ordered slice {knife.label}"
        />
      }
    </Slices>
  </section>
}

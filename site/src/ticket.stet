// The paper ticket, which shows what's been ordered.
import ./art/slice_art { radius_of }
import ./slice_views { SlicePicture, Slices }
import ./stall

pub view Ticket() {
  <section class="ticket" aria-label="The order">
    <header><h2>{stall.dish.title}</h2></header>
    <Slices>
      view slice(knife) {
        <SlicePicture
          slice={stall.wanted_slices[Int(knife)]}
          radius={radius_of(stall.wanted_slices)}
          upright={stall.order.upright}
          label="Ordered slice {knife.label}"
        />
      }
    </Slices>
  </section>
}

// The small pictures of slices, such as those on an order's ticket.
import browser
import ./art/slice_art
import ./canvas { Canvas }
import ./layout { Knife }
import ./slice { Slice, Upright }

// Says what's in a slice, from the core outward, for someone who can't see it.
pub fn describe(slice: Slice, upright: Upright) -> Text {
  if slice.pieces.is_empty() { return "bare bread" }
  pieces = slice.pieces.sorted_by(piece => 2 * piece.from + piece.bands.size)
  places = pieces.map(piece => {
    degrees = piece.bands[piece.bands.size / 2].angle / 1000
    hour = ((degrees + upright + 15) / 30 + 11).floor_mod(12) + 1
    "{piece.filling.name} at {hour} o'clock in turn {degrees / 360 + 1}"
  })

  places.join(", ")
}

// `radius` is how many steps fit between the picture's middle and its edge.
pub view SlicePicture(slice: Slice, radius: F64, upright: Upright, label: Str) {
  <Canvas
    pixels={(360, 360)}
    aria-label="{label}: {describe(slice, upright)}"
    subject={(copy slice, radius, upright)}
    on.paint={
      slice_art.frame(value, radius, upright)
      slice_art.draw_slice(value, slice)
    }
  />
}

pub view SliceSketch(slice: Slice, radius: F64, upright: Upright, picked: Int?, label: Str) {
  <Canvas
    pixels={(360, 360)}
    aria-label="{label}: {describe(slice, upright)}"
    subject={(copy slice, radius, upright, picked)}
    on.paint={
      slice_art.frame(value, radius, upright)
      slice_art.draw_sketch(value, slice, picked)
    }
  />
}

// A row of three, each with its knife's letter.
pub view Slices(slice: view(Knife)) {
  <div class="slices">
    for knife in Knife.all {
      <figure>slice(knife)<figcaption>{knife.label}</figcaption></figure>
    }
  </div>
}

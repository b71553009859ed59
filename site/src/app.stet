import ./art/slice_art
import ./layout { Knife }
import ./menu { Dish }
import ./slice { cut_all }
import ./slice_views { SlicePicture }

view Page() {
  <main class="row">
    for dish in Dish.all {
      slices = cut_all(dish.order().recipe)
      <section>
        <h2>{dish.title}</h2>
        for knife in Knife.all {
          <SlicePicture
            slice={slices[Int(knife)]}
            radius={slice_art.radius_of(slices)}
            upright={dish.upright}
            label="{dish.title}, slice {knife.label}"
          />
        }
      </section>
    }
  </main>
}

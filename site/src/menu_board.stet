// The menu, from which the next order is chosen.
import widgets/dialog
import ./art/slice_art { radius_of }
import ./job { Job }
import ./layout { Knife }
import ./menu { Dish }
import ./order { Order }
import ./result { StarRow }
import ./slice { cut }
import ./slice_views { SlicePicture, describe }
import ./state/play
import ./state/stall

view DishTile(dish: Dish, on.choose) {
  // Two of the pictures only show what they are in their last slice.
  live slice = cut(dish.order().recipe, if dish is :wink | :bloom { :c } else { :b })

  <button
    class="plain tile"
    aria-label="{dish.title}, {stall.notebook.stars(dish)} of 3 stars"
    aria-current={stall.job == :dish(dish)}
    autofocus={stall.job == :dish(dish)}
    on.click={on.choose()}
  >
    <SlicePicture
      slice={@slice}
      radius={radius_of([@slice])}
      upright={dish.upright}
      label={dish.title}
    />
    <strong>{dish.title}</strong>
    <span class="record">
      <StarRow stars={stall.notebook.stars(dish)}/>
      if stall.notebook.best_for(dish) is some(percent) { <small>"{percent}%"</small> }
    </span>
  </button>
}

view EarlierTile(order: Order, title: Str, on.choose) {
  // A link's strips may miss a knife or two, which leaves those slices bare.
  live knife = Knife.all.max_by(knife => order.recipe.count(strip => knife.crosses(strip))) else :b
  live slice = cut(order.recipe, @knife)

  <button
    class="plain tile"
    aria-label="{title}: {describe(@slice, order.upright)}"
    aria-current={stall.job == :off_menu(order)}
    on.click={on.choose()}
  >
    <SlicePicture
      slice={@slice}
      radius={radius_of([@slice])}
      upright={order.upright}
      label={title}
    />
    <strong>{title}</strong>
  </button>
}

pub view MenuBoard(on.close) {
  fn choose(job: Job) {
    play.take_job(job)
    on.close()
  }

  fn call_passer_by() {
    play.call_passer_by()
    on.close()
  }

  <dialog.Dialog class="menu" aria-label="Menu" on.close={on.close()}>
    <header>
      <h2>"Today's menu"</h2>
      <button on.click={on.close()}>"Close"</button>
    </header>
    <button
      class="plain tile day-tile"
      aria-current={stall.is_in_day}
      autofocus={stall.is_in_day}
      on.click={choose(stall.day.job())}
    >
      <strong>"A day at the stall"</strong>
      <span>
        "Day {stall.day.number} · "
        if stall.ledger.best is some(best) {
          "Best takings {best.with_commas()}"
        } else {
          "No day finished yet"
        }
      </span>
    </button>
    <div class="tiles">
      for dish in Dish.all { <DishTile dish={dish} on.choose={choose(:dish(dish))}/> }
    </div>
    <div class="specials">
      <button class="plain tile" on.click={call_passer_by()}>
        <strong>"A passer-by"</strong>
        <span>"Wants something that's never been on the menu."</span>
      </button>
      <button class="plain tile" aria-current={stall.job == :own} on.click={choose(:own)}>
        <strong>"Cook's own"</strong>
        <span>"Invent a picture, and challenge a friend to roll it."</span>
      </button>
    </div>
    <div class="tiles">
      for i, order in stall.notebook.earlier_orders() key i {
        <EarlierTile
          order={order}
          title="Earlier order {i + 1}"
          on.choose={choose(:off_menu(order))}
        />
      }
    </div>
  </dialog.Dialog>
}

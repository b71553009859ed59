// The ticket for the cook's own roll, which can be sent to a friend as an order.
import browser
import widgets/toasts
import ./link { code_of }
import ./order { shows_filling }
import ./stall

var page_address = window.location.origin + window.location.pathname

live order_link = "{@page_address}?order={code_of(stall.layout)}"

action copy_link() {
  skip if running

  if await Clipboard.write(@order_link) {
    toasts.show("The link is copied.", kind: :success)
  } else {
    toasts.show(
      "This browser wouldn't copy it. Select the link and copy it yourself.",
      kind: :error,
    )
  }
}

pub view OwnTicket() {
  <section class="ticket own" aria-label="Your own roll">
    <h2>{stall.job.title()}</h2>
    <p>
      "Nobody's waiting, so roll whatever you like. Then send it to a friend as an order: they'll "
      "see the three slices, and have to work out how you laid them."
    </p>
    if shows_filling(stall.layout) {
      <div class="share">
        <input readonly aria-label="Link to this order" value={@order_link}/>
        <button class="primary" on.click={copy_link()}>"Copy link"</button>
      </div>
    } else {
      <p class="share">"Your link will be here once a strip crosses A, B or C."</p>
    }
  </section>
}

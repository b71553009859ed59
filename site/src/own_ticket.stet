// The ticket for the cook's own roll, which can be sent to a friend as an order.
import browser
import widgets/toasts
import ./layout { is_shallow }
import ./link { code_of, order_from }
import ./state/stall

var page_address = window.location.origin + window.location.pathname

live code = code_of(stall.layout)
live order_link = "{@page_address}?order={@code}"

action copy_link() {
  skip if running

  if await Clipboard.write(@order_link) {
    toasts.show("The link is copied.", kind: :success)
  } else {
    toasts.show(
      "This browser wouldn't copy it. Select the link and copy it yourself.",
      kind: :error,
    )
  }
}

pub view OwnTicket() {
  <section class="ticket own" aria-label="Your own roll">
    <h2>{stall.job.title()}</h2>
    <p>
      "Nobody's waiting, so roll whatever you like. Then send it to a friend as an order: they'll "
      "see the three slices, and have to work out how you laid them."
    </p>
    // The link is read as the friend's page will read it, so none is offered that wouldn't open.
    if order_from(@code) is not none {
      <div class="share">
        <input readonly aria-label="Link to this order" value={@order_link}/>
        <button class="primary" on.click={copy_link()}>"Copy link"</button>
      </div>
    } else if not is_shallow(stall.layout) {
      <p class="share">
        "Strips are piled more than three deep, so this can't be sent as an order."
      </p>
    } else {
      <p class="share">"Your link will be here once a strip crosses A, B or C."</p>
    }
  </section>
}

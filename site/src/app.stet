// A game in which fillings are laid on a flatbread, so that its slices show a picture.
must only panic explicitly

import icons { Icon }
import widgets/dialog
import widgets/toasts
import widgets/tooltips
import ./board { Board }
import ./commands
import ./day { Day }
import ./day_bar { DayBar }
import ./help { Help }
import ./likeness
import ./menu { Dish }
import ./menu_board { MenuBoard }
import ./order { Order }
import ./own_ticket { OwnTicket }
import ./perfect_day  // Nothing calls it, but this has its claims proved along with the page's.
import ./receipt { Receipt }
import ./result { DayResult, OwnResult, Result, Serving }
import ./round { Round }
import ./slate { Slate }
import ./state/play
import ./state/saves
import ./state/stall
import ./ticket { Ticket }
import ./tray { Tray }

// No part of the page judges a roll for itself, so every verdict that it has comes from a Round.
// Without a picture, it can't work out a slice's score either.
claim never uses Order.judge except [Round.roll]
claim never uses likeness.picture_of except [Round.roll]

// Nor does any part write to the browser's storage, but for three changes to the notebook and one
// to the day and its ledger.
claim never uses Storage.set except [
  saves.save_draft,
  saves.save_open_job,
  saves.save_score,
  saves.change_day,
]

// Nobody is sent away unless the cook has said yes.
claim before Day.send_away() { dialog.confirm returned true }

view Counter() {
  if stall.job == :own { <OwnTicket/> } else { <Ticket/> }
  <Slate/>
  <Board/>
  match stall.phase {
    :laying => <Tray/>
    :serving => <Serving/>
    :served => if stall.verdict is some(verdict) {
      if stall.is_in_day { <DayResult verdict={verdict}/> } else { <Result verdict={verdict}/> }
    } else {
      <OwnResult/>
    }
  }
}

view Page() {
  var shows_help = false
  var shows_menu = false

  // A drag ends here, so that it does wherever it began and whatever it's let go over.
  <div
    class="stall dark"
    class.in-day={stall.is_in_day}
    on.keydown={commands.press(event)}
    on.pointerup={play.lift(event.id, :let_go)}
    on.pointercancel={play.lift(event.id, :canceled)}
  >
    <header class="sign">
      <h1>"Picture in a Rolled Chapati"</h1>
      if stall.is_in_day { <DayBar/> }
      <p class="total">"★ {stall.notebook.total_stars()} / {3 * Dish.all.size}"</p>
      <button on.click={@shows_menu = true}><Icon name={icons.book_open}/>"Menu"</button>
      <button
        class="icon"
        aria-label="How to play"
        data-tip="How to play"
        on.click={@shows_help = true}
      >
        <Icon name={icons.circle_question_mark}/>
      </button>
    </header>
    <main>
      if stall.is_closed { <Receipt/> } else { <Counter/> }
    </main>
    if @shows_menu { <MenuBoard on.close={@shows_menu = false}/> }
    if @shows_help { <Help on.close={@shows_help = false}/> }
    <dialog.ConfirmDialog/>
    <toasts.ToastList/>
    <tooltips.Tooltips/>
  </div>
}

// A game in which fillings are laid on a flatbread, so that its slices show a picture.
import icons { Icon }
import widgets/tooltips
import ./board { Board }
import ./commands
import ./help { Help }
import ./result { Result }
import ./slate { Slate }
import ./stall
import ./ticket { Ticket }
import ./tray { Tray }

view Page() {
  var shows_help = false

  <div class="stall dark" on.keydown={commands.press(event)}>
    <header class="sign">
      <h1>"Picture in a Rolled Chapati"</h1>
      <button
        class="icon"
        aria-label="How to play"
        data-tip="How to play"
        on.click={@shows_help = true}
      >
        <Icon name={icons.circle_question_mark}/>
      </button>
    </header>
    <main>
      <Ticket/>
      <Slate/>
      <Board/>
      if stall.phase == :laying { <Tray/> } else { <Result/> }
    </main>
    if @shows_help { <Help on.close={@shows_help = false}/> }
    <tooltips.Tooltips/>
  </div>
}

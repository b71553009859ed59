// A game in which fillings are laid on a flatbread, so that its slices show a picture.
import ./board { Board }
import ./bowls { Bowl }
import ./strip { Filling }
import ./ticket { Ticket }

view Page() {
  <div class="stall dark">
    <header class="sign">
      <h1>"Picture in a Rolled Chapati"</h1>
    </header>
    <main>
      <Ticket/>
      <Board/>
      <div class="tray">
        <div class="bowls">
          for filling in Filling.all { <Bowl filling={filling}/> }
        </div>
      </div>
    </main>
  </div>
}

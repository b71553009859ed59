// The bowls and buttons below the board.
import icons { Icon }
import ./bowls { Bowl }
import ./commands { Command }
import ./state/stall
import ./strip { Filling }
import ./visit { hint_cost }

view Tool(command: Command, icon: icons.Drawing, cost: Int? = none) {
  live label: Text = if cost is some(shillings) {
    "{command.label}, for {shillings} shillings"
  } else {
    command.label
  }

  // A disabled button would drop the focus just as it's pressed for the last time.
  <button
    class="icon"
    class.priced={cost is not none}
    aria-label={@label}
    data-tip={@label}
    aria-disabled={not commands.is_useful(command)}
    on.click={if commands.is_useful(command) { commands.run(command) }}
  >
    <Icon name={icon}/>
    if cost is some(shillings) { "−{shillings}" }
  </button>
}

pub view Tray() {
  <div class="tray">
    <div class="bowls">
      for filling in Filling.all { <Bowl filling={filling}/> }
    </div>
    <div class="tools shaping" role="group" aria-label="The picked strip">
      <Tool command={:left} icon={icons.arrow_left}/>
      <Tool command={:right} icon={icons.arrow_right}/>
      <Tool command={:narrow} icon={icons.fold_horizontal}/>
      <Tool command={:widen} icon={icons.unfold_horizontal}/>
      <Tool command={:turn_left} icon={icons.rotate_ccw}/>
      <Tool command={:turn_right} icon={icons.rotate_cw}/>
      <Tool command={:trim_top} icon={icons.arrow_down_from_line}/>
      <Tool command={:trim_bottom} icon={icons.arrow_up_from_line}/>
      <Tool command={:untrim} icon={icons.move_vertical}/>
      <Tool command={:remove} icon={icons.trash_2}/>
    </div>
    <div class="tools" role="group" aria-label="The chapati">
      <Tool command={:undo} icon={icons.undo_2}/>
      <Tool command={:redo} icon={icons.redo_2}/>
      <Tool command={:clear} icon={icons.eraser}/>
      <Tool
        command={:hint}
        icon={icons.lightbulb}
        cost={if stall.is_in_day { hint_cost } else { none }}
      />
    </div>
    <button
      id="roll"
      class="primary"
      disabled={not commands.is_useful(:roll)}
      on.click={commands.run(:roll)}
    >
      "Roll it!"
    </button>
  </div>
}

// Everything that can be done with a button or a key. One table feeds both, and the help too.
import widgets/shortcuts
import ./bench { Tweak, tweaked }
import ./state/play
import ./state/stall

pub table Command | label: Str            | keys: shortcuts.Keys {
  lay_egg         | "Lay egg"             | "e"
  lay_tomato      | "Lay tomato"          | "t"
  lay_cabbage     | "Lay cabbage"         | "c"
  pick_next       | "Pick the next strip" | "n"
  left            | "Slide left"          | "left"
  right           | "Slide right"         | "right"
  far_left        | "Slide far left"      | "shift+left"
  far_right       | "Slide far right"     | "shift+right"
  narrow          | "Narrower"            | "down"
  widen           | "Wider"               | "up"
  turn_left       | "Turn left"           | ","
  turn_right      | "Turn right"          | "."
  trim_top        | "Trim the top"        | "["
  trim_bottom     | "Trim the bottom"     | "]"
  untrim          | "Full length"         | "f"
  bit_narrower    | "A little narrower"   | "-"
  bit_wider       | "A little wider"      | "="
  top_up          | "Top end up"          | "w"
  top_left        | "Top end left"        | "a"
  top_down        | "Top end down"        | "s"
  top_right       | "Top end right"       | "d"
  bottom_up       | "Bottom end up"       | "i"
  bottom_left     | "Bottom end left"     | "j"
  bottom_down     | "Bottom end down"     | "k"
  bottom_right    | "Bottom end right"    | "l"
  remove          | "Take off"            | "delete"
  put_down        | "Let go of the strip" | "escape"
  undo            | "Undo"                | "mod+z"
  redo            | "Redo"                | "mod+shift+z"
  hint            | "Hint"                | "h"
  roll            | "Roll it"             | "r"
  clear           | "Start over"          | ""
}

table tweak_of(command: Command) -> Tweak? {
  :left         => :slide(-3)
  :right        => :slide(3)
  :far_left     => :slide(-20)
  :far_right    => :slide(20)
  :narrow       => :widen(-4)
  :widen        => :widen(4)
  :turn_left    => :turn(-4)
  :turn_right   => :turn(4)
  :trim_top     => :trim_top
  :trim_bottom  => :trim_bottom
  :untrim       => :untrim
  :bit_narrower => :widen(-2)
  :bit_wider    => :widen(2)
  :top_up       => :nudge(:top, 0, -1)
  :top_left     => :nudge(:top, -1, 0)
  :top_down     => :nudge(:top, 0, 1)
  :top_right    => :nudge(:top, 1, 0)
  :bottom_up    => :nudge(:bottom, 0, -1)
  :bottom_left  => :nudge(:bottom, -1, 0)
  :bottom_down  => :nudge(:bottom, 0, 1)
  :bottom_right => :nudge(:bottom, 1, 0)
  else          => none
}

// Whether the command would do anything now.
pub fn is_useful(command: Command) -> Bool {
  if stall.phase != :laying or stall.is_closed { return false }
  picked = stall.round.bench.picked_strip()
  if tweak_of(command) is some(tweak) {
    return picked is some(strip) and tweaked(strip, tweak) != strip
  }

  match command {
    :lay_egg | :lay_tomato | :lay_cabbage => not stall.round.bench.is_full()
    :pick_next | :clear | :roll => not stall.layout.is_empty()
    :hint => play.has_more_hints
    :undo => stall.round.bench.can_undo()
    :redo => stall.round.bench.can_redo()
    else => picked is not none
  }
}

pub fn run(command: Command) {
  if command == :roll { return play.roll() }
  if command == :hint { return play.give_hint() }
  play.work(bench => match command {
    :lay_egg => bench.lay(:egg)
    :lay_tomato => bench.lay(:tomato)
    :lay_cabbage => bench.lay(:cabbage)
    :pick_next => bench.pick_next()
    :remove => bench.remove_picked()
    :put_down => if bench.is_dragging() { bench.cancel() } else { bench.put_down() }
    :undo => bench.undo()
    :redo => bench.redo()
    :clear => bench.clear()
    else => if tweak_of(command) is some(tweak) { bench.tweak(tweak) }
  })
}

pub fn shortcut_of(command: Command) -> shortcuts.Command<Command> {
  shortcuts.Command { id: command, label: command.label, keys: command.keys }
}

var listener = shortcuts.Listener()

// Keys that would do nothing are left to the browser, so that the arrows can still scroll.
pub fn press(event: KeyEvent) {
  // A Mac's Delete key is a backspace.
  backspace = shortcuts.Command { ..shortcut_of(:remove), keys: "backspace" }
  useful = (Command.all.map(shortcut_of) + [backspace]).filter(shortcut => is_useful(shortcut.id))
  command = @listener.press(event, useful) else return

  // A hint can't be taken back, so a key that's held gives only the one.
  if not (event.repeat and command == :hint) { run(command) }
}

// One list of commands feeds the buttons, the keys and the help, so that they can't disagree.
import widgets/shortcuts
import ../rules/moves { Move, turn_step }
import ./hand
import ./hinting
import ./play

const slide_step = 25

pub table Command | label: Str                  | keys: Str {
  turn_left       | "Turn left"                 | "q"
  turn_right      | "Turn right"                | "e"
  flip            | "Flip"                      | "f"
  turn_over       | "Turn over cluster"         | "c"
  take_cluster    | "Select the whole cluster"  | "g"
  slide_left      | "Slide left"                | "left"
  slide_right     | "Slide right"               | "right"
  slide_up        | "Slide up"                  | "up"
  slide_down      | "Slide down"                | "down"
  let_go          | "Let go, or close the hint" | "escape"
  undo            | "Undo"                      | "mod+z"
  redo            | "Redo"                      | "mod+shift+z"
  hint            | "Hint"                      | "h"
}

pub fn Command.shortcut(self) -> shortcuts.Command<Command> {
  shortcuts.Command { id: self, label: @label, keys: @keys }
}

pub fn is_available(command: Command) -> Bool {
  match command {
    :turn_over | :take_cluster => hand.selected_cluster is not none and not hand.is_dragging
    :undo => play.game.can_undo() and not hand.is_dragging
    :redo => play.game.can_redo() and not hand.is_dragging
    :hint => not play.found.is_empty() and not hand.is_dragging
    :let_go => hand.selected is not none or hinting.is_advising
    else => hand.selected is not none
  }
}

pub fn run(command: Command) {
  match command {
    :turn_left => nudge(:turn(-turn_step))
    :turn_right => nudge(:turn(turn_step))
    :flip => play.flip(hand.selected else return)
    :turn_over => play.flip(hand.selected_cluster else return)
    :take_cluster => hand.select(hand.selected_cluster)
    :slide_left => nudge(:slide(-slide_step, 0))
    :slide_right => nudge(:slide(slide_step, 0))
    :slide_up => nudge(:slide(0, -slide_step))
    :slide_down => nudge(:slide(0, slide_step))
    :let_go => let_go()
    :undo => play.undo()
    :redo => play.redo()
    :hint => hinting.show_or_take()
  }
}

fn nudge(move: Move) { play.nudge(hand.selected else return, move) }

// Escape puts away one thing at a time.
fn let_go() {
  if hand.held is not none {
    hand.put_back()
  } else if hinting.is_advising {
    hinting.close()
  } else {
    hand.select(none)
  }
}

var listener = shortcuts.Listener()

// A key that can't do anything just now is left to the browser, so the arrows can still scroll.
pub fn press_key(event: KeyEvent) {
  available =
    Command.all.filter(command => is_available(command)).map(command => command.shortcut())
  if @listener.press(event, available) is some(command) { run(command) }
}

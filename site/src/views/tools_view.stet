// The buttons under the board, and the way to pick a panel without a pointer.
import icons { Drawing, Icon }
import ../rules/names
import ../state/commands { Command }
import ../state/hand
import ../state/play

pub view ToolsView() {
  <div class="tools">
    <div role="group" aria-label="Moves">
      <Tool command={:turn_left} icon={icons.rotate_ccw}/>
      <Tool command={:turn_right} icon={icons.rotate_cw}/>
      <Tool command={:flip} icon={icons.flip_vertical_2}>"Flip"</Tool>
      if not play.hanging.is_empty() {
        <Tool command={:turn_over} icon={icons.boxes}>
          <span class="long">"Turn over "</span>"cluster"
        </Tool>
      }
    </div>
    <div role="group" aria-label="Second thoughts">
      <Tool command={:undo} icon={icons.undo_2}/>
      <Tool command={:redo} icon={icons.redo_2}/>
      <Tool command={:hint} icon={icons.lightbulb}>{label(:hint)}</Tool>
    </div>
  </div>
}

view Tool(command: Command, icon: Drawing, children: view()) {
  <button
    class="tool-{command.name}"
    class.offering={is_offering(command)}
    aria-label={label(command)}
    data-tip={tip(command)}
    data-tip-keys={if command.keys.size == 1 { some(command.keys.upper_ascii()) } else { none }}
    disabled={not commands.is_available(command)}
    on.click={commands.run(command)}
  >
    <Icon name={icon}/>
    <span>children()</span>
  </button>
}

fn is_offering(command: Command) -> Bool { command is :hint and play.game.offer is not none }

fn label(command: Command) -> Text {
  if is_offering(command) { "Take hint" } else { command.label }
}

fn tip(command: Command) -> Text {
  match command {
    :flip => "Reverse the order of its sockets"
    :turn_over => "Swap the two cords that it hangs by"
    :hint if is_offering(command) => "Play the move that's outlined"
    :hint => "Show a move that leaves fewer tangles, and the flips needed"
    else => command.label
  }
}

// These buttons aren't seen. Tab goes through them, and the ring shows which one has the focus.
pub view PanelPicker() {
  <div class="sr-only" role="group" aria-label="Panels">
    for panel in 0..play.shown.panels.size {
      <button on.focus={hand.select(:panel(panel))} on.click={hand.select(:panel(panel))}>
        "Panel {names.panel_letter(panel)}, {tangled_cords(panel).with_noun("cord", "cords")} tangled"
      </button>
    }
  </div>
}

fn tangled_cords(panel: Size) -> Int {
  List
    .filled_by(play.heard.size, i => i)
    .count(i => play.shown.cords[i].joins(panel) and play.heard[i] is :garbled(_))
}

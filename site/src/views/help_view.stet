// The rules and the controls, and the switch for the sound.
import icons { Icon }
import widgets/dialog
import widgets/shortcuts
import ../state/commands { Command }
import ../state/sound

pub view DeskButtons() {
  var shows_help = false

  <div class="buttons">
    <button class="ghost" aria-label="How to play" on.click={@shows_help = true}>
      <Icon name={icons.circle_question_mark}/>
      <span>"How to play"</span>
    </button>
    <button
      class="ghost"
      aria-label="Sound"
      aria-pressed={not sound.is_muted}
      on.click={sound.toggle()}
    >
      <Icon name={if sound.is_muted { icons.volume_x } else { icons.volume_2 }}/>
      <span>"Sound"</span>
    </button>
  </div>
  if @shows_help { <Help on.close={@shows_help = false}/> }
}

view Help(on.close) {
  <dialog.Dialog class="help" aria-label="How to play" on.close={on.close()}>
    <header>
      <h2>"How to play"</h2>
      <button class="primary" on.click={on.close()}>"Back to the board"</button>
    </header>
    <div class="pages">
      <div>
        <p>
          "Lay out the panels so that no cord touches another, and none runs across a panel, even its own. "
          "Every board can be cleared, and any clear layout wins."
        </p>
        <dl class="moves">
          <dt>"Slide"</dt>
          <dd>"Drag a panel."</dd>
          <dt>"Turn"</dt>
          <dd>"Pick a panel and drag its ring, or roll the wheel over it."</dd>
          <dt>"Flip"</dt>
          <dd>
            "Double-click or double-tap a panel. "
            "Its sockets count clockwise on the pale side, and anticlockwise on the dark side. "
            "Either side may be the right one."
          </dd>
          <dt>"Turn over a cluster"</dt>
          <dd>
            "Panels with halos of one color hang from the rest by just two cords. "
            "Turning them over swaps those cords' places. Drag a halo to move them together."
          </dd>
          <dt>"Hint"</dt>
          <dd>
            "Hint outlines a move that leaves fewer tangles, and Take hint plays it. "
            "It also marks in blue the fewest panels that must be flipped, though straight cords may need more. "
            "A hint counts as soon as it's shown, and that game sets no best score."
          </dd>
          <dt>"Start over"</dt>
          <dd>
            "Start over gives the board as it was dealt. "
            "Undo brings back your layout, with its moves and hints, until you reload or change boards. "
            "Redo starts over again."
          </dd>
        </dl>
      </div>
      <div>
        <p>"With a keyboard, Tab picks a panel."</p>
        <shortcuts.Sheet commands={Command.all.map(command => command.shortcut())}/>
      </div>
    </div>
  </dialog.Dialog>
}

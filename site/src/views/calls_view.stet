// The calls that are on the board, as the operator hears them.
import ../rules/names
import ../state/listening
import ../state/play

pub view CallsView() {
  live clear = play.heard.count(heard => heard is :clear(_))

  // Beside the board, the list scrolls to a call as it clears. Under the board, that would scroll
  // the whole page, so the earpiece shows the call instead.
  task follow_newest {
    restart on listening.newest

    cord = listening.newest else return
    if Window.matches_media("(min-width: 1021px)") { Window.scroll_into_view("call-{cord}") }
  }

  <section class="calls" aria-label="Calls">
    <header>
      <h2>"On the line"</h2>
      <p id="clear-count">"{@clear} of {play.heard.size} clear"</p>
    </header>
    <ol
      key={play.job}
      tabindex="0"
      aria-label="Chatter"
      on.pointerleave={listening.trace_cord(none)}
      on.keydown={keep_arrows(event)}
    >
      for cord in 0..play.heard.size {
        <li id="call-{cord}" on.pointerenter={listening.trace_cord(cord)}>
          <CallView cord={cord}/>
        </li>
      }
    </ol>
  </section>
}

// In the list, the arrows scroll, and don't slide the panel that's picked.
fn keep_arrows(event: KeyEvent) {
  if event.key.starts_with("Arrow") { event.stop_propagation() }
}

pub view Earpiece() {
  <div class="earpiece" aria-live="polite">
    if listening.newest is some(cord) { <CallView cord={cord}/> }
  </div>
}

view CallView(cord: Size) {
  heard = play.heard.get(cord) else return
  is_clear = heard is :clear(_)
  call = heard.call()
  ends = play.shown.cords[cord]

  <div
    class="call"
    class.clear={is_clear}
    class.picked={listening.is_picked_out(cord)}
    style.--hue={names.cord_hue(cord)}
  >
    <h3>
      <span class="parties">"{call.caller} to {call.callee}"</span>
      <span class="ends">
        "{names.panel_letter(ends.from.panel)}–{names.panel_letter(ends.to.panel)}"
      </span>
    </h3>
    if not is_clear { <span class="sr-only">"Only static."</span> }
    <div aria-hidden={not is_clear}>
      <p class="says">{call.says}</p>
      <p class="reply">{call.reply}</p>
    </div>
  </div>
}

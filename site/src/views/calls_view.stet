// The calls that are on the board, as the operator hears them.
import page
import ../rules/names
import ../state/listening
import ../state/play

pub view CallsView() {
  live clear = play.heard.count(heard => heard is :clear(_))

  // Beside the board, the list scrolls to a call as it clears. Under the board it has no box of
  // its own to scroll in, so the earpiece shows the call instead.
  task follow_newest {
    restart on listening.newest

    cord = listening.newest else return
    await next_draw()
    scroll_list_to(cord)
  }

  <section class="calls" aria-label="Calls">
    <header>
      <h2>"On the line"</h2>
      <p id="clear-count">"{@clear} of {play.heard.size} clear"</p>
    </header>
    <ol
      id="chatter"
      key={play.job}
      tabindex="0"
      aria-label="Chatter"
      on.pointerleave={listening.trace_cord(none)}
      on.keydown={keep_arrows(event)}
    >
      for cord in 0..play.heard.size {
        <li id="call-{cord}" on.pointerenter={listening.trace_cord(cord)}>
          <CallView cord={cord}/>
        </li>
      }
    </ol>
  </section>
}

// Scrolls the list, and nothing round it, only as far as it takes to show the call.
fn scroll_list_to(cord: Size) {
  list = page.rect("#chatter") else return
  first = page.rect("#call-0") else return
  call = page.rect("#call-{cord}") else return
  top = call.y - first.y
  scrolled = min(max(list.y - first.y, top + call.height - list.height), top)
  Window.scroll("chatter", 0, scrolled.round().to_int() else panic("a place is a finite number"))
}

// In the list, the arrows scroll, and don't slide the panel that's picked.
fn keep_arrows(event: KeyEvent) {
  if event.key.starts_with("Arrow") { event.stop_propagation() }
}

pub view Earpiece() {
  <div class="earpiece" aria-live="polite">
    if listening.newest is some(cord) { <CallView cord={cord}/> }
  </div>
}

view CallView(cord: Size) {
  heard = play.heard.get(cord) else return
  is_clear = heard is :clear(_)
  call = heard.call()
  ends = play.shown.cords[cord]

  <div
    class="call"
    class.clear={is_clear}
    class.picked={listening.is_picked_out(cord)}
    style.--hue={names.cord_hue(cord)}
  >
    <h3>
      <span class="parties">"{call.caller} to {call.callee}"</span>
      <span class="ends">
        "{names.panel_letter(ends.from.panel)}–{names.panel_letter(ends.to.panel)}"
      </span>
    </h3>
    if not is_clear { <span class="sr-only">"Only static."</span> }
    <div aria-hidden={not is_clear}>
      <p class="says">{call.says}</p>
      <p class="reply">{call.reply}</p>
    </div>
  </div>
}

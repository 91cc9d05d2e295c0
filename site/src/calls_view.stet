// The calls that are on the board, as the operator hears them.
import ./board { Cord }
import ./chatter { Heard }
import ./names
import ./play

pub view CallsView() {
  live clear = play.heard.count(heard => heard is :clear(_))

  <section class="calls" aria-label="Calls">
    <header>
      <h2>"On the line"</h2>
      <p id="clear-count">"{@clear} of {play.heard.size} clear"</p>
    </header>
    <ol tabindex="0" aria-label="Chatter">
      for i, heard in play.heard key i {
        <CallView position={i} cord={play.shown.cords[i]} heard={heard}/>
      }
    </ol>
  </section>
}

view CallView(position: Size, cord: Cord, heard: Heard) {
  is_clear = heard is :clear(_)
  call = heard.call()

  <li class="call" class.clear={is_clear} style.--hue={names.cord_hue(position)}>
    <h3>
      <span class="parties">"{call.caller} to {call.callee}"</span>
      <span class="ends">
        "{names.panel_letter(cord.from.panel)}–{names.panel_letter(cord.to.panel)}"
      </span>
    </h3>
    if not is_clear { <span class="sr-only">"Only static."</span> }
    <div aria-hidden={not is_clear}>
      <p class="says">{call.says}</p>
      <p class="reply">{call.reply}</p>
    </div>
  </li>
}

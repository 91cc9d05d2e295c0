// The switchboard itself.
import ../rules/gesture
import ../rules/panel { board_size }
import ../rules/scene
import ../state/events { pointer_of }
import ../state/glide
import ../state/hand
import ../state/hinting
import ../state/listening
import ../state/play
import ./cord_view { CordView, CrossingMark, OverrunMark }
import ./handles_view { HaloView, RingView }
import ./hint_view { FlipMark, OfferMarks }
import ./panel_view { PanelView }

pub view BoardView() {
  <div class="cabinet" class.won={play.is_won}>
    <svg
      id="board"
      class.gliding={glide.is_gliding}
      class.tracing={listening.traced is not none}
      class.holding={hand.held is not none}
      viewBox="0 0 {board_size} {board_size}"
      role="img"
      aria-label="The switchboard"
      on.pointerdown={if event.button == 0 { hand.press(pointer_of(event)) }}
      on.pointermove={hand.drag_to(pointer_of(event))}
      on.pointerup={hand.release(pointer_of(event))}
      on.pointercancel={hand.cancel(event.id)}
      on.lostpointercapture={hand.cancel(event.id)}
      on.dblclick={hand.double_click(pointer_of(event).point)}
    >
      <Paints/>
      for i, cluster in play.hanging key i {
        <HaloView cluster={cluster} number={i + 1} outlines={play.outlines}/>
      }
      for panel in gesture.stacking(play.shown, hand.selected) {
        <PanelView panel={panel} outline={play.outlines[panel]} cluster={cluster_number(panel)}/>
      }
      for tangle in play.found key "{tangle}" {
        if tangle is :overrun(_, _) { <OverrunMark site={scene.site_of(tangle, play.shown)}/> }
      }
      for i, cord in play.shown.cords key i {
        (from, to) = scene.ends(play.outlines, cord)
        <CordView
          cord={i}
          from={from}
          to={to}
          is_clear={play.heard[i] is :clear(_)}
          is_picked_out={listening.is_picked_out(i)}
        />
      }
      for tangle in play.found key "{tangle}" {
        if tangle is :crossing(_, _) { <CrossingMark at={scene.site_of(tangle, play.shown).0}/> }
      }
      if play.game.offer is some(offer) { <OfferMarks offer={offer}/> }
      for panel in hinting.advice else [] {
        <FlipMark panel={panel} outline={play.outlines[panel]}/>
      }
      if hand.selected is some(piece) { <RingView piece={piece}/> }
    </svg>
    if play.is_won { <p class="plaque" role="status">"All lines clear"</p> }
  </div>
}

fn cluster_number(panel: Size) -> Size {
  play.hanging.find_where(cluster => cluster.members.has(panel)).map(i => i + 1) else 0
}

view Paints() {
  <defs>
    <linearGradient id="brass" x2="1" y2="1">
      <stop offset="0" stop-color="#f6dd94"/>
      <stop offset="0.5" stop-color="#c4983f"/>
      <stop offset="1" stop-color="#8a6424"/>
    </linearGradient>
    <linearGradient id="sheen" x2="0.7" y2="1">
      <stop offset="0" stop-color="#ffffff38"/>
      <stop offset="0.5" stop-color="#ffffff00"/>
      <stop offset="1" stop-color="#00000026"/>
    </linearGradient>
    <radialGradient id="flare">
      <stop offset="0.3" stop-color="#ff4a2eb3"/>
      <stop offset="1" stop-color="#ff4a2e00"/>
    </radialGradient>
  </defs>
}

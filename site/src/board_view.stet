// The switchboard itself.
import ./cord_view { CordView, CrossingMark, OverrunMark }
import ./panel { board_size }
import ./panel_view { PanelView }
import ./play
import ./scene

pub view BoardView() {
  live outlines = scene.outlines(play.shown)

  <div class="cabinet">
    <svg id="board" viewBox="0 0 {board_size} {board_size}" role="img" aria-label="The switchboard">
      <Paints/>
      <rect width={board_size} height={board_size} fill="url(#holes)"/>
      for panel, outline in @outlines key panel {
        <PanelView panel={panel} outline={outline} cluster={cluster_number(panel)}/>
      }
      for tangle in play.found key "{tangle}" {
        if tangle is :overrun(_, _) { <OverrunMark site={scene.site_of(tangle, play.shown)}/> }
      }
      for i, cord in play.shown.cords key i {
        <CordView
          cord={i}
          from={scene.socket(@outlines, cord.from)}
          to={scene.socket(@outlines, cord.to)}
          is_clear={play.heard[i] is :clear(_)}
        />
      }
      for tangle in play.found key "{tangle}" {
        if tangle is :crossing(_, _) { <CrossingMark at={scene.site_of(tangle, play.shown).0}/> }
      }
    </svg>
  </div>
}

fn cluster_number(panel: Size) -> Size {
  play.hanging.find_where(cluster => cluster.members.has(panel)).map(i => i + 1) else 0
}

view Paints() {
  <defs>
    <pattern id="holes" width="80" height="80" patternUnits="userSpaceOnUse">
      <circle cx="40" cy="42" r="7" fill="#ffffff0d"/>
      <circle cx="40" cy="40" r="6" fill="#00000059"/>
    </pattern>
    <linearGradient id="brass" x2="1" y2="1">
      <stop offset="0" stop-color="#f6dd94"/>
      <stop offset="0.5" stop-color="#c4983f"/>
      <stop offset="1" stop-color="#8a6424"/>
    </linearGradient>
    <linearGradient id="sheen" x2="0.7" y2="1">
      <stop offset="0" stop-color="#ffffff38"/>
      <stop offset="0.5" stop-color="#ffffff00"/>
      <stop offset="1" stop-color="#00000026"/>
    </linearGradient>
    <radialGradient id="flare">
      <stop offset="0.3" stop-color="#ff4a2eb3"/>
      <stop offset="1" stop-color="#ff4a2e00"/>
    </radialGradient>
  </defs>
}

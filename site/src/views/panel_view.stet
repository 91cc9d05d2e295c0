// One jack panel. Its front is ivory and its back is slate, so that a flip is plain to see.
import ../rules/names
import ../rules/scene { Outline, points }

// `cluster` numbers the cluster that the panel is in, from 1, or is 0.
pub view PanelView(panel: Size, outline: Outline, cluster: Size) {
  center = outline.center

  <g
    class="panel cluster-{cluster}"
    class.back={outline.shows_back()}
    data-panel={names.panel_letter(panel)}
  >
    <polygon class="shadow" points={points(outline.corners)}/>
    <polygon class="rim" points={points(outline.corners)}/>
    <polygon class="face" points={points(outline.shrunk(0.88))}/>
    <polygon class="sheen" points={points(outline.shrunk(0.88))}/>
    for side, corner in outline.corners key side {
      screw = corner.step_toward(center, 27.0)
      socket = outline.socket(side)
      number = socket.step_toward(center, 36.0)
      <circle class="screw" cx={screw.x} cy={screw.y} r="5"/>
      <circle class="socket" cx={socket.x} cy={socket.y} r="14"/>
      <text class="side" x={number.x} y={number.y}>{side + 1}</text>
    }
    <text class="letter" x={center.x} y={center.y}>{names.panel_letter(panel)}</text>
  </g>
}

// The cords, and the marks that show where they're tangled.
import ../rules/names
import ../rules/scene { Spot, points }

const plug_length = 42.0

pub view CordView(cord: Size, from: Spot, to: Spot, is_clear: Bool, is_picked_out: Bool) {
  line = points([from, to])

  <g
    class="cord"
    class.clear={is_clear}
    class.picked={is_picked_out}
    data-cord={cord}
    style.--hue={names.cord_hue(cord)}
  >
    <polyline class="glow" points={line}/>
    <polyline class="casing" points={line}/>
    <polyline class="cloth" points={line}/>
    <polyline class="weave" points={line}/>
    if is_clear { <polyline class="voice" points={line}/> }
    <Plug at={from} toward={to}/>
    <Plug at={to} toward={from}/>
  </g>
}

view Plug(at: Spot, toward: Spot) {
  <polyline class="sleeve" points={points([at, at.step_toward(toward, plug_length)])}/>
  <polyline class="shank" points={points([at, at.step_toward(toward, plug_length - 8.0)])}/>
  <circle class="lamp" cx={at.x} cy={at.y} r="10"/>
}

// This goes under the cords, so that each keeps its color where it runs across a panel.
pub view OverrunMark(site: (Spot, Spot)) {
  <polyline class="overrun" points={scene.line_points(site)}/>
}

pub view CrossingMark(at: Spot) {
  <g class="crossing" transform="translate({at.x.round()} {at.y.round()})">
    <circle r="40" fill="url(#flare)"/>
    <path d="M0-25 5-11 18-18 11-5 25 0 11 5 18 18 5 11 0 25-5 11-18 18-11 5-25 0-11-5-18-18-5-11Z"/>
  </g>
}

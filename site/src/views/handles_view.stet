// The things to take hold of, besides the panels: a cluster's halo, and the ring for turning.
import ../rules/clusters { Cluster }
import ../rules/gesture
import ../rules/moves { Piece }
import ../rules/scene { Outline }
import ../state/hand
import ../state/play

pub view HaloView(cluster: Cluster, number: Size, outlines: [Outline]) {
  is_selected = hand.selected is some(piece) and cluster.members.any(member => piece.holds(member))

  <g class="halo halo-{number}" class.selected={is_selected}>
    for member in cluster.members {
      center = outlines[member].center
      <circle
        cx={center.x}
        cy={center.y}
        r={F64(play.shown.panels[member].radius) + gesture.halo_width}
      />
    }

    // The two cords that it hangs by are picked out.
    for i, cord in play.shown.cords key i {
      if clusters.leaves(cord, cluster.members) {
        <polyline points={scene.line_points(scene.ends(outlines, cord))}/>
      }
    }
  </g>
}

pub view RingView(piece: Piece) {
  center = piece.center(play.shown)
  radius = gesture.ring_radius(piece, play.shown).round()

  // The knobs go round with the piece.
  turn = play.shown.panels[piece.first_panel()].pose.turn

  <g class="ring" transform="translate({center.x} {center.y}) rotate({turn})">
    <circle class="band" r={radius}/>
    <circle class="knurl" r={radius} pathLength="360"/>
    for angle in [0, 120, 240] {
      <g transform="rotate({angle}) translate({radius} 0)">
        <circle class="knob" r="27"/>
        <path d="M-10-7 0-17 10-7M-10 7 0 17 10 7"/>
      </g>
    }
  </g>
}

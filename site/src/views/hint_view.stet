// A hint, in words and on the board.
import ../rules/names
import ../rules/offer { Offer }
import ../rules/scene { points }
import ../state/play

// The status is on the page even while it's empty, so that a screen reader hears what appears in
// it.
pub view HintView() {
  <div class="hint" class.open={play.game.offer is not none}>
    <div role="status" aria-label="Offer and advice">
      if play.game.offer is some(offer) { <p id="offer">{offer.sentence()}</p> }
    </div>
  </div>
}

// The cords are drawn too, since a panel may have the same outline after a turn or a flip.
pub view OfferMarks(offer: Offer) {
  outlines = scene.outlines(offer.after)
  moved = offer.moved()

  <g class="offer">
    for i, cord in offer.after.cords key i {
      if moved.any(panel => cord.joins(panel)) {
        <polyline
          points={points([scene.socket(outlines, cord.from), scene.socket(outlines, cord.to)])}
        />
      }
    }
    for panel in moved {
      outline = outlines[panel]
      <g data-outline={names.panel_letter(panel)}>
        <polygon points={points(outline.corners)}/>
        <text x={outline.center.x} y={outline.center.y}>{names.panel_letter(panel)}</text>
      </g>
    }
  </g>
}

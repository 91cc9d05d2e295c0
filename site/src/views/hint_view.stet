// A hint, in words and on the board.
import icons { Icon }
import ../rules/flips
import ../rules/names
import ../rules/offer { Offer }
import ../rules/scene { Outline, points }
import ../state/hinting
import ../state/play

// The status is on the page even while it's empty, so that a screen reader hears what appears in
// it.
pub view HintView() {
  <div class="hint" class.open={hinting.is_advising}>
    <div role="status" aria-label="Offer and advice">
      if play.game.offer is some(offer) { <p id="offer">{offer.sentence()}</p> }
      if hinting.advice is some(panels) {
        <p id="advice" class.marking={not panels.is_empty()}>{flips.advice(panels)}</p>
      }
    </div>
    if hinting.is_advising {
      <button class="ghost icon" aria-label="Close hint" on.click={hinting.close()}>
        <Icon name={icons.x}/>
      </button>
    }
  </div>
}

// The cords are drawn too, since a panel may have the same outline after a turn or a flip.
pub view OfferMarks(offer: Offer) {
  outlines = scene.outlines(offer.after)
  moved = offer.moved()

  <g class="offer">
    for i, cord in offer.after.cords key i {
      if moved.any(panel => cord.joins(panel)) {
        <polyline points={scene.line_points(scene.ends(outlines, cord))}/>
      }
    }
    for panel in moved {
      outline = outlines[panel]
      <g data-outline={names.panel_letter(panel)}>
        <polygon points={points(outline.corners)}/>
        <text x={outline.center.x} y={outline.center.y}>{names.panel_letter(panel)}</text>
      </g>
    }
  </g>
}

// This marks a panel that the advice names, with a rim and a tag that has a two-way arrow.
pub view FlipMark(panel: Size, outline: Outline) {
  top = outline.corners.min_by(corner => corner.y) else return

  <g class="flip-mark" data-advised={names.panel_letter(panel)}>
    <polygon points={points(outline.shrunk(1.1))}/>
    <g transform="translate({top.x.round()} {max(top.y.round(), 50.0)})">
      <circle r="46"/>
      <path d="M-26 0H26M-12-15-27 0-12 15M12-15 27 0 12 15"/>
    </g>
  </g>
}

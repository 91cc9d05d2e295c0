// The count of tangles, with a dial whose needle falls as they're cleared.
import ../state/play

const needle_sweep = 130.0

pub view MeterView() {
  live crossings = play.found.count(tangle => tangle is :crossing(_, _))
  live overruns = play.found.size - @crossings

  <section class="meter" class.clear={play.found.is_empty()} aria-label="Score">
    <Dial tangles={play.found.size}/>
    <p id="tangle-count" role="status">
      <strong>{play.found.size}</strong>
      if play.found.size == 1 { " tangle" } else { " tangles" }
    </p>
    <ul>
      <li><i class="spark"></i>{@crossings.with_noun("crossing", "crossings")}</li>
      <li><i class="scorch"></i>"{@overruns} across a panel"</li>
    </ul>
    <p id="effort">
      {play.game.move_count.with_noun("move", "moves")}
      if play.game.hint_count > 0 { ", {play.game.hint_count.with_noun("hint", "hints")}" }
    </p>
  </section>
}

// The scale is crowded toward the top, so that the last few tangles move the needle the most.
view Dial(tangles: Size) {
  angle = needle_sweep * (F64(tangles) / F64(tangles + 8) - 0.5)

  <svg viewBox="-100 -100 200 112" aria-hidden="true">
    <path class="dial" d="M-96 8V0A96 96 0 0 1 96 0V8Z"/>
    <path class="quiet" d="M-70.7-33A78 78 0 0 1-65.4-42.5"/>
    <path class="noisy" d="M-63.9-44.7A78 78 0 0 1 70.7-33"/>
    <text y="-34">"STATIC"</text>
    <path class="needle" d="M-3 0 0-84 3 0Z" style.rotate="{angle}deg"/>
    <circle r="8"/>
  </svg>
}

// A hint is an offer, which the game holds, and advice on flips, which opens with it and outlasts
// it.
import ../rules/flips
import ./play

pub var is_advising = false

// The fewest panels that must be flipped.
pub live advice: List<Size>? = if @is_advising { flips.needed(play.game.board) } else { none }

// The first press shows an offer, and the second takes it.
pub fn show_or_take() {
  if play.game.offer is none {
    open_advice()
    play.show_hint()
  } else {
    play.take_hint()
  }
}

pub fn open_advice() { @is_advising = true }

pub fn close_advice() { @is_advising = false }

// Puts both the offer and the advice away.
pub fn close() {
  play.withdraw_offer()
  close_advice()
}

// Follows what other tabs do, so that the next move here doesn't save over it.
import ./hinting
import ./play
import ./saving

// Takes in what another tab has done to this board, or the overtime board that it dealt in its
// place. This saves nothing, since the other tab may have moved again by now.
pub fn catch_up() {
  // The moves that couldn't be saved are nowhere else.
  if saving.has_failed { return }
  book = saving.logbook
  job = if play.job is :overtime(_, _) { book.overtime() else play.job } else { play.job }
  entry = book.entry(job) else return
  if job != play.job {
    play.load(job)
  } else if not play.count_hints_of(entry.standing) {
    follow_step()
  }
}

// The advice outlasts another tab's move or Undo, but not its win or its fresh start.
//
// A save says how the game stands, and not which step led there, so a fresh start has to be told by
// the count of hints. Only Start over, or a Redo of one, lowers that. While the advice is open, a
// hint is on the count, so Start over is seen. But a Redo may put no hint away. It then looks
// just like an Undo, and the advice stays open.
fn follow_step() {
  (was_advising, hints_before) = (hinting.is_advising, play.game.hint_count)
  play.load(play.job)
  is_fresh_start = play.game.hint_count < hints_before
  if was_advising and not is_fresh_start and not play.is_won { hinting.open_advice() }
}

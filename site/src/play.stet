// The game that's on the page.
import ./chatter
import ./clusters
import ./game { Game }
import ./shifts { Shift }
import ./tangles

pub var shift = Shift.ten_oclock
pub var game = Game(Shift.ten_oclock.deal())

// This changes only with the puzzle, so what's worked out from the wiring isn't redone at each
// move.
live start = @game.puzzle.start
pub live hanging = clusters.find(@start)
live calls = @shift.calls()

pub live shown = @game.board
pub live found = tangles.find(@shown)
pub live heard = List.filled_by(@shown.cords.size, i => chatter.listen(@calls[i], i, @found))

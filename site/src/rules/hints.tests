import random
import ../boards/puzzle { Puzzle }
import ../boards/shifts { Shift }
import ./moves { Move, Piece }

fn offer_for(board: Board, puzzle: Puzzle) -> Offer {
  suggest(board, puzzle.solution) else panic("the board is clear")
}

fn after_move(board: Board, piece: Piece, move: Move) -> Board {
  arranged(board, moves.poses_after(board, piece, move))
}

fn mirrored(board: Board) -> Board {
  arranged(board, board.poses().map(pose => pose.flipped().moved_to(2000 - pose.x, pose.y)))
}

fn moves_one_piece(offer: Offer) -> Bool {
  offer.moved().size == 1 or clusters.find(offer.before).any(it => it.members == offer.moved())
}

// Every simple change, made by the player's own moves.
fn simple_changes(board: Board) -> List<Board> {
  var changes = clusters.find(board).map(it => after_move(board, :cluster(it), :flip))
  for panel in board.numbers() {
    for face in [copy board, after_move(board, :panel(panel), :flip)] {
      for step in 0..24 {
        changes.push(after_move(face, :panel(panel), :turn(15 * step)))
      }
    }
  }

  changes
}

// Checks an offer against the ticket's rules, with none of the search's shortcuts.
fn expect_fair(offer: Offer) {
  (before, after) = (offer.before, offer.after)
  expect tangles.find(after).size == offer.tangles_left < tangles.find(before).size
  expect flips.needed(after).size <= flips.needed(before).size
  for change in simple_changes(before) {
    if tangles.find(change).size > offer.tangles_left and moves_one_piece(offer) { continue }
    simple = Offer.check(before, change.poses()) else continue
    expect moves_one_piece(offer) and offer.tangles_left <= simple.tangles_left
  }
}

test "one turn from the mirror image of the dealer's layout, the offer is that turn" {
  puzzle = Shift.first_light.deal()
  board = after_move(mirrored(puzzle.solution), :panel(0), :turn(120))
  expect tangles.find(board).size == 4
  expect offer_for(board, puzzle).sentence()
    == "Turn A as outlined, with no flip, to leave 0 tangles."
}

test "whichever simple change tangles a clear layout, the offer wins with one piece" {
  set_time_limit(120s)
  puzzle = each(Shift.closing_time, Shift.small_hours, Shift.first_light).deal()
  changes = simple_changes(mirrored(puzzle.solution))
  var rng = random.new(1)
  for board in changes[..2] + rng.sample(changes, 15) {
    offer = suggest(board, puzzle.solution) else continue
    expect offer.tangles_left == 0 and moves_one_piece(offer)
  }
}

test "a cluster is turned over when nothing less would win" {
  puzzle = Shift.dead_of_night.deal()
  cluster = clusters.find(puzzle.solution)[0]
  offer = offer_for(after_move(puzzle.solution, :cluster(cluster), :flip), puzzle)
  expect offer.tangles_left == 0 and offer.flipped() == cluster.members
}

test "a panel that's only out of place is moved to a better one" {
  puzzle = Shift.first_light.deal()
  board = after_move(puzzle.solution, :panel(9), :slide(900, -900))
  offer = offer_for(board, puzzle)
  expect offer.moved() == [9] and offer.tangles_left == 0
}

test "a whole cluster is moved to a better place when no change to one panel helps" {
  puzzle = Shift.dead_of_night.deal()
  cluster = clusters.find(puzzle.solution)[0]
  board = after_move(puzzle.solution, :cluster(cluster), :turn(90))
  expect panel_changes(board).is_empty()
  expect offer_for(board, puzzle).sentence()
    == "Move A, B, C and D as outlined, with no flip, to leave 0 tangles."
}

test "a clear board has no offer" {
  solution = each(Shift.all).deal().solution
  expect suggest(solution, solution) is none and suggest(mirrored(solution), solution) is none
}

test "any tangled layout has a fair offer, and always the same one" (seed: u32) {
  set_time_limit(120s)
  var rng = random.new(seed)
  puzzle = Shift.all[rng.below(6)].deal()

  // The panels may be heaped together, or spread over the whole board and pressed to its edges.
  spread = [0, 100, 500, 1200][rng.below(4)]
  board = arranged(puzzle.start, puzzle.start.poses().map(it => {
    face = if rng.chance(0.5) { it } else { it.flipped() }
    face.turned(rng.below(360))
      .moved_to(1000 + rng.between(-spread, spread), 1000 + rng.between(-spread, spread))
  }))

  offer = suggest(board, puzzle.solution) else return
  expect_fair(offer)
  expect offer_for(board, puzzle).after == offer.after
}

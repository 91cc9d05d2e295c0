import random { Rng }
import ../boards/jobs { Job }
import ../boards/puzzle { Puzzle }
import ../boards/shifts { Shift }
import ./moves { Move, Piece }

fn offer_for(board: Board, puzzle: Puzzle) -> Offer {
  suggest(board, puzzle.solution) else panic("the board is clear")
}

fn after_move(board: Board, piece: Piece, move: Move) -> Board {
  board.arranged(moves.poses_after(board, piece, move))
}

fn mirrored(board: Board) -> Board {
  board.arranged(board.poses().map(pose => pose.flipped().moved_to(2000 - pose.x, pose.y)))
}

fn moves_a_cluster(offer: Offer) -> Bool {
  clusters.find(offer.before).any(it => it.members == offer.moved())
}

fn moves_one_piece(offer: Offer) -> Bool { offer.moved().size == 1 or moves_a_cluster(offer) }

// Every simple change, made by the player's own moves.
fn simple_changes(board: Board) -> List<Board> {
  var changes = clusters.find(board).map(it => after_move(board, :cluster(it), :flip))
  for panel in board.numbers() {
    for face in [copy board, after_move(board, :panel(panel), :flip)] {
      for step in 0..24 {
        changes.push(after_move(face, :panel(panel), :turn(15 * step)))
      }
    }
  }

  changes
}

// Checks an offer against the rules in README.md, with none of the search's shortcuts.
fn expect_fair(offer: Offer) {
  (before, after) = (offer.before, offer.after)
  expect tangles.find(after).size == offer.tangles_left < tangles.find(before).size
  expect flips.needed(after).size <= flips.needed(before).size
  for i in offer.moved() {
    // A panel that's slid stands well apart, unless it's carried along in a cluster.
    if after.panels[i].pose.center() != before.panels[i].pose.center()
        and not moves_a_cluster(offer) {
      expect after.panels.count(other => other.is_close_to(after.panels[i])) == 1
    }

    // None of several panels could have been left where it was, unless its room was needed.
    if offer.slid().any(it => it != i and after.panels[it].is_close_to(before.panels[i])) {
      continue
    }

    var poses = after.poses()
    poses[i] = before.panels[i].pose
    expect moves_one_piece(offer) or Offer.check(before, poses) is none
  }

  for change in simple_changes(before) {
    left = tangles.find(change).size
    if left >= offer.tangles_left and moves_one_piece(offer) { continue }
    simple = Offer.check(before, change.poses()) else continue
    expect moves_one_piece(offer) and offer.tangles_left <= simple.tangles_left
  }
}

test "one turn from the mirror image of the dealer's layout, the offer is that turn" {
  puzzle = Shift.first_light.deal()
  board = after_move(mirrored(puzzle.solution), :panel(0), :turn(120))
  expect tangles.find(board).size == 4
  expect offer_for(board, puzzle).sentence()
    == "Turn A as outlined, with no flip, to leave 0 tangles."
}

test "whichever simple change tangles a clear layout, the offer wins with one piece" {
  set_time_limit(120s)
  puzzle = each(Shift.closing_time, Shift.small_hours, Shift.first_light).deal()
  changes = simple_changes(mirrored(puzzle.solution))
  var rng = random.new(1)
  for board in changes[..2] + rng.sample(changes, 15) {
    offer = suggest(board, puzzle.solution) else continue
    expect offer.tangles_left == 0 and moves_one_piece(offer)
  }
}

test "a cluster is turned over when nothing less would win" {
  puzzle = Shift.dead_of_night.deal()
  cluster = clusters.find(puzzle.solution)[0]
  offer = offer_for(after_move(puzzle.solution, :cluster(cluster), :flip), puzzle)
  expect offer.tangles_left == 0 and offer.flipped() == cluster.members
}

test "a panel that's only out of place is moved to a better one" {
  puzzle = Shift.first_light.deal()
  board = after_move(puzzle.solution, :panel(9), :slide(900, -900))
  offer = offer_for(board, puzzle)
  expect offer.moved() == [9] and offer.tangles_left == 0
}

test "a whole cluster is moved to a better place when no change to one panel helps" {
  puzzle = Shift.dead_of_night.deal()
  cluster = clusters.find(puzzle.solution)[0]
  board = after_move(puzzle.solution, :cluster(cluster), :turn(90))
  expect panel_changes(board).is_empty()
  expect offer_for(board, puzzle).sentence()
    == "Move A, B, C and D as outlined, with no flip, to leave 0 tangles."
}

test "a clear board has no offer" {
  solution = each(Shift.all).deal().solution
  expect suggest(solution, solution) is none and suggest(mirrored(solution), solution) is none
}

// Takes hints until the board is clear.
fn offers_from(start: Board, puzzle: Puzzle) -> List<Offer> {
  var board = copy start, offers = List<Offer>()
  while suggest(board, puzzle.solution) is some(offer) {
    expect offer.before == board
    expect_fair(offer)
    board = copy offer.after
    offers.push(offer)
  }

  expect tangles.find(board).is_empty()
  offers
}

test "hints clear the six shifts, and at least two in three move just one panel or cluster" {
  set_time_limit(120s)
  puzzles = Shift.all.map(shift => shift.deal())
  expect puzzles.map(puzzle => tangles.find(puzzle.start).size) == [8, 9, 19, 6, 37, 80]
  offers = puzzles.flat_map(puzzle => offers_from(puzzle.start, puzzle))
  expect 3 * offers.count(moves_one_piece) >= 2 * offers.size
}

test "hints clear Frantic boards, seldom moving more than four panels and never all of them" {
  set_time_limit(240s)
  puzzles = List.filled_by(10, seed => Job.overtime(:frantic, u32(seed)).deal())
  offers = puzzles.flat_map(puzzle => offers_from(puzzle.start, puzzle))
  expect 20 * offers.count(offer => offer.moved().size > 4) <= offers.size
  expect offers.all(offer => offer.moved().size < offer.before.panels.size)
}

// The panels may be heaped together, or spread over the whole board and pressed to its edges.
fn scattered(board: Board, spread: Int, edit rng: Rng) -> Board {
  board.arranged(board.poses().map(it => {
    face = if rng.chance(0.5) { it } else { it.flipped() }
    (dx, dy) = (rng.between(-spread, spread), rng.between(-spread, spread))
    face.turned(rng.below(360)).moved_to(1000 + dx, 1000 + dy)
  }))
}

test "any tangled layout has a fair offer, and always the same one" (seed: u32) {
  set_time_limit(120s)
  var rng = random.new(seed)
  puzzle = Shift.all[rng.below(6)].deal()
  board = scattered(puzzle.start, [0, 100, 500, 1200][rng.below(4)], edit rng)
  offer = suggest(board, puzzle.solution) else return
  expect_fair(offer)
  expect offer_for(board, puzzle).after == offer.after
}

test "hints clear a board whose panels are heaped together, or pressed to its edges" {
  set_time_limit(120s)
  puzzle = each(Shift.ten_oclock, Shift.midnight, Shift.first_light).deal()
  var rng = random.new(1)
  offers = offers_from(scattered(puzzle.start, each(0, 250, 3000), edit rng), puzzle)
  for offer in offers.filter(it => not moves_one_piece(it)) {
    expect offer_for(offer.before, puzzle).after == offer.after
  }
}

import ../boards/shifts { Shift }
import ./clusters
import ./helpers { cord, north_west, south_east, square, wired }
import ./moves { Move }
import ./panel { Panel }

// A cord from A to B runs across C. D is out of the way, and hangs from C, which hangs from B.
fn blocked() -> Board {
  wired(
    [square(400, 400), square(1400, 1400), square(900, 900), square(1500, 400)],
    [cord(0, south_east, 1, north_west), cord(2, 3, 3, 1), cord(3, south_east, 1, 3)],
  )
}

fn offer_to(board: Board, panel: Size, move: Move) -> Offer? {
  Offer.check(board, moves.poses_after(board, :panel(panel), move))
}

test "an offer has to leave fewer tangles" {
  expect offer_to(blocked(), 2, :slide(0, 0)) is none
  expect offer_to(blocked(), 2, :slide(10, 0)) is none
  expect offer_to(blocked(), 2, :slide(200, -200))?.sentence()
    == "Move C as outlined, with no flip, to leave 0 tangles."
}

test "an offer may slide a panel right up to another, but not so that they touch" {
  // C's corner is 100 to the right of its middle, and D's is 100 to the left of its own.
  expect offer_to(blocked(), 2, :slide(399, -499)) is not none
  expect offer_to(blocked(), 2, :slide(400, -500)) is none
}

test "two panels that overlap may be carried along together, but not onto a third" {
  // E lies partly on C, and hangs from D.
  board = wired(blocked().panels + [square(950, 850)], blocked().cords + [cord(4, 3, 3, 2)])
  expect board.panels[2].overlaps(board.panels[4])
  for (step, is_allowed) in [(200, true), (400, false)] {
    var after = copy board
    for panel in [2, 4] {
      after.arrange(moves.poses_after(after, :panel(panel), :slide(step + step / 5, -step)))
    }

    expect tangles.find(after).size < tangles.find(board).size
    expect after.panels[4].overlaps(after.panels[3]) != is_allowed
    expect (Offer.check(board, after.poses()) is not none) == is_allowed
  }

  // Nor may one of them be slid to a new place on the other.
  expect offer_to(board, 2, :slide(100, -60)) is none
}

test "an offer never raises the flips needed, even to clear many tangles" {
  board = Shift.first_light.deal().start
  before = tangles.find(board).size
  var refused = 0
  for step in 0..24 {
    var after = copy board
    for move in [Move.flip, Move.turn(15 * step)] {
      after.arrange(moves.poses_after(after, :panel(9), move))
    }

    expect Offer.check(board, after.poses()) is none
    refused += Int(tangles.find(after).size < before)
  }

  expect refused > 0
}

test "the sentence names the panels, those that would be flipped, and the tangles left" {
  board = Shift.small_hours.deal().start
  poses = moves.poses_after(board, :cluster(clusters.find(board)[0]), :flip)
  expect Offer.check(board, poses)?.sentence()
    == "Move A, B and C as outlined, flipping A, B and C, to leave 5 tangles."

  // Each end of the cord leaves from the far side of its panel.
  backward = wired([square(400, 400), square(900, 900)], [cord(0, north_west, 1, south_east)])
  expect offer_to(backward, 0, :turn(180))?.sentence()
    == "Turn A as outlined, with no flip, to leave 1 tangle."
}

test "panels overlap if their rims touch, or if one is wholly on the other" {
  large = Panel { sides: 8, radius: 200, pose: Pose { x: 500, y: 500 } }
  expect large.overlaps(square(510, 500)) and square(510, 500).overlaps(large)
  expect square(500, 500).overlaps(square(600, 600))
  expect not square(500, 500).overlaps(square(601, 600))
}

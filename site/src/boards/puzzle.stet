// A puzzle is a clear board, and the same board after it has been scrambled.
import random { Rng }
import ../rules/board { Board, is_wired_alike }
import ../rules/clusters
import ../rules/moves { Move, Piece }
import ../rules/tangles { is_clear }
import ./drafting
import ./sketch { Plan }

// What the night operator did to the board.
pub type Mischief =
  | turning    // Every panel is turned where it stands.
  | flipping   // Some are flipped as well.
  | twisting   // The clusters are turned over, and two other panels are spun.
  | shuffling  // Every panel is flipped or not, turned, and put in another's place.

pub type Puzzle { pub readonly solution: Board, pub readonly start: Board }
  // The start is a clear layout that has only been rearranged, and it isn't clear any more.
  claim is_clear(@solution) and is_wired_alike(@start, @solution) and not is_clear(@start)

// The same seed always gives the same puzzle. It keeps trying until a board works out.
pub fn deal(plan: Plan, mischief: Mischief, seed: Int) -> Puzzle {
  var rng = random.new(seed)
  loop {
    solution = drafting.try_draft(plan, edit rng) else continue
    start = scrambled(solution, mischief, edit rng)
    if tangles.find(start).size >= 3 and drafting.is_roomy(start) {
      return Puzzle { solution, start }
    }
  }
}

fn scrambled(solution: Board, mischief: Mischief, edit rng: Rng) -> Board {
  claim is_wired_alike(result, solution)

  var board = copy solution
  for (piece, move) in pranks(solution, mischief, edit rng) {
    board.arrange(moves.poses_after(board, piece, move))
  }

  board
}

// A board is scrambled by the same moves that a player has.
fn pranks(board: Board, mischief: Mischief, edit rng: Rng) -> List<(Piece, Move)> {
  var order: List<Size> = List.filled_by(board.panels.size, i => i)
  rng.shuffle(edit order)
  match mischief {
    :turning => spins(order, edit rng)
    :flipping => flips(order[..3]) + spins(order[1..], edit rng)
    :twisting => twists(board, order, edit rng)
    :shuffling =>
      flips(order.filter(_ => rng.chance(0.5))) + spins(order, edit rng) + swaps(board, order)
  }
}

// These are whole steps of the turn buttons, so the buttons alone can undo them.
fn spins(panels: [Size], edit rng: Rng) -> List<(Piece, Move)> {
  panels.map(panel => (Piece.panel(panel), Move.turn(moves.turn_step * rng.between(5, 19))))
}

fn flips(panels: [Size]) -> List<(Piece, Move)> {
  panels.map(panel => (Piece.panel(panel), Move.flip))
}

fn twists(board: Board, order: [Size], edit rng: Rng) -> List<(Piece, Move)> {
  pieces = clusters.find(board).map(cluster => Piece.cluster(cluster))
  others = order.filter(panel => not pieces.any(piece => piece.holds(panel)))
  pieces.map(piece => (piece, Move.flip)) + spins(others[..2], edit rng)
}

// Slides each panel to the place of the next one in this order.
fn swaps(board: Board, order: [Size]) -> List<(Piece, Move)> {
  List.filled_by(order.size, i => {
    (from, to) = (board.panels[order[i]].pose, board.panels[order[(i + 1) % order.size]].pose)
    (Piece.panel(order[i]), Move.slide(to.x - from.x, to.y - from.y))
  })
}

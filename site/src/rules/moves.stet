// What a player can do: slide, turn or flip either one panel or a whole cluster.
import ./bearing
import ./board { Board, Plug }
import ./clusters { Cluster }
import ./geometry { Point, distance, midpoint }
import ./panel { Panel, Pose, board_size, margin }

// How many degrees one press of a turn button is worth.
pub const turn_step = 15

pub type Piece = panel(Size) | cluster(Cluster)
pub type Move = slide(dx: Int, dy: Int) | turn(degrees: Int) | flip

pub fn Piece.holds(self, panel: Size) -> Bool {
  match self {
    :panel(only) => panel == only
    :cluster(cluster) => cluster.members.has(panel)
  }
}

pub fn Piece.first_panel(self) -> Size {
  match self {
    :panel(only) => only
    :cluster(cluster) => cluster.members[0]
  }
}

// The point that the piece turns about.
pub fn Piece.center(self, board: Board) -> Point {
  match self {
    :panel(only) => board.panels[only].pose.center()
    :cluster(cluster) => Point {
      x: cluster.members.sum(member => board.panels[member].pose.x) / cluster.members.size,
      y: cluster.members.sum(member => board.panels[member].pose.y) / cluster.members.size,
    }
  }
}

spec fn sent(pose: Pose, move: Move) -> Pose {
  match move {
    :slide(dx, dy) => Pose { ..pose, x: on_board(pose.x + dx), y: on_board(pose.y + dy) }
    :turn(degrees) => Pose { ..pose, turn: (pose.turn + degrees).floor_mod(360) }
    :flip => pose.flipped()
  }
}

spec fn on_board(place: Int) -> Int { max(margin, min(place, board_size - margin)) }

spec fn is_on_board(place: Int) -> Bool { place == on_board(place) }

fn is_at_edge(pose: Pose) -> Bool {
  min(pose.x, pose.y) == margin or max(pose.x, pose.y) == board_size - margin
}

// Rounding to whole units can cost five of them. The mirror is set to the nearest degree, which can
// cost another 1/114 of the distance between the sockets.
fn takes_place_of(plug: Plug, other: Plug, board: Board, poses: [Pose]) -> Bool {
  landed = Panel { ..board.panels[plug.panel], pose: poses[plug.panel] }.socket(plug.side)
  distance(landed, board.socket(other))
    <= 5.0 + distance(board.socket(plug), board.socket(other)) / 114.0
}

// Every panel's pose after the move.
pub fn poses_after(board: Board, piece: Piece, move: Move) -> List<Pose> {
  claim result.size == board.panels.size

  // Nothing else on the board moves.
  claim every i, panel in board.panels { piece.holds(i) or result[i] == panel.pose }

  // A flip turns over every panel of the piece, and no other move turns over any.
  claim every i, panel in board.panels {
    (result[i].is_flipped != panel.pose.is_flipped) == (piece.holds(i) and move is :flip)
  }

  // One panel's flip is the mirroring that `panel.flip_reverses_order` is about.
  claim every i, panel in board.panels {
    if piece == :panel(i) and move is :flip { result[i].turn == panel.pose.flipped().turn }
  }

  // One panel goes exactly where it's sent, and stays where it is as it turns or flips.
  claim every i, panel in board.panels {
    if piece == :panel(i) { result[i] == sent(panel.pose, move) }
  }

  // Whole circles leave every panel where it was.
  claim if move is :turn(degrees) and degrees % 360 == 0 { result == board.poses() }

  // A cluster's panels all turn by the same angle, or are mirrored in the same direction.
  claim every i, panel in board.panels {
    if piece.holds(i) and move is not :flip { result[i].turn == sent(panel.pose, move).turn }
  }

  claim if piece is :cluster(cluster) and move is :flip {
    spec across = bearing.between(board.socket(cluster.plugs.0), board.socket(cluster.plugs.1))
    every i, panel in board.panels {
      if piece.holds(i) {
        result[i].turn == (180 + 2 * across - panel.pose.turn).floor_mod(360)
      }
    }
  }

  // Turning over a cluster swaps its two sockets, unless the edge of the board pushes it back.
  // This is only tested, since a proof can't follow the sines.
  tested claim if piece is :cluster(cluster)
      and move is :flip
      and piece.holds(cluster.plugs.0.panel)
      and piece.holds(cluster.plugs.1.panel)
      and cluster.members.all(member => not is_at_edge(result[member])) {
    takes_place_of(cluster.plugs.0, cluster.plugs.1, board, result)
      and takes_place_of(cluster.plugs.1, cluster.plugs.0, board, result)
  }

  motion = motion_of(board, piece, move)
  targets = board.panels.map(panel => motion.carry(panel.pose.center()))
  shift = shift_onto_board(targets, piece)
  List.filled_by(board.panels.size, i => {
    pose = board.panels[i].pose
    if not piece.holds(i) { return pose }
    motion.orient(pose).moved_to(targets[i].x + shift.x, targets[i].y + shift.y)
  })
}

// So the player's moves can reach any layout, a panel at a time, and with it the puzzle's own.
pub proof fn three_moves_reach_any_pose(from: Pose, to: Pose) {
  spec faced = if from.is_flipped == to.is_flipped { from } else { sent(from, :flip) }
  spec turned = sent(faced, :turn(to.turn - faced.turn))
  claim sent(turned, :slide(to.x - from.x, to.y - from.y)) == to
}

// A rigid motion. It mirrors from left to right if asked, turns about the pivot, and then slides.
data Motion { pivot: Point, mirrors: Bool = false, degrees: Int = 0, dx: Int = 0, dy: Int = 0 }

fn motion_of(board: Board, piece: Piece, move: Move) -> Motion {
  pivot = piece.center(board)
  match move {
    :slide(dx, dy) => Motion { pivot, dx: within_reach(dx), dy: within_reach(dy) }
    :turn(degrees) => Motion { pivot, degrees: bearing.wrap(degrees) }
    :flip if piece is :cluster(cluster) => turning_over(board, cluster)
    :flip => Motion { pivot, mirrors: true }
  }
}

// Nothing can slide farther than the width of the board.
fn within_reach(distance: Int) -> Int { distance.clamp(-board_size, board_size) }

// A cluster is turned over so that the two sockets that it hangs by change places, which is what
// takes a twist out of their cords.
fn turning_over(board: Board, cluster: Cluster) -> Motion {
  (first, second) = (board.socket(cluster.plugs.0), board.socket(cluster.plugs.1))
  Motion {
    pivot: midpoint(first, second),
    mirrors: true,
    degrees: 2 * bearing.between(first, second),
  }
}

fn Motion.orient(self, pose: Pose) -> Pose {
  (if @mirrors { pose.flipped() } else { pose }).turned(@degrees)
}

fn Motion.carry(self, point: Point) -> Point {
  x = if @mirrors { @pivot.x - point.x } else { point.x - @pivot.x }
  turned = bearing.rotate(Point { x, y: point.y - @pivot.y }, @degrees)
  Point { x: @pivot.x + turned.x + @dx, y: @pivot.y + turned.y + @dy }
}

// A piece that would hang over an edge is pushed back as a whole, so that it keeps its shape.
fn shift_onto_board(targets: [Point], piece: Piece) -> Point {
  claim every i, target in targets {
    if piece == :panel(i) {
      target.x + result.x == on_board(target.x) and target.y + result.y == on_board(target.y)
    }
  }

  claim if every target in targets { is_on_board(target.x) and is_on_board(target.y) } {
    result == Point { x: 0, y: 0 }
  }

  var xs = List<Int>(), ys = List<Int>()
  for i, target in targets {
    invariant if every other in targets { is_on_board(other.x) and is_on_board(other.y) } {
      (every x in xs { is_on_board(x) }) and every y in ys { is_on_board(y) }
    }

    invariant if piece is :panel(only) {
      if only < i {
        xs == [targets[only].x] and ys == [targets[only].y]
      } else {
        xs.is_empty() and ys.is_empty()
      }
    }

    if not piece.holds(i) { continue }
    xs.push(target.x)
    ys.push(target.y)
  }

  Point { x: shift_into_range(xs), y: shift_into_range(ys) }
}

fn shift_into_range(places: [Int]) -> Int {
  under = max(0, margin - (places.min() else return 0))
  over = max(0, (places.max() else return 0) - (board_size - margin))
  under - over
}

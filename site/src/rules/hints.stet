// Looks for the offer that disturbs the player's layout least. It goes by the layout alone, and
// never by the clock, so the same layout always gets the same offer.
import ./annealing
import ./bench { Bench }
import ./board { Board, is_wired_alike }
import ./clusters { Cluster }
import ./flips
import ./geometry { Point, distance }
import ./moves { Piece, turn_step }
import ./offer { Offer }
import ./panel { Panel, Pose, board_size, margin }
import ./tangles

// How finely the board is searched for a better place.
const panel_spacing = 100
const cluster_spacing = 200
const cluster_turn_step = 45

// `solution` is a clear layout of the same board, which is only a last resort.
pub fn suggest(board: Board, solution: Board) -> Offer? {
  proved require is_wired_alike(board, solution)
  claim (result is none) == tangles.is_clear(board)
  claim if result is some(offer) { offer.before == board }

  if tangles.find(board).is_empty() { return none }
  if best_of(panel_changes(board) + turnovers(board), board) is some(offer) { return offer }
  if best_of(cluster_changes(board), board) is some(offer) { return offer }
  several = Offer.check(board, annealing.search(board, solution))
  trimmed(several else panic("the search keeps every rule"))
}

// Leaves out of an offer each panel that it can do without, unless another needs its room.
fn trimmed(take offer: Offer) -> Offer {
  claim result.before == offer.before

  for panel in offer.moved() {
    home = offer.before.panels[panel]
    if offer.slid().any(it => it != panel and offer.after.panels[it].is_close_to(home)) { continue }
    var poses = offer.after.poses()
    poses[panel] = home.pose
    if Offer.check(offer.before, poses) is some(smaller) { return trimmed(smaller) }
  }

  offer
}

// The layout with the fewest tangles, of those that may be offered.
fn best_of(layouts: [Board], board: Board) -> Offer? {
  claim if result is some(offer) { offer.before == board }

  cures = flips.cures(board)
  ranked = layouts.map(it => (rank(it, board, cures), it.poses()))
  for (_, poses) in ranked.sorted_by(it => it.0) {
    if Offer.check(board, poses) is some(offer) { return offer }
  }

  none
}

// Ties go to the layout that needs fewer flips, and then to the one that's least disturbed.
fn rank(after: Board, before: Board, cures: [flips.Group]) -> (Size, Int, Int, Int, F64) {
  var flipping = u32(0), slid = 0, travel = 0.0
  for i, panel in after.panels {
    was = before.panels[i]
    if panel.pose.is_flipped != was.pose.is_flipped { flipping |= flips.only(i) }
    slid += Int(panel.pose.center() != was.pose.center())
    for corner in 0..panel.sides { travel += distance(panel.corner(corner), was.corner(corner)) }
  }

  (
    tangles.find(after).size,
    flips.needed_after(cures, flipping),
    slid,
    flipping.count_ones(),
    travel,
  )
}

fn turnovers(board: Board) -> List<Board> {
  clusters.find(board).map(it => board.arranged(moves.poses_after(board, :cluster(it), :flip)))
}

// The changes to one panel that leave the fewest tangles, if any of them helps.
fn panel_changes(board: Board) -> List<Board> {
  cures = flips.cures(board)
  var bench = Bench(board), best = List<Board>()
  var fewest = bench.tangle_count - 1
  for panel, home in board.poses() {
    may_flip = flips.needed_after(cures, flips.only(panel)) <= flips.needed_after(cures, 0)
    for face in [home, home.flipped()] {
      if face.is_flipped != home.is_flipped and not may_flip { continue }
      turns = List.filled_by(360 / turn_step, step => face.turned(step * turn_step))
      for pose in turns + places_for(panel, face, bench) {
        if not bench.try_put(panel, pose, most: fewest) { continue }
        if bench.tangle_count < fewest { best.clear() }
        fewest = bench.tangle_count
        best.push(board.arranged(bench.poses()))
      }
    }

    bench.put(panel, home)
  }

  best
}

// The places with room for the panel, all over the board and more finely round where it stands.
fn places_for(panel: Size, face: Pose, bench: Bench) -> List<Pose> {
  var places = grid(panel_spacing).map(spot => face.moved_to(spot.x, spot.y))
  for dy in [-50, 0, 50] {
    for dx in [-50, 0, 50] { places.push(face.moved_to(face.x + dx, face.y + dy)) }
  }

  places.filter(it => not bench.is_crowded(panel, it, _ => true)).map(it => bench.aimed(panel, it))
}

// Places for a whole cluster, turned over or not, that each help as much as any before them.
fn cluster_changes(board: Board) -> List<Board> {
  var bench = Bench(board), found = List<Board>()
  var fewest = bench.tangle_count - 1
  for cluster in clusters.find(board) {
    for poses in cluster_places(cluster, board) {
      is_crowded = cluster.members.any(
        member => bench.is_crowded(member, poses[member], other => not cluster.members.has(other))
      )
      if is_crowded { continue }
      for member in cluster.members { bench.put(member, poses[member]) }
      if bench.tangle_count > fewest { continue }
      fewest = bench.tangle_count
      found.push(board.arranged(poses))
    }

    for member in cluster.members { bench.put(member, board.panels[member].pose) }
  }

  found
}

fn cluster_places(cluster: Cluster, board: Board) -> List<List<Pose>> {
  piece = Piece.cluster(cluster)
  var places = List<List<Pose>>()
  for face in [copy board, board.arranged(moves.poses_after(board, piece, :flip))] {
    for degrees in 0..360 by cluster_turn_step {
      turned = face.arranged(moves.poses_after(face, piece, :turn(degrees)))
      center = piece.center(turned)
      for spot in grid(cluster_spacing) {
        places.push(moves.poses_after(turned, piece, :slide(spot.x - center.x, spot.y - center.y)))
      }
    }
  }

  places
}

fn grid(spacing: Int) -> List<Point> {
  across = (board_size - 2 * margin) / spacing + 1
  List.filled_by(across * across, i => Point {
    x: margin + i % across * spacing,
    y: margin + i / across * spacing,
  })
}

// A cluster is a group of panels that hangs from the rest of the board by just two cords.
import ./board { Board, Cord, Plug }

// `plugs` are the cluster's own ends of the two cords that it hangs by.
pub data Cluster { members: List<Size>, plugs: (Plug, Plug) }

// Whether the cord has one end in the group and one outside it.
pub fn leaves(cord: Cord, members: [Size]) -> Bool {
  members.has(cord.from.panel) != members.has(cord.to.panel)
}

// Both sides of a two-cord cut hang by those cords. The cluster is the smaller side, and it needs
// two panels or more, since one alone can simply be flipped.
pub fn find(board: Board) -> List<Cluster> {
  claim every cluster in result {
    board.cords.count(cord => leaves(cord, cluster.members)) == 2
  }

  var found = List<Cluster>()
  for second, cord in board.cords {
    for first in 0..second {
      for start in [cord.from.panel, cord.to.panel] {
        members = reachable(board, start, without: [first, second])
        if members.size < 2 or 2 * members.size > board.panels.size { continue }
        cluster = hanging(board, members) else continue
        if not found.has(cluster) { found.push(cluster) }
      }
    }
  }

  found
}

fn hanging(board: Board, members: [Size]) -> Cluster? {
  [first, second] = board.cords.filter(cord => leaves(cord, members)) else return none
  Cluster { members, plugs: (inner_plug(first, members), inner_plug(second, members)) }
}

fn inner_plug(cord: Cord, members: [Size]) -> Plug {
  if members.has(cord.from.panel) { cord.from } else { cord.to }
}

// The panels that cords lead to from `start`, in order of their numbers.
pub fn reachable(board: Board, start: Size, without: [Int] = []) -> List<Size> {
  var reached: List<Size> = [start], waiting: List<Size> = [start]
  while waiting.pop() is some(panel) {
    for position, cord in board.cords {
      if not cord.joins(panel) or without.has(position) { continue }
      other = if cord.from.panel == panel { cord.to.panel } else { cord.from.panel }
      if reached.has(other) { continue }
      reached.push(other)
      waiting.push(other)
    }
  }

  reached.sorted()
}

// A cluster is a group of panels that hangs from the rest of the board by just two cords.
part proofs/cuts

import ./board { Board, Cord, Plug }

// `plugs` are the cluster's own ends of the two cords that it hangs by.
pub data Cluster { members: List<Size>, plugs: (Plug, Plug) }

// Whether the cord has one end in the group and one outside it.
pub fn leaves(cord: Cord, members: [Size]) -> Bool {
  members.has(cord.from.panel) != members.has(cord.to.panel)
}

spec fn is_ascending(members: [Size]) -> Bool {
  every later in 0..members.size {
    every earlier in 0..later { members[earlier] < members[later] }
  }
}

// No cord has just one end in the group, unless it's one of those that are left out.
spec fn is_cut_off(members: [Size], board: Board, without: [Int]) -> Bool {
  every position, cord in board.cords {
    without.has(position) or members.has(cord.from.panel) == members.has(cord.to.panel)
  }
}

// Whether `part` could be pulled away from the rest of the group without breaking a cord.
spec fn comes_away(part: [Size], members: [Size], board: Board) -> Bool {
  every cord in board.cords {
    if members.has(cord.from.panel) and members.has(cord.to.panel) {
      part.has(cord.from.panel) == part.has(cord.to.panel)
    }
  }
}

spec fn is_in_one_piece(members: [Size], board: Board) -> Bool {
  opaque
  every part: List<Size> {
    if comes_away(part, members, board) {
      every a in members {
        every b in members { part.has(a) == part.has(b) }
      }
    }
  }
}

spec fn is_own_end(plug: Plug, cord: Cord, members: [Size]) -> Bool {
  members.has(plug.panel)
    and ((plug == cord.from and not members.has(cord.to.panel))
      or (plug == cord.to and not members.has(cord.from.panel)))
}

// Both sides of a two-cord cut hang by those cords. The cluster is the smaller side, and it needs
// two panels or more, since one alone can simply be flipped.
spec fn hangs_by(cluster: Cluster, board: Board, first: Int, second: Int) -> Bool {
  opaque
  members = cluster.members
  0 <= first < second < board.cords.size
    and is_own_end(cluster.plugs.0, board.cords[first], members)
    and is_own_end(cluster.plugs.1, board.cords[second], members)
    and is_cut_off(members, board, [first, second])
    and is_in_one_piece(members, board)
    and is_ascending(members)
    and (every member in members { member < board.panels.size })
    and 2 <= members.size
    and 2 * members.size <= board.panels.size
}

spec fn is_cluster(cluster: Cluster, board: Board) -> Bool {
  any second in 0..board.cords.size {
    any first in 0..second { hangs_by(cluster, board, first, second) }
  }
}

pub fn find(board: Board) -> List<Cluster> {
  claim every cluster: Cluster { result.has(cluster) == is_cluster(cluster, board) }
  claim every cluster in result { result.count(it => it == cluster) == 1 }
  claim every cluster in result {
    board.cords.count(cord => leaves(cord, cluster.members)) == 2
  }

  var found = List<Cluster>()
  for second, cord in board.cords {
    for first in 0..second {
      for i, start in [cord.from.panel, cord.to.panel] {
        invariant is_found_up_to(found, board, first, second)
        invariant every other: Cluster {
          if hangs_by(other, board, first, second)
              and ((i > 0 and other.members.has(cord.from.panel)) or i > 1) {
            found.has(other)
          }
        }

        cluster = cut_loose(board, start, first, second) else continue
        if not found.has(cluster) { found.push(cluster) }
      }
    }
  }

  found
}

// The cluster that has this panel and hangs by these two cords, if there is one.
fn cut_loose(board: Board, start: Size, first: Int, second: Int) -> Cluster? {
  proved require 0 <= first < second < board.cords.size and start < board.panels.size
  claim if result is some(cluster) {
    hangs_by(cluster, board, first, second)
      and board.cords.count(cord => leaves(cord, cluster.members)) == 2
  }

  claim every cluster: Cluster {
    if hangs_by(cluster, board, first, second) and cluster.members.has(start) { result == cluster }
  }

  members = reachable(board, start, without: [first, second])
  proof only_two_can_leave(board, members, first, second, board.cords.size)
  prove every cluster: Cluster {
    if hangs_by(cluster, board, first, second) and cluster.members.has(start) {
      cluster.members == members
    }
  } by {
    reaches_whole_cluster(cluster, board, first, second, start, members)
  }

  if members.size < 2 or 2 * members.size > board.panels.size { return none }
  hanging(board, members)
}

fn hanging(board: Board, members: [Size]) -> Cluster? {
  [first, second] = board.cords.filter(cord => leaves(cord, members)) else return none
  Cluster { members, plugs: (inner_plug(first, members), inner_plug(second, members)) }
}

fn inner_plug(cord: Cord, members: [Size]) -> Plug {
  if members.has(cord.from.panel) { cord.from } else { cord.to }
}

// Any group that has `start`, and is cut off from the rest, has all of these panels.
spec fn is_tied_to(members: [Size], start: Size, board: Board, without: [Int]) -> Bool {
  every group: List<Size> {
    if group.has(start) and is_cut_off(group, board, without) {
      every member in members { group.has(member) }
    }
  }
}

// The panels that cords lead to from `start`, in order of their numbers.
pub fn reachable(board: Board, start: Size, without: [Int] = []) -> List<Size> {
  claim result.has(start) and is_ascending(result) and is_in_one_piece(result, board)
  claim is_cut_off(result, board, without) and is_tied_to(result, start, board, without)
  claim every member in result { member == start or member < board.panels.size }

  var reached: List<Size> = [start], waiting: List<Size> = [start]
  while waiting.pop() is some(panel) {
    invariant is_on_the_way(reached, board, start, without)
    invariant every it in waiting { reached.has(it) }
    invariant every it in reached {
      waiting.has(it) or is_followed(it, reached, board, without, board.cords.size)
    }

    for position, cord in board.cords {
      invariant every it in reached {
        it == panel or waiting.has(it) or is_followed(it, reached, board, without, board.cords.size)
      }

      invariant is_followed(panel, reached, board, without, position)

      if not cord.joins(panel) or without.has(position) { continue }
      other = if cord.from.panel == panel { cord.to.panel } else { cord.from.panel }
      if reached.has(other) { continue }
      proof joins_the_piece(reached, board, position, panel, other)
      reached.push(other)
      waiting.push(other)
    }
  }

  proof sorting_keeps_the_piece(reached, board)
  reached.sorted()
}

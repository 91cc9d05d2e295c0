// Why `find` lists every cluster, and nothing else.
part of clusters

// The list has only clusters, once each, and all that hang by a pair of cords before this one.
spec fn is_found_up_to(found: [Cluster], board: Board, first: Int, second: Int) -> Bool {
  (every cluster in found {
    is_cluster(cluster, board)
      and found.count(it => it == cluster) == 1
      and board.cords.count(cord => leaves(cord, cluster.members)) == 2
  })
    and every cluster: Cluster {
      every b in 0..second + 1 {
        every a in 0..b {
          if hangs_by(cluster, board, a, b) and (b < second or a < first) { found.has(cluster) }
        }
      }
    }
}

spec fn is_on_the_way(reached: [Size], board: Board, start: Size, without: [Int]) -> Bool {
  reached.has(start)
    and is_in_one_piece(reached, board)
    and is_tied_to(reached, start, board, without)
    and (every member in reached { member == start or member < board.panels.size })
    and every later in 0..reached.size {
      every earlier in 0..later { reached[earlier] != reached[later] }
    }
}

// Of the board's first few cords, those that join this panel have had both their ends reached.
spec fn is_followed(
  panel: Size,
  reached: [Size],
  board: Board,
  without: [Int],
  count: Int,
) -> Bool {
  every position, cord in board.cords {
    if position < count and cord.joins(panel) and not without.has(position) {
      reached.has(cord.from.panel) and reached.has(cord.to.panel)
    }
  }
}

proof fn joins_the_piece(members: [Size], board: Board, position: Int, panel: Size, other: Size) {
  require 0 <= position < board.cords.size
    and is_in_one_piece(members, board)
    and members.has(panel)
  require board.cords[position].joins(panel)
    and board.cords[position].joins(other)
    and panel != other
  claim is_in_one_piece(members + [other], board)
}

proof fn sorting_keeps_the_piece(members: [Size], board: Board) {
  require is_in_one_piece(members, board)
  claim is_in_one_piece(members.sorted(), board)
}

proof fn only_two_can_leave(board: Board, members: [Size], first: Int, second: Int, count: Int) {
  require 0 <= first < second < board.cords.size and 0 <= count <= board.cords.size
  require is_cut_off(members, board, [first, second])
  claim board.cords[..count].filter(cord => leaves(cord, members))
    == (if first < count and leaves(board.cords[first], members) {
      [board.cords[first]]
    } else {
      []
    })
      + (if second < count and leaves(board.cords[second], members) {
        [board.cords[second]]
      } else {
        []
      })

  if count > 0 { only_two_can_leave(board, members, first, second, count - 1) }
}

proof fn reaches_whole_cluster(
  cluster: Cluster,
  board: Board,
  first: Int,
  second: Int,
  start: Size,
  reached: List<Size>,
) {
  require hangs_by(cluster, board, first, second) and cluster.members.has(start)
  require reached.has(start)
    and is_ascending(reached)
    and is_cut_off(reached, board, [first, second])
  require is_tied_to(reached, start, board, [first, second])
  claim cluster.members == reached

  // The cluster is cut off, so the search stays in it.
  prove every member in reached { cluster.members.has(member) }

  // The part that was reached could be pulled away, so it's the whole of the cluster.
  nothing_comes_away(reached, cluster.members, board, start)

  // Both lists are in order, so having the same members makes them equal.
  same_members_in_order(cluster.members, reached)
}

proof fn nothing_comes_away(part: List<Size>, members: [Size], board: Board, start: Size) {
  require is_in_one_piece(members, board) and comes_away(part, members, board)
  require members.has(start) and part.has(start)
  claim every member in members { part.has(member) }

  // This is what being in one piece says, about this part.
  unfold is_in_one_piece(members, board)
  prove every a in members {
    every b in members { part.has(a) == part.has(b) }
  }
}

proof fn same_members_in_order(a: [Size], b: [Size]) {
  require is_ascending(a) and is_ascending(b)
  require every member in a { b.has(member) }
  require every member in b { a.has(member) }
  claim a == b

  if a.size > 0 {
    prove b.has(a[0]) and a.has(b[0]) and a[0] == b[0]
    same_members_in_order(a[1..], b[1..])
  } else {
    prove b.size == 0 or a.has(b[0])
  }
}

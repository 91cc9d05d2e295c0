import ../rules/board { Board, Cord, Plug }
import ../rules/clusters

test "every shift has a call for each of its cords" {
  for shift in Shift.all { expect shift.calls().size == shift.deal().start.cords.size }
}

fn cord_at(board: Board, plug: Plug) -> Cord? {
  board.cords.first_where(cord => cord.from == plug or cord.to == plug)
}

// Follows a cord to its far end, and then goes clockwise round that panel to the next cord.
fn next_plug(board: Board, plug: Plug) -> Plug {
  cord = cord_at(board, plug) else panic("no cord")
  var next = if cord.from == plug { cord.to } else { cord.from }
  panel = board.panels[next.panel]
  loop {
    next.side = (next.side + if panel.pose.is_flipped { -1 } else { 1 }).floor_mod(panel.sides)
    if cord_at(board, next) is not none { return next }
  }
}

// By Euler's formula, the cords can lie flat only if the sockets' orders make this many loops.
// Sliding and turning don't change those orders, so this is a check that needs no geometry.
fn could_lie_flat(board: Board) -> Bool {
  var seen = Set<Plug>(), loops = 0
  for first in board.cords.flat_map(cord => [cord.from, cord.to]) {
    if not seen.has(first) { loops += 1 }
    var plug = first
    while not seen.has(plug) {
      seen.add(plug)
      plug = next_plug(board, plug)
    }
  }

  board.panels.size - board.cords.size + loops == 2
}

test "every solution is flat by Euler's formula too, and the later shifts can't be won without a flip" {
  for shift in Shift.all {
    puzzle = shift.deal()
    expect could_lie_flat(puzzle.solution)
    expect could_lie_flat(puzzle.start) == (shift.mischief is :turning | :twisting)
  }
}

test "trying every group of panels finds just the clusters that the game offers" {
  board = each(Shift.small_hours, Shift.dead_of_night, Shift.first_light).deal().start
  var hanging = List<List<Size>>()
  for bits in 0..1 << board.panels.size {
    group = List.filled_by(board.panels.size, i => Size(i)).filter(i => (bits >> i) & 1 == 1)
    cut = board.cords.count(cord => group.has(cord.from.panel) != group.has(cord.to.panel))
    if cut == 2 and 2 <= group.size <= board.panels.size / 2 { hanging.push(group) }
  }

  expect clusters.find(board).map(cluster => cluster.members).sorted() == hanging.sorted()
}

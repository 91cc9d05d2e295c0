// How many panels must be flipped before the cords could lie clear, supposing that they could bend.
// That depends only on the order of the cords round each panel, which no slide or turn changes.
import ./board { Board, Plug }
import ./names

// A set of panels, with a bit for each.
pub type Group = u32

pub fn only(panel: Size) -> Group { u32(1) << panel }

fn members(group: Group, board: Board) -> List<Size> {
  board.numbers().filter(panel => (group & only(panel)) != 0)
}

// One end of a cord, and the ends on either side of it, by the numbers of their sockets. Ends 2n
// and 2n + 1 belong to cord n.
data End { panel: Size, next: Size, previous: Size }

fn ends_of(board: Board) -> List<End> {
  plugs: List<Plug> = board.cords.flat_map(cord => [cord.from, cord.to])
  List.filled_by(plugs.size, end => {
    ring = List
      .filled_by(plugs.size, i => i)
      .filter(other => plugs[other].panel == plugs[end].panel)
      .sorted_by(other => plugs[other].side)
    at = ring.find(end) else panic("an end is on its own panel")
    End {
      panel: plugs[end].panel,
      next: ring[(at + 1) % ring.size],
      previous: ring[(at + ring.size - 1) % ring.size],
    }
  })
}

// Follow a cord to its far end, go clockwise round that panel to the next cord, and so on, and you
// come back to where you began. By Euler's formula, a board that's all in one piece can lie flat
// just when its panels and these loops together outnumber its cords by two.
fn could_lie_flat(board: Board, ends: [End], flipping: Group) -> Bool {
  var is_seen = List.filled(ends.size, false), loops = 0
  for first in 0..ends.size {
    if not is_seen[first] { loops += 1 }
    var at = first
    while not is_seen[at] {
      is_seen[at] = true
      far = ends[if at % 2 == 0 { at + 1 } else { at - 1 }]
      shows_back = board.panels[far.panel].pose.is_flipped != ((flipping & only(far.panel)) != 0)
      at = if shows_back { far.previous } else { far.next }
    }
  }

  board.panels.size - board.cords.size + loops == 2
}

// Every group of panels that would let the cords lie flat if it were flipped.
pub fn cures(board: Board) -> List<Group> {
  claim every group: Group {
    result.has(group)
      == (group < only(board.panels.size) and could_lie_flat(board, ends_of(board), group))
  }

  ends = ends_of(board)
  var found = List<Group>()
  for group in 0..only(board.panels.size) {
    if could_lie_flat(board, ends, group) { found.push(group) }
  }

  found
}

// How many flips would still be needed, on the board that has these cures, after flipping a group.
pub fn needed_after(cures: [Group], flipping: Group) -> Int {
  cures.map(cure => (cure ^ flipping).count_ones()).min() else panic("every dealt board has a cure")
}

// The fewest panels to flip. Of equal sets, it's the first in alphabetical order.
pub fn needed(board: Board) -> List<Size> {
  // Flipping these would do.
  claim any group in 0..only(board.panels.size) {
    could_lie_flat(board, ends_of(board), group) and result == members(group, board)
  }

  // It never asks for more flips than are needed.
  claim every group in 0..only(board.panels.size) {
    if could_lie_flat(board, ends_of(board), group) { result.size <= members(group, board).size }
  }

  best = cures(board).min_by(group => (members(group, board).size, members(group, board)))
  members(best else panic("every dealt board has a clear layout"), board)
}

pub fn advice(panels: [Size]) -> Text {
  if panels.is_empty() { return "The order of the sockets forces no flip." }
  (count, example) = (panels.size.with_noun("panel", "panels"), names.panel_list(panels))
  "Sliding and turning can't clear this board. Flip at least {count}, such as {example}."
}

// The rule for winning: no cord may touch another cord, or run across a panel.
import ./board { Board, Cord }
import ./geometry { Fraction, Point, Segment, share_a_point }
import ./panel { Panel, Side }

pub type Tangle = crossing(first: Int, second: Int) | overrun(cord: Int, panel: Int)

pub fn Tangle.involves(self, cord: Int) -> Bool {
  match self {
    :crossing(first, second) => cord == first or cord == second
    :overrun(runner, _) => cord == runner
  }
}

// What it means to run across a panel: some point of the cord is on it, apart from an end that's
// plugged into it.
spec fn lies_on(cord: Cord, line: Segment, panel: Panel, position: Int) -> Bool {
  opaque
  any part: Fraction {
    panel.is_under(line, part)
      and not (part.s == 0 and cord.from.panel == position)
      and not (part.s == part.n and cord.to.panel == position)
  }
}

// A cord always touches the two panels that it's plugged into, so it only runs across one of those
// if its socket faces the wrong way.
fn runs_across(cord: Cord, line: Segment, panel: Panel, position: Int) -> Bool {
  proved require cord.from.panel != cord.to.panel
  proved require if cord.from.panel == position { is_plugged(line.from, panel, cord.from.side) }
  proved require if cord.to.panel == position { is_plugged(line.to, panel, cord.to.side) }
  claim result == lies_on(cord, line, panel, position) by { runs_both_ways(line, panel) }

  if cord.from.panel == position { return not panel.faces(cord.from.side, line.to) }
  if cord.to.panel == position { return not panel.faces(cord.to.side, line.from) }
  panel.touches(line)
}

spec fn is_plugged(end: Point, panel: Panel, side: Side) -> Bool {
  side < panel.sides and end == panel.socket(side)
}

proof fn runs_both_ways(line: Segment, panel: Panel) {
  spec back = Segment { from: line.to, to: line.from }
  claim (any part: Fraction { part.s != part.n and panel.is_under(line, part) })
    == any part: Fraction { part.s != 0 and panel.is_under(back, part) }

  prove every part: Fraction {
    panel.is_under(line, part) == panel.is_under(back, Fraction { s: part.n - part.s, n: part.n })
  }
}

spec fn do_cross(board: Board, a: Int, b: Int) -> Bool {
  opaque
  share_a_point(board.line(board.cords[a]), board.line(board.cords[b]))
}

spec fn does_overrun(board: Board, cord: Int, panel: Int) -> Bool {
  opaque
  lies_on(board.cords[cord], board.line(board.cords[cord]), board.panels[panel], panel)
}

pub spec fn is_clear(board: Board) -> Bool {
  every cord in 0..board.cords.size {
    (every earlier in 0..cord { not do_cross(board, earlier, cord) })
      and every panel in 0..board.panels.size { not does_overrun(board, cord, panel) }
  }
}

pub spec fn is_cord_clear(board: Board, cord: Int) -> Bool {
  require 0 <= cord < board.cords.size

  (every earlier in 0..cord { not do_cross(board, earlier, cord) })
    and (every later in cord + 1..board.cords.size { not do_cross(board, cord, later) })
    and every panel in 0..board.panels.size { not does_overrun(board, cord, panel) }
}

// Every pair of cords that touch, and every cord with every panel that it runs across.
spec fn is_real(tangle: Tangle, board: Board) -> Bool {
  match tangle {
    :crossing(first, second) =>
      0 <= first < second < board.cords.size and do_cross(board, first, second)
    :overrun(cord, panel) => 0 <= cord < board.cords.size
      and 0 <= panel < board.panels.size
      and does_overrun(board, cord, panel)
  }
}

spec fn has_no_repeats(found: [Tangle]) -> Bool {
  every later in 0..found.size {
    every earlier in 0..later { found[earlier] != found[later] }
  }
}

// A tangle is listed with the last of its cords, and crossings come before overruns.
spec fn comes_before(tangle: Tangle, cord: Int, crossings: Int, overruns: Int) -> Bool {
  match tangle {
    :crossing(first, second) => second < cord or (second == cord and first < crossings)
    :overrun(runner, panel) => runner < cord or (runner == cord and panel < overruns)
  }
}

spec fn is_listed_up_to(
  found: [Tangle],
  board: Board,
  cord: Int,
  crossings: Int,
  overruns: Int,
) -> Bool {
  has_no_repeats(found) and every tangle: Tangle {
    found.has(tangle)
      == (is_real(tangle, board) and comes_before(tangle, cord, crossings, overruns))
  }
}

pub fn find(board: Board) -> List<Tangle> {
  claim every tangle: Tangle { result.has(tangle) == is_real(tangle, board) }
  claim has_no_repeats(result)
  claim result.is_empty() == is_clear(board)

  lines = board.cords.map(cord => board.line(cord))
  var found = List<Tangle>()
  for cord, line in lines {
    invariant is_listed_up_to(found, board, cord, 0, 0)

    for earlier in 0..cord {
      invariant is_listed_up_to(found, board, cord, earlier, 0)

      is_crossed = lines[earlier].meets(line)
      prove is_crossed == is_real(:crossing(earlier, cord), board)
      if is_crossed { found.push(:crossing(earlier, cord)) }
    }

    for position, panel in board.panels {
      invariant is_listed_up_to(found, board, cord, cord, position)

      is_overrun = runs_across(board.cords[cord], line, panel, position)
      if is_overrun { found.push(:overrun(cord, position)) }
    }
  }

  proof empty_when_clear(found, board)
  found
}

proof fn empty_when_clear(found: [Tangle], board: Board) {
  require every tangle: Tangle { found.has(tangle) == is_real(tangle, board) }
  claim found.is_empty() == is_clear(board)

  if found.is_empty() {
    prove every cord in 0..board.cords.size {
      every earlier in 0..cord {
        not found.has(:crossing(earlier, cord)) and not do_cross(board, earlier, cord)
      }
    }

    prove every cord in 0..board.cords.size {
      every panel in 0..board.panels.size {
        not found.has(:overrun(cord, panel)) and not does_overrun(board, cord, panel)
      }
    }
  }
}

pub proof fn tangles_name_their_cords(board: Board, cord: Int) {
  require 0 <= cord < board.cords.size

  spec found = find(board)
  claim is_cord_clear(board, cord) == every tangle in found { not tangle.involves(cord) }

  prove every other in 0..board.cords.size {
    found.has(:crossing(other, cord)) == (other < cord and do_cross(board, other, cord))
      and found.has(:crossing(cord, other)) == (cord < other and do_cross(board, cord, other))
  }

  prove every panel in 0..board.panels.size {
    found.has(:overrun(cord, panel)) == does_overrun(board, cord, panel)
  }
}

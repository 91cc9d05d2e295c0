// A board is its panels and the cords between them. Once it's wired, only the poses can change.
import ./geometry { Point, Segment }
import ./panel { Panel, Pose, Side }

// One end of a cord. Panels and cords are known by their positions in the board's lists.
pub data Plug { panel: Size, side: Side }
pub data Cord { from: Plug, to: Plug }

pub fn Cord.joins(self, panel: Int) -> Bool { @from.panel == panel or @to.panel == panel }

fn Cord.uses(self, plug: Plug) -> Bool { @from == plug or @to == plug }

fn Plug.fits(self, panels: [Panel]) -> Bool {
  @panel < panels.size and @side < panels[@panel].sides
}

fn Cord.fits(self, panels: [Panel]) -> Bool {
  @from.fits(panels) and @to.fits(panels) and @from.panel != @to.panel
}

pub type Board { pub readonly panels: List<Panel>, pub readonly cords: List<Cord> = [] }
  // Every cord joins real sockets of two different panels.
  claim every cord in @cords { cord.fits(@panels) }
  // No socket holds two cords.
  claim every later in 0..@cords.size {
    every earlier in 0..later {
      not @cords[earlier].uses(@cords[later].from) and not @cords[earlier].uses(@cords[later].to)
    }
  }
  // Once `wire` has given a board out, nothing rewires it.
  claim every pub method { is_wired_alike(self, old self) }

// The claims above share `fits` and `uses` with the code, so this says it again without them.
spec fn can_be_wired(panels: [Panel], cords: [Cord]) -> Bool {
  every later, cord in cords {
    cord.from.panel != cord.to.panel
      and is_free_socket(cord.from, panels, cords[..later])
      and is_free_socket(cord.to, panels, cords[..later])
  }
}

spec fn is_free_socket(plug: Plug, panels: [Panel], cords: [Cord]) -> Bool {
  plug.panel < panels.size
    and plug.side < panels[plug.panel].sides
    and every cord in cords { cord.from != plug and cord.to != plug }
}

// This is none if a cord doesn't fit, or if two of them want the same socket.
pub fn Board.wire(take panels: List<Panel>, cords: [Cord]) -> Board? {
  claim (result is not none) == can_be_wired(panels, cords)
  claim if result is some(board) { board.panels == panels and board.cords == cords }

  var board = Board { panels }
  for cord in cords {
    if not board.plug_in(cord) { return none }
  }

  board
}

fn Board.plug_in(edit self, cord: Cord) -> Bool {
  if not cord.fits(@panels) { return false }
  if @cords.any(other => other.uses(cord.from) or other.uses(cord.to)) { return false }
  @cords.push(cord)
  true
}

// Whether two boards have the same panels, with every cord in the same two sockets.
pub spec fn is_wired_alike(a: Board, b: Board) -> Bool {
  a.cords == b.cords and a.panels.size == b.panels.size and every i in 0..a.panels.size {
    a.panels[i].sides == b.panels[i].sides and a.panels[i].radius == b.panels[i].radius
  }
}

pub fn Board.numbers(self) -> List<Size> { List.filled_by(@panels.size, i => i) }

pub fn Board.poses(self) -> List<Pose> { @panels.map(panel => panel.pose) }

// So a claim about a board's wiring and its poses leaves nothing out.
pub proof fn poses_settle_the_rest(a: Board, b: Board) {
  require is_wired_alike(a, b) and a.poses() == b.poses()
  claim a == b
}

// Every change to a board goes through here.
pub fn Board.arrange(edit self, poses: [Pose]) {
  require poses.size == @panels.size
  claim every i in 0..poses.size { @panels[i].pose == poses[i] }
  claim @poses() == poses

  @panels = List.filled_by(poses.size, i => Panel { ..@panels[i], pose: poses[i] })
}

// The same panels and cords, in these poses.
pub fn Board.arranged(self, poses: [Pose]) -> Board {
  require poses.size == @panels.size
  claim is_wired_alike(result, self) and result.poses() == poses

  var board = copy self
  board.arrange(poses)
  board
}

pub fn Board.socket(self, plug: Plug) -> Point { @panels[plug.panel].socket(plug.side) }

// A cord is pulled straight between its two sockets.
pub fn Board.line(self, cord: Cord) -> Segment {
  Segment { from: @socket(cord.from), to: @socket(cord.to) }
}

// A board for a hint's search to try poses on. It keeps each panel's edges and each cord's line, so
// that it can follow the count of tangles without going over the whole board. Nothing here needs to
// be proved, since `Offer.check` judges what a search comes up with.
import random { Rng }
import ./bearing
import ./board { Board, Cord, Plug }
import ./geometry { Point, Segment, midpoint, winding }
import ./panel { Panel, Pose }
import ./tangles

// Rounding can put a corner this far beyond its panel's radius.
const corner_slack = 2

// A cord as one of its two panels sees it.
data Lead { cord: Size, own: Plug, far: Plug }

pub type Bench {
  pub readonly panels: List<Panel>,
  pub readonly tangle_count: Int,
  cords: List<Cord>,
  leads: List<List<Lead>>,
  edges: List<List<Segment>>,
  lines: List<Segment>,
}

pub fn Bench.new(board: Board) -> Bench {
  var leads = List.filled(board.panels.size, List<Lead>())
  for i, cord in board.cords {
    leads[cord.from.panel].push(Lead { cord: i, own: cord.from, far: cord.to })
    leads[cord.to.panel].push(Lead { cord: i, own: cord.to, far: cord.from })
  }

  Bench {
    panels: copy board.panels,
    tangle_count: tangles.find(board).size,
    cords: copy board.cords,
    leads,
    edges: board.panels.map(panel => panel.edges()),
    lines: board.cords.map(cord => board.line(cord)),
  }
}

pub fn Bench.poses(self) -> List<Pose> { @panels.map(panel => panel.pose) }

pub fn Bench.put(edit self, panel: Size, pose: Pose) {
  elsewhere = @tangle_count - @tangles_at(panel)
  @set_pose(panel, pose)
  @tangle_count = elsewhere + @tangles_at(panel)
}

// Returns false, and leaves the panel as it was, if there would be more than `most` tangles.
pub fn Bench.try_put(edit self, panel: Size, pose: Pose, most: Int) -> Bool {
  elsewhere = @tangle_count - @tangles_at(panel)
  if elsewhere > most { return false }
  was = @panels[panel].pose
  @set_pose(panel, pose)
  count = elsewhere + @tangles_at(panel, most: most - elsewhere)
  if count <= most { @tangle_count = count } else { @set_pose(panel, was) }
  count <= most
}

fn Bench.set_pose(edit self, panel: Size, pose: Pose) {
  @panels[panel].pose = pose
  @edges[panel] = @panels[panel].edges()
  for at in 0..@leads[panel].size {
    cord = @leads[panel][at].cord
    @lines[cord] = Segment { from: @socket(@cords[cord].from), to: @socket(@cords[cord].to) }
  }
}

fn Bench.socket(self, plug: Plug) -> Point {
  edge = @edges[plug.panel][plug.side]
  midpoint(edge.from, edge.to)
}

// The tangles that have this panel or one of its cords in them, which are all that moving it can
// change. It may stop counting once it has passed `most`.
fn Bench.tangles_at(self, panel: Size, most: Int? = none) -> Int {
  var count = 0
  for lead in @leads[panel] {
    for other in 0..@panels.size { count += Int(@runs_across(lead.cord, other)) }
    for other, cord in @cords {
      is_counted = cord.joins(panel) and other <= lead.cord
      count += Int(not is_counted and @lines[lead.cord].meets(@lines[other]))
    }

    if most is some(limit) and count > limit { return count }
  }

  for other, cord in @cords {
    count += Int(not cord.joins(panel) and @runs_across(other, panel))
  }

  count
}

fn Bench.runs_across(self, cord: Size, panel: Size) -> Bool {
  (ends, line) = (@cords[cord], @lines[cord])
  if ends.from.panel == panel { return not @faces(ends.from, line.to) }
  if ends.to.panel == panel { return not @faces(ends.to, line.from) }
  comes_near(line, @panels[panel]) and line.touches(@edges[panel])
}

fn Bench.faces(self, plug: Plug, target: Point) -> Bool {
  edge = @edges[plug.panel][plug.side]
  lean = winding(edge.from, edge.to, target)
  if @panels[plug.panel].pose.is_flipped { lean > 0 } else { lean < 0 }
}

// This is a quick way to rule out most of the cords that don't touch a panel.
fn comes_near(line: Segment, panel: Panel) -> Bool {
  (from, to, center) = (line.from, line.to, panel.pose.center())
  reach = panel.radius + corner_slack
  min(from.x, to.x) - reach <= center.x <= max(from.x, to.x) + reach
    and min(from.y, to.y) - reach <= center.y <= max(from.y, to.y) + reach
    and winding(from, to, center).abs() <= reach * ((to.x - from.x).abs() + (to.y - from.y).abs())
}

// Whether the panel, if it stood there, would be close to one of the others that count.
pub fn Bench.is_crowded(self, panel: Size, pose: Pose, counts: fn(Size) -> Bool) -> Bool {
  moved = Panel { ..@panels[panel], pose }
  for other, it in @panels {
    if other != panel and moved.is_close_to(it) and counts(other) { return true }
  }

  false
}

// The panel at the far end of one of this panel's cords.
pub fn Bench.neighbor(self, panel: Size, edit rng: Rng) -> Panel {
  @panels[@leads[panel][rng.below(@leads[panel].size)].far.panel]
}

// The pose, turned so that the panel's sockets face the far ends of their cords as well as they
// can.
pub fn Bench.aimed(self, panel: Size, pose: Pose) -> Pose {
  var x = 0, y = 0
  for lead in @leads[panel] {
    around = (360 * lead.own.side + 180) / @panels[panel].sides
    heading = bearing.between(pose.center(), @socket(lead.far))
    turn = if pose.is_flipped { heading + around } else { heading - around }
    pull = bearing.long_step(bearing.wrap(turn))
    (x, y) = (x + pull.x, y + pull.y)
  }

  Pose { ..pose, turn: bearing.between(Point { x: 0, y: 0 }, Point { x, y }) }
}

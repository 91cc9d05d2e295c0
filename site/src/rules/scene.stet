// A board as shapes to draw. These are fractions, since they may be partway between two layouts.
import ./board { Board, Cord, Plug }
import ./geometry { Point, Segment, winding }
import ./panel { Panel }
import ./tangles { Tangle }

// A place in the drawing, in the board's units.
pub data Spot { x: F64, y: F64 }

pub fn Spot.at(point: Point) -> Spot { Spot { x: F64(point.x), y: F64(point.y) } }

// The spot that's this part of the way to another.
pub fn Spot.toward(self, other: Spot, part: F64) -> Spot {
  Spot { x: @x + (other.x - @x) * part, y: @y + (other.y - @y) * part }
}

fn Spot.distance_to(self, other: Spot) -> F64 { (other.x - @x).hypot(other.y - @y) }

// The spot that's this far along the way to another, or halfway if that's nearer.
pub fn Spot.step_toward(self, other: Spot, length: F64) -> Spot {
  @toward(other, length / max(@distance_to(other), 2.0 * length))
}

// The form that an SVG `points` attribute takes.
pub fn points(spots: [Spot]) -> Text {
  spots.map(spot => "{spot.x.round_to(1)},{spot.y.round_to(1)}").join(" ")
}

// The same, for the straight line between two spots.
pub fn line_points(line: (Spot, Spot)) -> Text { points([line.0, line.1]) }

pub data Outline { center: Spot, corners: List<Spot> }

pub fn outlines(board: Board) -> List<Outline> {
  board.panels.map(panel => Outline {
    center: Spot.at(panel.pose.center()),
    corners: List.filled_by(panel.sides, number => Spot.at(panel.corner(number))),
  })
}

pub fn Outline.socket(self, side: Int) -> Spot {
  @corners[side].toward(@corners[(side + 1) % @corners.size], 0.5)
}

pub fn Outline.toward(self, other: Outline, part: F64) -> Outline {
  Outline {
    center: @center.toward(other.center, part),
    corners: List.filled_by(@corners.size, i => @corners[i].toward(other.corners[i], part)),
  }
}

pub fn Outline.shrunk(self, scale: F64) -> List<Spot> {
  @corners.map(corner => @center.toward(corner, scale))
}

// The corners run anticlockwise when the back is showing.
pub fn Outline.shows_back(self) -> Bool {
  (a, b) = (@corners[0], @corners[1])
  (a.x - @center.x) * (b.y - @center.y) < (a.y - @center.y) * (b.x - @center.x)
}

fn socket(panels: [Outline], plug: Plug) -> Spot { panels[plug.panel].socket(plug.side) }

// Where a cord's two ends are drawn, on panels that have these outlines.
pub fn ends(panels: [Outline], cord: Cord) -> (Spot, Spot) {
  (socket(panels, cord.from), socket(panels, cord.to))
}

// The stretch of cord that's at fault. For a crossing, both ends are the same spot.
pub fn site_of(tangle: Tangle, board: Board) -> (Spot, Spot) {
  match tangle {
    :crossing(first, second) => {
      spot = crossing_spot(board.line(board.cords[first]), board.line(board.cords[second]))
      (spot, spot)
    }
    :overrun(cord, panel) => stretch_over(board.line(board.cords[cord]), board.panels[panel])
  }
}

fn along(line: Segment, part: F64) -> Spot { Spot.at(line.from).toward(Spot.at(line.to), part) }

fn crossing_spot(line: Segment, other: Segment) -> Spot {
  start = winding(other.from, other.to, line.from)
  end = winding(other.from, other.to, line.to)
  if start != end { return along(line, F64(start) / F64(start - end)) }

  // One lies along the other, so the middle two of their four ends are on both.
  tips = [line.from, line.to, other.from, other.to].sorted_by(point => (point.x, point.y))
  Spot.at(tips[1]).toward(Spot.at(tips[2]), 0.5)
}

// Cuts away whatever part of the line is beyond each of the panel's edges.
fn stretch_over(line: Segment, panel: Panel) -> (Spot, Spot) {
  inward = if panel.pose.is_flipped { -1 } else { 1 }
  var first = 0.0, last = 1.0
  for edge in panel.edges() {
    start = inward * winding(edge.from, edge.to, line.from)
    end = inward * winding(edge.from, edge.to, line.to)
    if start < 0 <= end { first = max(first, F64(start) / F64(start - end)) }
    if end < 0 <= start { last = min(last, F64(start) / F64(start - end)) }
  }

  (along(line, first), along(line, last))
}

// Makes a clear board, by fitting a panel to each spot of a sketch.
import random { Rng }
import ../rules/bearing { Bearing, Radius }
import ../rules/board { Board, Cord, Plug }
import ../rules/clusters
import ../rules/geometry { Point }
import ../rules/panel { Panel, Pose, Side, SideCount }
import ../rules/tangles
import ./sketch { Plan, Sketch }

// A cord leaves its socket within this many degrees of straight out, so that a player has slack.
const widest_lean = 42

// This is none if the sketch that it happened to draw didn't work out.
pub fn try_draft(plan: Plan, edit rng: Rng) -> Board? {
  claim if result is some(board) { tangles.is_clear(board) }

  board = try build(sketch.draw(plan, edit rng), plan, edit rng)
  if tangles.find(board).is_empty() and follows(board, plan) { board } else { none }
}

// `sides` has the side that each of the spot's neighbors is plugged into.
data Fitting { panel: Panel, sides: List<Side>, lean: Int }

fn build(drawn: Sketch, plan: Plan, edit rng: Rng) -> Board? {
  if drawn.links.size != plan.cords { return none }
  var fittings = List<Fitting>()
  for i, spot in drawn.spots {
    headings = drawn.neighbors(i).map(other => bearing.between(spot, drawn.spots[other]))
    if headings.size < 2 { return none }
    fittings.push(try fit(spot, headings, plan.radius(), edit rng))
  }

  cords = drawn.links.map(link => Cord {
    from: plug_toward(link.from, link.to, drawn, fittings),
    to: plug_toward(link.to, link.from, drawn, fittings),
  })

  Board.wire(fittings.map(fitting => fitting.panel), cords)
}

fn plug_toward(panel: Size, other: Size, drawn: Sketch, fittings: [Fitting]) -> Plug {
  position = drawn.neighbors(panel).find(other) else panic("the spots are linked")
  Plug { panel, side: fittings[panel].sides[position] }
}

// Finds a panel that has a side facing each heading. Half of them are face down, so the face that a
// panel shows is no clue to whether it needs a flip.
fn fit(spot: Point, headings: [Bearing], radius: Radius, edit rng: Rng) -> Fitting? {
  pose = Pose { x: spot.x, y: spot.y, turn: rng.below(360), is_flipped: rng.chance(0.5) }
  fewest = max(4, headings.size) + rng.below(3)
  for sides in fewest..=8 {
    fittings = List.filled_by(24, step => {
      turned = pose.turned(step * 15 / sides)
      plug_up(Panel { sides, radius: radius_for(sides, radius), pose: turned }, headings)
    })

    best = fittings.filter_map(it => it).min_by(it => it.lean) else continue
    if best.lean <= widest_lean { return best }
  }

  none
}

// A square is drawn larger, so that all the panels look about the same size.
fn radius_for(sides: SideCount, radius: Radius) -> Radius {
  if sides == 4 { radius + 15 } else { radius }
}

// Gives each heading the side that faces it best. This is none if two of them want the same side.
fn plug_up(panel: Panel, headings: [Bearing]) -> Fitting? {
  facing =
    List.filled_by(panel.sides, side => bearing.between(panel.pose.center(), panel.socket(side)))
  var sides = List<Side>(), lean = 0
  for heading in headings {
    side = try List.filled_by(panel.sides, n => n).min_by(n => bearing.gap(facing[n], heading))
    if sides.has(side) { return none }
    sides.push(side)
    lean = max(lean, bearing.gap(facing[side], heading))
  }

  Fitting { panel, sides, lean }
}

// The board has to be in one piece, with just the clusters that were planned. No panel may be in
// two of them, so that "this panel's cluster" always has one meaning.
fn follows(board: Board, plan: Plan) -> Bool {
  found = clusters.find(board)
  members = found.flat_map(cluster => cluster.members)
  found.map(cluster => cluster.members.size).sorted() == plan.clusters.sorted()
    and Set.of(members).size == members.size
    and clusters.reachable(board, 0).size == board.panels.size
    and is_roomy(board)
}

// Whether every panel stands well away from the others.
pub fn is_roomy(board: Board) -> Bool {
  for i, panel in board.panels {
    if board.panels[..i].any(other => panel.is_close_to(other)) { return false }
  }

  true
}

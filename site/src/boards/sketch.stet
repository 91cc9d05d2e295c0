// The first stage of making a board: spots for the panels, and links between them that don't cross.
// Nothing here needs to be right, since `drafting` checks the finished board.
import random { Rng }
import ../rules/bearing { Radius }
import ../rules/geometry { Point, Segment, distance, winding }
import ../rules/panel { board_size }

// How large a board is. `clusters` has the number of panels in each of up to two clusters.
pub data Plan { panels: Size, cords: Size, clusters: List<Size> = [] }

pub fn Plan.radius(self) -> Radius { (210 - 7 * @panels).clamp(120, 180) }

pub data Link { from: Size, to: Size }
pub data Sketch { spots: List<Point>, links: List<Link> = [] }

const most_links = 6
const narrowest_fork = 32
const clearance = 70.0
const main_group = 0

pub fn draw(plan: Plan, edit rng: Rng) -> Sketch {
  var spots = List<Point>(), groups = List<Int>()
  var corner = Point { x: board_size * rng.below(2), y: board_size * rng.below(2) }
  for i, size in plan.clusters {
    spots.append(ring(size, corner, edit rng))
    groups.grow_by(size, i + 1)
    corner = Point { x: board_size - corner.x, y: board_size - corner.y }
  }

  while spots.size < plan.panels {
    spots.push(lonely_spot(spots, max(200, 480 - 40 * plan.panels), edit rng))
    groups.push(main_group)
  }

  var sketch = Sketch { spots }
  for link in shortest_first(sketch.spots) {
    if sketch.has_room_for(link, plan.radius()) and sketch.keeps_groups_apart(link, groups) {
      sketch.links.push(link)
    }
  }

  sketch.thin_out(plan.cords, groups, edit rng)
  sketch
}

// A cluster's panels stand in a ring, tucked into a corner of the board.
fn ring(size: Size, corner: Point, edit rng: Rng) -> List<Point> {
  radius = 120 + 55 * size
  (low, high) = (radius + 200, board_size - radius - 200)
  start = rng.below(360)
  List.filled_by(size, i => {
    spoke = bearing.rotate(Point { x: radius, y: 0 }, start + 360 * i / size)
    Point { x: corner.x.clamp(low, high) + spoke.x, y: corner.y.clamp(low, high) + spoke.y }
  })
}

// Taking the loneliest of a few random spots spreads them out without making a grid.
fn lonely_spot(others: [Point], border: Int, edit rng: Rng) -> Point {
  candidates = List.filled_by(25, _ => Point {
    x: rng.between(border, board_size - border),
    y: rng.between(border, board_size - border),
  })

  candidates.max_by(it => others.map(other => distance(other, it)).min() else 0.0)
    else panic("there are always candidates")
}

fn shortest_first(spots: [Point]) -> List<Link> {
  var links = List<Link>()
  for to in 0..spots.size {
    for from in 0..to { links.push(Link { from, to }) }
  }

  links.sorted_by(link => distance(spots[link.from], spots[link.to]))
}

fn Link.joins(self, spot: Int) -> Bool { @from == spot or @to == spot }

pub fn Sketch.neighbors(self, spot: Int) -> List<Size> {
  @links
    .filter(link => link.joins(spot))
    .map(link => if link.from == spot { link.to } else { link.from })
}

fn Sketch.line(self, link: Link) -> Segment {
  Segment { from: @spots[link.from], to: @spots[link.to] }
}

fn Sketch.has_room_for(self, link: Link, radius: Radius) -> Bool {
  if not @can_branch(link.from, link.to) or not @can_branch(link.to, link.from) { return false }
  line = @line(link)
  for i, spot in @spots {
    if not link.joins(i) and passes_within(line, spot, F64(radius) + clearance) { return false }
  }

  @links.all(
    other => other.joins(link.from) or other.joins(link.to) or not @line(other).meets(line)
  )
}

// Links that leave a spot too close together couldn't each have a side of their own.
fn Sketch.can_branch(self, spot: Size, toward: Size) -> Bool {
  heading = bearing.between(@spots[spot], @spots[toward])
  taken = @neighbors(spot).map(other => bearing.between(@spots[spot], @spots[other]))
  taken.size < most_links and taken.all(other => bearing.gap(heading, other) >= narrowest_fork)
}

fn passes_within(line: Segment, spot: Point, reach: F64) -> Bool {
  length = distance(line.from, line.to)
  is_alongside = max(distance(spot, line.from), distance(spot, line.to)) < length
  is_alongside and F64(winding(line.from, line.to, spot).abs()) < reach * length
}

// A cluster gets two links to the main group, with no end in common, and none to another cluster.
fn Sketch.keeps_groups_apart(self, link: Link, groups: [Int]) -> Bool {
  ends = link.groups(groups)
  if ends.0 == ends.1 { return true }
  bridges = @links.filter(other => other.groups(groups) == ends)
  ends.0 == main_group
    and bridges.size < 2
    and bridges.all(other => not other.joins(link.from) and not other.joins(link.to))
}

fn Link.groups(self, groups: [Int]) -> (Int, Int) {
  (min(groups[@from], groups[@to]), max(groups[@from], groups[@to]))
}

// Drops links from between busy spots, until there are few enough or none can be spared.
fn Sketch.thin_out(edit self, wanted: Size, groups: [Int], edit rng: Rng) {
  rng.shuffle(edit @links)
  while @links.size > wanted {
    spare = @links.find_where(
      link => groups[link.from] == groups[link.to]
        and @neighbors(link.from).size > 2
        and @neighbors(link.to).size > 2
    )
    _ = @links.remove(spare else return)
  }
}

// Looks for a few panels to move together, when no one piece can help. It wanders from layout to
// layout by small random changes, and takes a change for the worse only now and then, so that it
// can pass through more tangles on its way to fewer. The seed and the number of steps are fixed.
import random { Rng }
import ./bench { Bench }
import ./board { Board }
import ./flips { Group }
import ./geometry { distance }
import ./panel { Pose, board_size }
import ./tangles

const steps_per_walk = 8000
const tries_for_room = 5

// What counts against a layout. Tangles count only until there are fewer than the player has.
const tangle_cost = 10
const moved_panel_cost = 6
const needed_flip_cost = 10

// A walk takes a change that costs its heat about one time in three. Those that set out from the
// player's layout grow bolder, and the rest look for panels to put back.
const outward_heats = [5.0, 6.5, 8.0, 9.5]
const homeward_heat = 3.0
const homeward_walks = 3

// `best` is always a layout that could be offered, and `best_score` is its moved panels and
// tangles.
type Search {
  board: Board,
  cures: List<Group>,
  most_tangles: Int,
  most_flips: Int,
  rng: Rng,
  best: List<Pose>,
  best_score: (Int, Int),
}

// There's always an answer, since at worst every panel can go to its place in a clear layout.
pub fn search(board: Board, solution: Board) -> List<Pose> {
  cures = flips.cures(board)
  var search = Search {
    board,
    most_tangles: tangles.find(board).size - 1,
    most_flips: flips.needed_after(cures, 0),
    cures,
    rng: random.new(1),
    best: nearest_image(solution, board),
    best_score: (board.panels.size, 0),
  }

  for i, heat in outward_heats {
    search.walk(board.poses(), heat)
    if i > 0 and search.best_score.0 <= 2 { return search.best }
  }

  for _ in 0..homeward_walks { search.walk(copy search.best, homeward_heat) }
  search.best
}

// A clear layout is still clear when it's mirrored, or given quarter turns.
fn nearest_image(solution: Board, board: Board) -> List<Pose> {
  var images: List<List<Pose>> = [
    solution.poses(),
    solution.poses().map(it => it.flipped().moved_to(board_size - it.x, it.y)),
  ]
  for i in 0..6 {
    images.push(images[i].map(it => it.turned(90).moved_to(board_size - it.y, it.x)))
  }

  images.min_by(
    image => board.numbers().sum(i => distance(image[i].center(), board.panels[i].pose.center()))
  ) else panic("there are always eight")
}

// How a layout differs from the player's.
data Changes { moved: Group = 0, slid: Group = 0, flipped: Group = 0 }

fn Changes.after(self, panel: Size, pose: Pose, home: Pose) -> Changes {
  Changes {
    moved: marked(@moved, panel, pose != home),
    slid: marked(@slid, panel, pose.center() != home.center()),
    flipped: marked(@flipped, panel, pose.is_flipped != home.is_flipped),
  }
}

// Two panels that the player has left close together may stay so, as long as neither is slid.
fn Changes.slides_either(self, a: Size, b: Size) -> Bool {
  (@slid & (flips.only(a) | flips.only(b))) != 0
}

fn marked(group: Group, panel: Size, is_in: Bool) -> Group {
  if is_in { group | flips.only(panel) } else { group & ~flips.only(panel) }
}

fn Search.walk(edit self, from: [Pose], heat: F64) {
  var bench = Bench(@board), changes = Changes {}
  for panel, pose in from {
    bench.put(panel, pose)
    changes = changes.after(panel, pose, @board.panels[panel].pose)
  }

  var flips_needed = flips.needed_after(@cures, changes.flipped)
  for _ in 0..steps_per_walk {
    panel = @rng.below(from.size)
    pose = @propose(panel, bench)
    if pose == bench.panels[panel].pose { continue }
    next = changes.after(panel, pose, @board.panels[panel].pose)

    if bench.is_crowded(panel, pose, other => next.slides_either(panel, other)) { continue }
    next_flips = if next.flipped == changes.flipped {
      flips_needed
    } else {
      flips.needed_after(@cures, next.flipped)
    }

    allowance = (-heat * (1.0 - @rng.float()).ln()).to_int() else panic("the logarithm is finite")
    spare = allowance
      + tangle_cost * max(0, bench.tangle_count - @most_tangles)
      - moved_panel_cost * (next.moved.count_ones() - changes.moved.count_ones())
      - needed_flip_cost * (next_flips - flips_needed)
    if spare < 0 or not bench.try_put(panel, pose, most: @most_tangles + spare / tangle_cost) {
      continue
    }

    (changes, flips_needed) = (next, next_flips)
    score = (changes.moved.count_ones(), bench.tangle_count)
    if bench.tangle_count <= @most_tangles and flips_needed <= @most_flips and score < @best_score {
      (@best, @best_score) = (bench.poses(), score)
    }
  }
}

// What a step may do with a panel. Each is listed as often as it should come up.
type Step = put_back | turn | go_nearby | go_near_home | go_near_neighbor | go_anywhere

const steps: List<Step> = [
  :put_back, :put_back, :turn, :go_nearby, :go_nearby, :go_near_home,
  :go_near_neighbor, :go_near_neighbor, :go_near_neighbor, :go_anywhere,
]

fn Search.propose(edit self, panel: Size, bench: Bench) -> Pose {
  (now, home) = (bench.panels[panel].pose, @board.panels[panel].pose)
  step = steps[@rng.below(steps.size)]
  face = if @rng.chance(0.25) { now.flipped() } else { now }
  for _ in 0..tries_for_room {
    (near, reach) = match step {
      :put_back => return home
      :turn => return bench.aimed(panel, face).turned(@rng.between(-45, 45))
      :go_nearby => (now, 250)
      :go_near_home => (home, 250)
      :go_near_neighbor => (bench.neighbor(panel, edit @rng).pose, 500)
      :go_anywhere => (Pose { x: board_size / 2, y: board_size / 2 }, board_size / 2)
    }

    (dx, dy) = (@rng.between(-reach, reach), @rng.between(-reach, reach))
    there = face.moved_to(near.x + dx, near.y + dy)
    if not bench.is_crowded(panel, there, _ => true) { return bench.aimed(panel, there) }
  }

  now
}

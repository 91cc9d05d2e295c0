import random
import ../boards/puzzle
import ../boards/shifts { Shift }
import ../boards/sketch { Plan }
import ./clusters
import ./geometry { distance }
import ./panel { Panel }

fn new_game(seed: Int) -> Game {
  Game(puzzle.deal(Plan { panels: 6, cords: 9 }, :shuffling, seed))
}

test "undo and redo go through the moves one at a time" {
  var game = new_game(1)
  game.play(:panel(0), :flip)
  flipped = game.board.poses()
  game.play(:panel(1), :turn(40))
  game.undo()
  expect game.board.poses() == flipped and game.move_count == 1
  game.undo()
  expect game.board == game.puzzle.start and game.move_count == 0 and not game.can_undo()
  game.redo()
  expect game.board.poses() == flipped and game.move_count == 1 and game.can_redo()
  game.play(:panel(2), :flip)
  expect not game.can_redo()
}

test "a run of nudges is one move, until the piece or the kind of move changes" {
  var game = new_game(1)
  for _ in 0..3 { game.nudge(:panel(0), :turn(15)) }
  expect game.move_count == 1
  game.nudge(:panel(1), :turn(15))
  game.nudge(:panel(1), :slide(20, 0))
  expect game.move_count == 3
  game.undo()
  game.nudge(:panel(1), :slide(20, 0))
  expect game.move_count == 3
  for _ in 0..3 { game.undo() }
  expect game.board == game.puzzle.start
}

test "a cluster doesn't creep as a trackpad takes it round a full circle" {
  var game = Game(Shift.small_hours.deal())
  cluster = clusters.find(game.board)[0]
  expect cluster.members.has(0)
  for _ in 0..360 { game.nudge(:cluster(cluster), :turn(1)) }
  expect game.board.poses() == game.puzzle.start.poses() and game.move_count == 1
}

test "from any layout, a run of turns is at each step just one turn by its total" (
  seed: u32,
  steps: List<i16>,
) {
  puzzle = each(Shift.small_hours, Shift.dead_of_night, Shift.first_light).deal()
  var rng = random.new(seed)
  poses = puzzle.start.poses().map(it => it.moved_to(rng.below(2000), rng.below(2000)))
  began = Game.resume(puzzle, Standing { poses, move_count: 0, hint_count: 0 })
  for piece in clusters.find(began.board).map(it => Piece.cluster(it)) + [Piece.panel(0)] {
    var game = copy began, total = 0
    for degrees in steps {
      game.nudge(piece, :turn(degrees))
      total += degrees
      expect game.board == began.preview(piece, :turn(total))
    }

    game.nudge(piece, :turn(360 * rng.between(-2, 2) - total))
    expect game.board.poses() == poses
  }
}

test "a move that changes nothing isn't counted" {
  var game = new_game(1)
  game.play(:panel(0), :slide(0, 0))
  game.nudge(:panel(0), :turn(360))
  expect game.move_count == 0 and not game.can_undo()
}

test "a clear layout wins even if it's the mirror image of the puzzle's own" {
  var game = new_game(each(0..5))
  expect not game.is_won()
  for i, home in copy game.puzzle.solution.poses() {
    if game.board.panels[i].pose.is_flipped == home.is_flipped { game.play(:panel(i), :flip) }
    now = game.board.panels[i].pose
    game.play(:panel(i), :turn(180 - home.turn - now.turn))
    game.play(:panel(i), :slide(2000 - home.x - now.x, home.y - now.y))
  }

  expect game.is_won() and game.board != game.puzzle.solution
}

// Returns false if there was no hint to take.
fn follow_hint(edit game: Game) -> Bool {
  game.show_hint()
  is_offered = game.offer is not none
  game.take_hint()
  is_offered
}

test "whatever has been played, one hint for each tangle is enough to win" (
  seed: u8,
  played: List<(u8, Move)>,
) {
  set_time_limit(120s)
  var game = new_game(seed)
  for (panel, move) in played { game.play(:panel(panel % 6), move) }
  var won = hints_lead_to_a_win(game)
  expect won.is_won() and not follow_hint(edit won)
}

test "a hint counts once it's shown, and still counts once when it's taken and undone" {
  var game = new_game(1)
  for _ in 0..2 { game.show_hint() }
  shown = copy game.offer else panic("there's no offer")
  expect game.board == game.puzzle.start and (game.move_count, game.hint_count) == (0, 1)
  game.take_hint()
  expect game.board == shown.after and (game.move_count, game.hint_count) == (1, 1)
  game.undo()
  expect game.board == game.puzzle.start and (game.move_count, game.hint_count) == (0, 1)
  expect game.offer is none
}

test "a hint hides no panel after the player has moved one near the place that it needs" {
  var game = Game(Shift.midnight.deal())
  game.play(:panel(0), :slide(-600, -300))
  expect follow_hint(edit game)
  expect Set.of(game.board.poses().map(pose => pose.center())).size == 6
}

test "hints on a shuffled board never put one panel on top of another" (seed: u8) {
  set_time_limit(120s)
  var game = new_game(seed)
  while follow_hint(edit game) {
    panels = game.board.panels
    expect panels.all(panel => panels.count(other => overlap(panel, other)) == 1)
  }
}

fn overlap(a: Panel, b: Panel) -> Bool {
  distance(a.pose.center(), b.pose.center()) < F64(a.radius + b.radius)
}

// There are few of these, so that nudges often come in runs, and some moves change nothing.
type Target = lone_panel | member | whole_cluster
type Push = left | far_left | round | nowhere | over

type Step =
  | play(Target, Push)
  | nudge(Target, Push)
  | show_hint
  | take_hint
  | start_over
  | undo
  | redo
  | reload

table move_of(push: Push) -> Move {
  :left     => :slide(-25, 0)
  :far_left => :slide(-5000, 0)
  :round    => :turn(15)
  :nowhere  => :turn(360)
  :over     => :flip
}

fn piece_of(target: Target, board: Board) -> Piece {
  match target {
    :lone_panel => :panel(5)
    :member => :panel(0)
    :whole_cluster => :cluster(clusters.find(board)[0])
  }
}

// Every layout so far, and the place among them that undo and redo have led to.
data Diary {
  layouts: List<List<Pose>>,
  place: Size = 0,
  earlier_moves: Size = 0,
  // The places that starting over led to.
  fresh_starts: List<Size> = [],
  // The place where each hint was shown.
  hints: List<Size> = [],
}

// Returns false if there's nothing new to write.
fn Diary.write(edit self, poses: [Pose]) -> Bool {
  if poses == @layouts[@place] { return false }
  @add(poses)
  true
}

// What could have been redone is forgotten, apart from its hints.
fn Diary.add(edit self, poses: [Pose]) {
  place = @place
  @layouts = @layouts[..place + 1] + [poses]
  @fresh_starts.retain(it => it <= place)
  @hints = @hints.map(it => min(it, place))
  @place += 1
}

fn Diary.fresh_start(self) -> Size? { @fresh_starts.last_where(it => it <= @place) }

fn Diary.move_count(self) -> Int {
  if @fresh_start() is some(start) { @place - start } else { @earlier_moves + @place }
}

fn Diary.hint_count(self) -> Size { @hints.count(it => it >= (@fresh_start() else 0)) }

fn expect_plain_history(steps: [Step]) {
  var game = Game(Shift.small_hours.deal())
  var diary = Diary { layouts: [game.board.poses()] }, run: (Target, Bool)? = none
  var run_degrees = 0, offered: List<Pose>? = none
  for step in steps + List.filled(4, Step.undo) + List.filled(5, Step.redo) {
    (place, before) = (diary.place, game.board.poses())
    match step {
      :play(target, push) => {
        piece = piece_of(target, game.board)
        if diary.write(moves.poses_after(game.board, piece, move_of(push))) { run = none }
        game.play(piece, move_of(push))
      }
      :nudge(target, push) => {
        piece = piece_of(target, game.board)
        poses = moves.poses_after(game.board, piece, move_of(push))
        kind = if push is :over { none } else { some((target, push is :left | :far_left)) }
        degrees = if move_of(push) is :turn(angle) { angle } else { 0 }
        if kind is not none and run == kind {
          // A run of slides goes a step at a time, but a run of turns is one turn by its total.
          var began = copy game.board
          began.arrange(diary.layouts[place - 1])
          run_degrees += degrees
          diary.layouts[place] = if degrees == 0 {
            poses
          } else {
            moves.poses_after(began, piece, :turn(run_degrees))
          }
        } else if diary.write(poses) {
          (run, run_degrees) = (kind, degrees)
        }

        game.nudge(piece, move_of(push))
      }
      :show_hint => {
        game.show_hint()
        if offered is none and not game.is_won() { diary.hints.push(place) }
        offered = game.offer?.after.poses()
      }
      :take_hint => {
        if offered is some(poses) {
          expect diary.write(poses)
          run = none
        }

        game.take_hint()
      }
      :start_over => {
        game.start_over()
        diary.add(game.puzzle.start.poses())
        diary.fresh_starts.push(diary.place)
      }
      :undo => {
        game.undo()
        diary.place = max(0, place - 1)
      }
      :redo => {
        game.redo()
        diary.place = min(place + 1, diary.layouts.size - 1)
      }
      :reload => {
        game = Game.resume(Shift.small_hours.deal(), json.decode(json.encode(game.standing())))
        diary = Diary {
          layouts: [diary.layouts[place]],
          earlier_moves: diary.move_count(),
          hints: List.filled(diary.hint_count(), 0),
        }

        run = none
      }
    }

    if step is :start_over | :undo | :redo and diary.place != place { run = none }
    if diary.place > place and diary.fresh_starts.has(diary.place) { offered = none }
    if step is :reload or diary.layouts[diary.place] != before { offered = none }
    expect game.board.poses() == diary.layouts[diary.place]
    expect game.offer?.after.poses() == offered
    expect game.move_count == diary.move_count() and game.hint_count == diary.hint_count()
    expect game.can_undo() == (diary.place > 0)
    expect game.can_redo() == (diary.place < diary.layouts.size - 1)
  }
}

test "however far it's taken, the history agrees with a plain list of layouts" (steps: List<Step>) {
  set_time_limit(120s)
  expect_plain_history(steps)
}

// Generated steps seldom go back and forth over several fresh starts, with hints on each side.
test "the history agrees with the plain list in long walks over fresh starts" {
  set_time_limit(120s)
  var rng = random.new(each(0..8))
  choices: List<Step> = [
    :nudge(:member, :round), :show_hint, :show_hint, :take_hint, :start_over, :start_over,
  ]
    + List.filled(6, Step.undo)
    + List.filled(5, Step.redo)
  expect_plain_history(List.filled_by(100, _ => choices[rng.below(choices.size)]))
}

test "undoing a start over adds up the hints, and redoing it keeps only those that followed it" {
  var game = new_game(1)
  for _ in 0..2 { expect follow_hint(edit game) }
  game.start_over()
  expect (game.move_count, game.hint_count) == (0, 0)
  game.show_hint()
  for _ in 0..2 {
    game.undo()
    expect (game.move_count, game.hint_count) == (2, 3)
    game.redo()
    expect (game.move_count, game.hint_count) == (0, 1)
  }

  game.undo()
  game.show_hint()
  game.redo()
  expect (game.move_count, game.hint_count) == (0, 1)
  game.undo()
  expect (game.move_count, game.hint_count) == (2, 4)
}

test "starting over is one of undo's thousand steps" {
  var game = new_game(1)
  game.play(:panel(0), :flip)
  flipped = game.board.poses()
  game.start_over()
  moves_since = each(999, 1000)
  for _ in 0..moves_since { game.play(:panel(1), :turn(1)) }
  while game.can_undo() { game.undo() }
  expect (game.board.poses(), game.move_count)
    == if moves_since == 999 { (flipped, 1) } else { (game.puzzle.start.poses(), 0) }
}

test "undo goes back a thousand moves, and no further" {
  var game = new_game(1)
  game.play(:panel(0), :flip)
  flipped = game.board.poses()
  for _ in 0..1000 { game.play(:panel(1), :turn(1)) }
  while game.can_undo() { game.undo() }
  expect game.board.poses() == flipped and game.move_count == 1
}

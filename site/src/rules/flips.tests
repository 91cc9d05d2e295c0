import ../boards/jobs { Job, Traffic }
import ../boards/shifts { Shift }
import ./clusters
import ./moves
import ./names

fn letters(board: Board) -> Text {
  needed(board).map(panel => names.panel_letter(panel)).join("")
}

fn flipped(board: Board, panels: [Size]) -> Board {
  var after = copy board
  for panel in panels {
    after.arrange(moves.poses_after(after, :panel(panel), :flip))
  }

  after
}

test "of the fresh shifts, two need no flip, two need one, and two need three" {
  expect Shift.all.map(shift => letters(shift.deal().start)) == ["", "A", "B", "", "CFG", "AEL"]
}

test "a flip that's advised lowers the count, and another can raise it" {
  start = Shift.first_light.deal().start
  (a, e, i, l) = (0, 4, 8, 11)
  expect letters(flipped(start, [l])) == "AE" and letters(flipped(start, [l, i])) == "AEI"
  expect letters(flipped(start, [l, a])) == "E" and letters(flipped(start, [l, a, e])) == ""
}

// This uses no formula. A clear layout stays flat if it's mirrored, if a cluster is turned over, or
// if a panel with just two cords is flipped, and on a dealt board nothing else keeps it so.
fn flat_backs(solution: Board) -> List<List<Bool>> {
  all = solution.numbers()
  two_corded = all.filter(panel => solution.cords.count(cord => cord.joins(panel)) == 2)
  var found: List<List<Bool>> = [solution.poses().map(pose => pose.is_flipped)]
  hanging = clusters.find(solution).map(cluster => cluster.members)
  for group in [all] + hanging + two_corded.map(panel => [panel]) {
    found.append(found.map(backs => all.map(panel => backs[panel] != group.has(panel))))
  }

  found
}

test "the advice is the shortest way to a layout that's known to be flat, and the first of those" (
  traffic: Traffic,
  seed: u32,
) {
  puzzle = Job.overtime(traffic, seed).deal()
  all = puzzle.start.numbers()
  ways = flat_backs(puzzle.solution)
    .map(backs => all.filter(panel => backs[panel] != puzzle.start.panels[panel].pose.is_flipped))
  expect needed(puzzle.start) == ways.sorted().sorted_by(way => way.size)[0]
  expect needed(puzzle.solution).is_empty()
}

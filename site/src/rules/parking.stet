// Finds room on the board for a panel that's in a hint's way.
import ./board { Board }
import ./geometry { Point, distance }
import ./panel { Panel, board_size, margin }

const spacing = 100

// This is the preferred spot if that has room, and otherwise the nearest one to the panel that has.
// On a board with no room anywhere, it's the least crowded.
pub fn find_spot(board: Board, panel: Size, preferred: Point) -> Point {
  here = board.panels[panel].pose.center()
  spots = [preferred] + grid().sorted_by(spot => distance(here, spot))
  spots.min_by(spot => crowding_at(spot, board, panel)) else panic("there are always spots")
}

fn grid() -> List<Point> {
  var spots = List<Point>()
  for y in margin..=board_size - margin by spacing {
    for x in margin..=board_size - margin by spacing { spots.push(Point { x, y }) }
  }

  spots
}

fn crowding_at(spot: Point, board: Board, panel: Size) -> F64 {
  parked = Panel { ..board.panels[panel], pose: board.panels[panel].pose.moved_to(spot.x, spot.y) }
  var worst = 0.0
  for i, other in board.panels {
    if i != panel { worst = max(worst, parked.crowding(other)) }
  }

  worst
}

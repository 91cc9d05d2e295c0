// Small boards that are laid out by hand, for the other tests to share.
import ./board { Board, Cord, Plug }
import ./panel { Panel, Place, Pose, Side }

// A square's sockets are 50 across and 50 down from its center, at these corners.
pub const south_east = 0
pub const south_west = 1
pub const north_west = 2
pub const north_east = 3

pub fn square(x: Place, y: Place) -> Panel { Panel { sides: 4, radius: 100, pose: Pose { x, y } } }

pub fn cord(from: Size, from_side: Side, to: Size, to_side: Side) -> Cord {
  Cord { from: Plug { panel: from, side: from_side }, to: Plug { panel: to, side: to_side } }
}

pub fn wired(take panels: List<Panel>, cords: [Cord]) -> Board {
  Board.wire(panels, cords) else panic("the test's cords don't fit")
}

// Panels 0 and 1 are joined to each other on the left, and 2 and 3 on the right. The two cords
// between those pairs are crossed, and nothing else is tangled.
pub fn twisted_ladder() -> Board {
  wired(
    [square(500, 600), square(500, 1200), square(1300, 600), square(1300, 1200)],
    [
      cord(0, south_west, 1, north_west),
      cord(2, south_east, 3, north_east),
      cord(0, south_east, 3, north_west),
      cord(1, north_east, 2, south_west),
    ],
  )
}
